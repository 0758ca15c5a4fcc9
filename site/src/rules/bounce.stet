// How the drum bounces her in one crash. Its skin gives for a moment, so that pairs that land
// nearly together are all heard, and then it throws her back up. Speeds are in units a second.

const giving_ticks = 6

// Any slower than this, and her shoes might not clear the skin, so the bounce would have no tap.
const weakest_launch = 270

pub type Bounce {
  // The speed of the latest launch, or of the one that's coming if the skin is giving.
  pub readonly launch: Int? = none,
  pub readonly ticks_left: Size = 0,
}
  claim if @launch is some(speed) { speed >= 270 }

pub fn Bounce.new() -> Bounce { Bounce {} }

// How fast a landing would send her back up, if it were the first.
fn rebound(impact: Int) -> Int { min(impact * 9 / 10, 400 + impact * 3 / 10) }

pub proof fn harder_goes_higher(soft: Size, hard: Size) {
  claim if soft <= hard { rebound(soft) <= rebound(hard) }
}

// A pair has come down on the drum at this speed.
pub fn Bounce.strike(edit self, impact: Size) {
  // She's never sent up as fast as she came down. Each launch is well below the last, and there's a
  // weakest, so she comes to rest.
  claim self == old self or (@launch is some(speed) and speed < impact)
  claim if self != old self and old @launch is some(last) {
    @launch is some(speed) and 10 * speed <= 7 * last
  }

  // The first real landing always bounces her.
  claim if old self == Bounce {} and impact >= 300 {
    @launch == rebound(impact) and @ticks_left > 0
  }

  if @ticks_left > 0 { return }
  speed = if @launch is some(last) { min(rebound(impact), last * 7 / 10) } else { rebound(impact) }
  if speed >= weakest_launch { self = Bounce { launch: speed, ticks_left: giving_ticks } }
}

// Moves on by one tick, and returns the speed at which she's launched in it, if she is.
pub fn Bounce.tick(edit self) -> Int? {
  claim @launch == old @launch and @ticks_left == max(old @ticks_left - 1, 0)
  claim result == if old @ticks_left == 1 { @launch } else { none }

  if @ticks_left == 0 { return none }
  @ticks_left -= 1
  if @ticks_left == 0 { @launch } else { none }
}
