// What counts as a throw, when a hand lets go of her. How she then flies is in launch.stet.
import ./body { Body }
import ./geometry { Vector }
import ./grip { Grip }
import ./props { Props }
import ./rhythm { pair_count }
import ./spine { bead_count }

// A press is only a click until it has moved this many pixels.
const shortest_drag = 5.0

// A pull of this length is a twang. A shorter one will do for a fling, if it's fast enough.
const shortest_twang = 130.0
const shortest_fling = 65.0
const slowest_fling = 1300.0

// She can be let down from this height in silence. Any higher, and her landing has to be heard.
const highest_step_down = 130.0

const hurtling_speed = 570.0

// What the hand's pull does to her. One that's still moving fast flings her along with it, and one
// that has stopped twangs her backward. A slack one leaves her to carry on as she's going.
pub type Pull = fling | twang | slack

// Her tail may have been cracked as well, whatever the pull.
pub data Throw { pull: Pull, is_crack: Bool }

// Whether a press that came down at one pixel is still a click at another.
pub fn is_within_a_click(start: Vector, now: Vector) -> Bool {
  (now - start).length() < shortest_drag
}

// The throw that it would be to let go of her now, if it would be one.
pub fn throw_of(
  grip: Grip,
  body: Body,
  props: Props,
  is_click: Bool,
  is_performing: Bool,
) -> Throw? {
  claim every bead in 1..bead_count {
    if not is_click and body.gap(bead) > 130.0 { result is not none }
  }

  if is_click { return none }
  throw = Throw { pull: pull_of(grip, body, is_performing), is_crack: grip.has_cracked_her_tail() }
  is_thrown = throw.pull != :slack
    or throw.is_crack
    or is_in_the_air(grip, body)
    or is_out_of_control(body, props)
  if is_thrown { throw } else { none }
}

fn pull_of(grip: Grip, body: Body, is_performing: Bool) -> Pull {
  if is_in_the_air(grip, body) { return :slack }
  length = grip.draw(body).length()
  speed = body.velocities[grip.part.index()].length()
  if speed >= slowest_fling and length >= shortest_fling { return :fling }

  // A tow can pull her thin too, so while she's performing that isn't enough.
  if length >= shortest_twang or (body.is_thin() and not is_performing) { :twang } else { :slack }
}

// No shoe is stuck for her to be pulled against, and some are off the ground.
fn is_in_the_air(grip: Grip, body: Body) -> Bool {
  not grip.is_stuck() and not body.is_on_her_feet()
}

// She may have been caught in the middle of a crash, or snatched at, and let go with hardly a pull.
fn is_out_of_control(body: Body, props: Props) -> Bool {
  if has_far_to_fall(body) or is_taking_off(body, props) { return true }
  airborne = body.is_down.count(is_down => not is_down)
  hurtling = body.velocities.count(velocity => velocity.length() > hurtling_speed)
  max(airborne, hurtling) > pair_count * 2 / 3
}

fn has_far_to_fall(body: Body) -> Bool {
  claim every bead in 1..bead_count {
    if body.gap(bead) > highest_step_down { result }
  }

  for bead in 1..bead_count {
    if body.gap(bead) > highest_step_down { return true }
  }

  false
}

// A few fast beads can carry off the rest, so this tries the next half second on a copy of her.
fn is_taking_off(body: Body, props: Props) -> Bool {
  var understudy = copy body
  for _ in 0..100 {
    _ = understudy.tick(body.spine.room, props, :upright)
    if has_far_to_fall(understudy) { return true }
  }

  false
}
