// The one disobedient foot. It can add a beat to a lesson, but can't move one or take one away.
import ./rhythm { Rhythm, tick_ms }
import ./show { Show, flourish }

// The red shoe is the nearer one of the last pair but one.
pub const red_pair = 8

// These are all in ticks. An extra beat keeps its distance, so that it never blurs a real one.
const elbow_room = 24
const latest_afterthought = 96
const fidget_period = 800
const good_behavior = 500

// The tick of a lesson at which the shoe strikes. It picks another opening each time round.
pub fn extra_beat(rhythm: Rhythm, round: Size) -> Int {
  claim 0 < result <= rhythm.length() + latest_afterthought < rhythm.length() + flourish
  claim every tap in rhythm.taps { (tap.at - result).abs() >= elbow_room }

  afterthoughts: List<Int> = [rhythm.length() + 64, rhythm.length() + latest_afterthought]
  openings = afterthoughts + pauses(rhythm)
  openings[round % openings.size]
}

// The middle of each silence that has room for a beat.
fn pauses(rhythm: Rhythm) -> List<Int> {
  claim every middle in result {
    every tap in rhythm.taps { (tap.at - middle).abs() >= elbow_room }
  }

  var middles = List<Int>()
  for i in 1..rhythm.taps.size {
    (from, to) = (rhythm.taps[i - 1].at, rhythm.taps[i].at)
    if to - from >= 2 * elbow_room { middles.push(from + (to - from) / 2) }
  }

  middles
}

pub type RedShoe { innocence: Size }

pub fn RedShoe.new() -> RedShoe { RedShoe { innocence: 0 } }

// The shoe behaves while it's held, and for a little while after.
pub fn RedShoe.tick(edit self, is_held: Bool) {
  claim if is_held { @is_acting_innocent() and @innocence * tick_ms <= 2500 }

  // Once it's let go, its innocence runs out.
  claim if not is_held and @is_acting_innocent() { 0 < @innocence < old @innocence }

  @innocence = if is_held { good_behavior } else { max(@innocence - 1, 0) }
}

pub fn RedShoe.is_acting_innocent(self) -> Bool { @innocence > 0 }

// If she's dancing, she's at least 120 ms from every real tap of the lesson.
pub spec fn has_elbow_room(show: Show) -> Bool {
  if show.act != :dancing { return true }
  taps = show.routine.lessons[show.lesson_index].rhythm.taps
  every tap in taps { (tap.at - show.beat()).abs() * tick_ms >= 120 }
}

// The ticks until the beat that the shoe has in mind. It's 0 at the beat, and negative after it.
pub fn RedShoe.countdown(self, show: Show) -> Int? {
  claim if @is_acting_innocent() or show.act == :tumbling { result is none }
  claim if result == 0 { has_elbow_room(show) }

  // Left to itself, it strikes at just one tick of each lesson.
  claim if not @is_acting_innocent() and show.act == :dancing {
    (result == 0)
      == (show.beat()
        == extra_beat(show.routine.lessons[show.lesson_index].rhythm, show.bows_taken))
  }

  if @is_acting_innocent() { return none }
  if show.act == :waiting { return fidget_period / 2 - show.clock % fidget_period }
  lesson = try show.lesson()
  extra_beat(lesson.rhythm, show.bows_taken) - show.beat()
}
