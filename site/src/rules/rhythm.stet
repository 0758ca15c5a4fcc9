// The clatter of a landing, written down so that it can be danced. The crash and the dance run on
// the same whole ticks, so nothing is rounded between them.
import json { Json }

pub const tick_ms = 5
pub const tick_seconds = F64(tick_ms) / 1000.0
pub const pair_count = 10

// She listens to a crash for at most this many ticks.
pub const longest_tumble = 2000

// Her pairs of shoes are numbered from the head to the tail.
pub type Pair = Int where 0 <= it < pair_count
pub type Force = Int where 1 <= it <= 100

pub type Surface = floor | drum | stairs

// One pair of shoes hitting something. A step that was kept before there were props has no surface.
pub data Step { pair: Pair, force: Force, surface: Surface = :floor }

// A step, and how many ticks after the first step it came.
pub data Tap { at: Int, step: Step }

pub type Rhythm { pub readonly taps: List<Tap>, pub readonly ticks_heard: Int }
  claim if @taps.is_empty() { @ticks_heard == 0 } else { @taps[0].at == 0 }
  claim every tap in @taps { 0 <= tap.at < @ticks_heard }
  claim @taps.is_sorted_by(tap => tap.at)

pub Rhythm is Json

pub fn Rhythm.new() -> Rhythm { Rhythm { taps: [], ticks_heard: 0 } }

// Writes down one tick of a landing. The silence before the first step isn't part of the rhythm.
pub fn Rhythm.hear(edit self, steps: [Step]) {
  claim @steps_at(old @ticks_heard) == steps
  claim every tick: Int {
    tick == old @ticks_heard or @steps_at(tick) == (old self).steps_at(tick)
  }

  claim @taps.is_empty() or @ticks_heard == old @ticks_heard + 1

  now = @ticks_heard
  @taps.append(steps.map(step => Tap { at: now, step }))
  if not @taps.is_empty() { @ticks_heard += 1 }
}

pub fn Rhythm.steps_at(self, tick: Int) -> List<Step> {
  @taps.filter(tap => tap.at == tick).map(tap => tap.step)
}

pub fn Rhythm.taps_on(self, surface: Surface) -> Int {
  @taps.count(tap => tap.step.surface == surface)
}

// The ticks from the first tap to the last.
pub fn Rhythm.length(self) -> Int {
  claim result >= 0
  claim every tap in @taps { tap.at <= result }
  claim result == 0 or (any tap in @taps { tap.at == result })

  @taps.last()?.at else 0
}

// How hard the step was, from 0 to 1.
pub fn Step.strength(self) -> F64 { F64(@force) / 100.0 }
