// Her last few accidents, in the order in which they happened.
import json { Json }
import ./rhythm { Rhythm, longest_tumble, pair_count, tick_ms }

pub const max_lessons = 4

// Only damage could give a higher count, and adding to it might overflow.
const most_ever_taught = 1_000_000_000

// A flat drop of about 75 units lands with this force.
const hard_force = 60

// A lesson is named for a prop if it has this many taps on it.
const featured_taps = 3

pub data Lesson { key id: Int, rhythm: Rhythm }
Lesson is Json

pub type Routine { pub readonly lessons: List<Lesson>, pub readonly taught: Size }
  claim @lessons.size <= 4
  // Each has a tap, and is no longer than a crash.
  claim every lesson in @lessons { 0 < lesson.rhythm.ticks_heard <= longest_tumble }
  // No two have the same id, so forgetting one can't take another.
  claim every lesson in @lessons { lesson.id <= @taught }
  // allow(slow-guard): there are at most four lessons.
  claim every later in 0..@lessons.size {
    every earlier in 0..later { @lessons[earlier].id < @lessons[later].id }
  }

pub Routine is Json

pub fn Routine.new() -> Routine { Routine { lessons: [], taught: 0 } }

// Reads a routine that was kept. It's none if it's damaged, as it is if it breaks a type's claim.
pub fn read_routine(text: Str) -> Routine? {
  routine = try json.try_decode<Routine>(text)
  if routine.taught <= most_ever_taught { routine } else { none }
}

pub proof fn reads_back(routine: Routine) {
  claim if routine.taught <= 1_000_000_000 { read_routine(json.encode(routine)) == routine }
}

// This is `before` with one more lesson at the end, and without its oldest if it already had four.
pub spec fn Routine.has_added(self, rhythm: Rhythm, before: Routine) -> Bool {
  forgotten = if before.lessons.size == 4 { 1 } else { 0 }
  @taught == before.taught + 1
    and @lessons == before.lessons[forgotten..] + [Lesson { id: @taught, rhythm }]
}

// Adds a lesson at the end. If there's no room for it, she forgets the oldest.
pub fn Routine.learn(edit self, rhythm: Rhythm) {
  require 0 < rhythm.ticks_heard <= longest_tumble
  claim @has_added(rhythm, old self)

  if @lessons.size == max_lessons { _ = @lessons.remove(0) }
  @taught += 1
  @lessons.push(Lesson { id: @taught, rhythm })
}

pub fn Routine.forget(edit self, index: Int) {
  require 0 <= index < @lessons.size
  claim @lessons == (old @lessons)[..index] + (old @lessons)[index + 1..]

  _ = @lessons.remove(index)
}

pub table Style | title: Str {
  stomp         | "Huge Stomp"
  stamp         | "Little Stamp"
  shuffle       | "Quick Shuffle"
  roll          | "Rattling Roll"
  stagger       | "Grand Stagger"
  gallop        | "Runaway Gallop"
  drum_solo     | "Drum Solo"
  stair_dance   | "Stair Dance"
  finale        | "Grand Finale"
}

// What she calls a lesson. The name has no effect on how it's danced.
pub fn Lesson.style(self) -> Style {
  spec booms = @rhythm.taps.count(tap => tap.step.surface == :drum)
  spec knocks = @rhythm.taps.count(tap => tap.step.surface == :stairs)
  claim (result == :drum_solo) == (booms >= 3 and knocks < 3)
  claim (result == :stair_dance) == (booms < 3 and knocks >= 3)
  claim (result == :finale) == (booms >= 3 and knocks >= 3)
  claim (result is :stomp | :stamp)
    == (booms < 3 and knocks < 3 and @rhythm.length() * tick_ms <= 60)

  // Nothing is called huge if a pair is missing, or if its taps average under 60.
  claim every pair in 0..10 {
    if result == :stomp { @rhythm.taps.any(tap => tap.step.pair == pair) }
  }

  claim if result == :stomp {
    @rhythm.taps.sum(tap => Int(tap.step.force)) >= 60 * @rhythm.taps.size
  }

  has_drum = @rhythm.taps_on(:drum) >= featured_taps
  has_stairs = @rhythm.taps_on(:stairs) >= featured_taps
  if has_drum and has_stairs { return :finale }
  if has_drum { return :drum_solo }
  if has_stairs { return :stair_dance }
  milliseconds = @rhythm.length() * tick_ms
  if milliseconds <= 60 {
    return if is_huge(@rhythm) { :stomp } else { :stamp }
  }

  if @rhythm.taps.size >= pair_count + 6 { return :gallop }
  if milliseconds < 350 { return :shuffle }
  if runs_end_to_end(@rhythm) { :roll } else { :stagger }
}

// Whether every pair lands, and hard. That goes by the average, since the first pair down breaks
// the fall of the rest.
fn is_huge(rhythm: Rhythm) -> Bool {
  for pair in 0..pair_count {
    if not rhythm.taps.any(tap => tap.step.pair == pair) { return false }
  }

  rhythm.taps.sum(tap => Int(tap.step.force)) >= hard_force * rhythm.taps.size
}

// Whether the taps travel along her in one direction, give or take a straggler.
fn runs_end_to_end(rhythm: Rhythm) -> Bool {
  var tailward = 0, headward = 0
  for i, tap in rhythm.taps {
    tailward += rhythm.taps[..i].count(earlier => earlier.step.pair < tap.step.pair)
    headward += rhythm.taps[..i].count(earlier => earlier.step.pair > tap.step.pair)
  }

  max(tailward, headward) >= 4 * min(tailward, headward)
}
