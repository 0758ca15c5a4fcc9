// Her last few accidents, in the order in which they happened.
import json { Json }
import ./rhythm { Rhythm, longest_tumble, pair_count, tick_ms }

pub const max_lessons = 4

// One lesson has to stay free to make way for her next accident.
const max_stars = max_lessons - 1

// Only damage could give a higher count, and adding to it might overflow.
const most_ever_taught = 1_000_000_000

// A flat drop of about 75 units lands with this force.
const hard_force = 60

// A lesson is named for a prop if it has this many taps on it.
const featured_taps = 3

// A lesson that was kept before there were stars has none.
pub data Lesson { key id: Int, rhythm: Rhythm, is_starred: Bool = false }
Lesson is Json

pub type Routine { pub readonly lessons: List<Lesson>, pub readonly taught: Size }
  claim @lessons.size <= 4
  // There's always room for another, or a lesson that she can give up.
  claim @lessons.size < 4 or @lessons.any(lesson => not lesson.is_starred)
  // Each has a tap, and is no longer than a crash.
  claim every lesson in @lessons { 0 < lesson.rhythm.ticks_heard <= longest_tumble }
  // No two have the same id, so forgetting one can't take another.
  claim every lesson in @lessons { lesson.id <= @taught }
  // allow(slow-guard): there are at most four lessons.
  claim every later in 0..@lessons.size {
    every earlier in 0..later { @lessons[earlier].id < @lessons[later].id }
  }

pub Routine is Json

pub fn Routine.new() -> Routine { Routine { lessons: [], taught: 0 } }

// Reads a routine that was kept. It's none if it's damaged, as it is if it breaks a type's claim.
pub fn read_routine(text: Str) -> Routine? {
  routine = try json.try_decode<Routine>(text)
  if routine.taught <= most_ever_taught { routine } else { none }
}

pub proof fn reads_back(routine: Routine) {
  claim if routine.taught <= 1_000_000_000 { read_routine(json.encode(routine)) == routine }
}

// The place of the lesson that she'd give up for a new one: her oldest that has no star. It's none
// if there's room.
pub fn Routine.next_to_go(self) -> Int? {
  claim @can_give_up(result)
  claim if result is some(place) {
    every older in 0..place { @lessons[older].is_starred }
  }

  if @lessons.size < max_lessons { return none }
  @lessons.find_where(lesson => not lesson.is_starred)
}

// She gives up a lesson only if she has four, and then it's one that has no star.
pub fn Routine.can_give_up(self, leaving: Int?) -> Bool {
  place = leaving else return @lessons.size < 4
  @lessons.size == 4 and 0 <= place < 4 and not @lessons[place].is_starred
}

// This is `before` without the lesson at `leaving`, and with one more at the end, which has no
// star.
pub spec fn Routine.has_added(self, rhythm: Rhythm, before: Routine, leaving: Int?) -> Bool {
  if not before.can_give_up(leaving) or @taught != before.taught + 1 { return false }
  newest = Lesson { id: @taught, rhythm, is_starred: false }
  place = leaving else return @lessons == before.lessons + [newest]
  @lessons == before.lessons[..place] + before.lessons[place + 1..] + [newest]
}

// Every lesson that had a star is still there, just as it was.
pub spec fn Routine.has_the_starred_of(self, before: Routine) -> Bool {
  every lesson in before.lessons { not lesson.is_starred or @lessons.has(lesson) }
}

// Adds a lesson at the end, and gives up the one at `leaving` to make room.
pub fn Routine.learn(edit self, rhythm: Rhythm, leaving: Int?) {
  require 0 < rhythm.ticks_heard <= longest_tumble
  require @can_give_up(leaving)
  claim @has_added(rhythm, old self, leaving)
  claim @has_the_starred_of(old self)

  if leaving is some(place) { _ = @lessons.remove(place) }
  @taught += 1
  @lessons.push(Lesson { id: @taught, rhythm })
}

// Where this lesson is, whether or not its star has changed.
pub fn Routine.place_of(self, lesson: Lesson) -> Int? {
  @lessons.find_where(other => other.id == lesson.id and other.rhythm == lesson.rhythm)
}

pub fn Routine.has_star(self, id: Int) -> Bool {
  @lessons.any(lesson => lesson.id == id and lesson.is_starred)
}

// Whether this lesson can't have a star, because three others do.
pub fn Routine.refuses_star(self, id: Int) -> Bool {
  @lessons.count(lesson => lesson.is_starred and lesson.id != id) >= max_stars
}

// Only this lesson's star has changed. It has gone off if it was on, and on unless it'd be a
// fourth.
pub spec fn Routine.has_toggled_star(self, id: Int, before: Routine) -> Bool {
  stars = before.lessons.count(lesson => lesson.is_starred)
  @taught == before.taught
    and @lessons.size == before.lessons.size
    and every place, was in before.lessons {
      is_starred = if was.id == id { not was.is_starred and stars < 3 } else { was.is_starred }
      @lessons[place] == Lesson { ..was, is_starred }
    }
}

pub fn Routine.toggle_star(edit self, id: Int) {
  claim @has_toggled_star(id, old self)

  index = @lessons.find_where(lesson => lesson.id == id) else return
  if not @refuses_star(id) { @lessons[index].is_starred = not @lessons[index].is_starred }
}

pub fn Routine.forget(edit self, index: Int) {
  require 0 <= index < @lessons.size
  claim @lessons == (old @lessons)[..index] + (old @lessons)[index + 1..]

  _ = @lessons.remove(index)
}

pub table Style | title: Str {
  stomp         | "Huge Stomp"
  stamp         | "Little Stamp"
  shuffle       | "Quick Shuffle"
  roll          | "Rattling Roll"
  stagger       | "Grand Stagger"
  gallop        | "Runaway Gallop"
  drum_solo     | "Drum Solo"
  stair_dance   | "Stair Dance"
  finale        | "Grand Finale"
}

// What she calls a lesson. The name has no effect on how it's danced.
pub fn Lesson.style(self) -> Style {
  spec booms = @rhythm.taps.count(tap => tap.step.surface == :drum)
  spec knocks = @rhythm.taps.count(tap => tap.step.surface == :stairs)
  claim (result == :drum_solo) == (booms >= 3 and knocks < 3)
  claim (result == :stair_dance) == (booms < 3 and knocks >= 3)
  claim (result == :finale) == (booms >= 3 and knocks >= 3)
  claim (result is :stomp | :stamp)
    == (booms < 3 and knocks < 3 and @rhythm.length() * tick_ms <= 60)

  // Nothing is called huge if a pair is missing, or if its taps average under 60.
  claim every pair in 0..10 {
    if result == :stomp { @rhythm.taps.any(tap => tap.step.pair == pair) }
  }

  claim if result == :stomp {
    @rhythm.taps.sum(tap => Int(tap.step.force)) >= 60 * @rhythm.taps.size
  }

  has_drum = @rhythm.taps_on(:drum) >= featured_taps
  has_stairs = @rhythm.taps_on(:stairs) >= featured_taps
  if has_drum and has_stairs { return :finale }
  if has_drum { return :drum_solo }
  if has_stairs { return :stair_dance }
  milliseconds = @rhythm.length() * tick_ms
  if milliseconds <= 60 {
    return if is_huge(@rhythm) { :stomp } else { :stamp }
  }

  if @rhythm.taps.size >= pair_count + 6 { return :gallop }
  if milliseconds < 350 { return :shuffle }
  if runs_end_to_end(@rhythm) { :roll } else { :stagger }
}

// Whether every pair lands, and hard. That goes by the average, since the first pair down breaks
// the fall of the rest.
fn is_huge(rhythm: Rhythm) -> Bool {
  for pair in 0..pair_count {
    if not rhythm.taps.any(tap => tap.step.pair == pair) { return false }
  }

  rhythm.taps.sum(tap => Int(tap.step.force)) >= hard_force * rhythm.taps.size
}

// Whether the taps travel along her in one direction, give or take a straggler.
fn runs_end_to_end(rhythm: Rhythm) -> Bool {
  var tailward = 0, headward = 0
  for i, tap in rhythm.taps {
    tailward += rhythm.taps[..i].count(earlier => earlier.step.pair < tap.step.pair)
    headward += rhythm.taps[..i].count(earlier => earlier.step.pair > tap.step.pair)
  }

  max(tailward, headward) >= 4 * min(tailward, headward)
}
