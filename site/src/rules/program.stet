// What the program under the stage says: a score for each lesson, and a caption for the moment.
import ./red_shoe { extra_beat }
import ./rhythm { Rhythm, tick_seconds }
import ./routine { Lesson }
import ./show { flourish }
import ./world { World }

// Scores up to this many ticks long share a scale, so that a quick lesson looks quick.
const shortest_score = 340

// For this many ticks after a prop comes out, the caption says how to move it.
const hint_time = 2000

// For this many ticks after a star is refused, the caption says why.
const refusal_time = 1000

pub const longest_caption = "Tug gently to tow her, yank for a new lesson, or catch that red shoe."

pub data Score { key id: Int, title: Text, rhythm: Rhythm, is_learned: Bool, is_starred: Bool }

// A crash gets its score once it's sure to be learned, and that's filled in as the rest of it
// lands.
pub fn scores(world: World) -> List<Score> {
  // One or two taps neither get a card nor push one out.
  claim if world.show.act != :tumbling or world.show.landing.taps.size < 3 {
    result.map(score => Lesson { id: score.id, rhythm: score.rhythm, is_starred: score.is_starred })
      == world.show.routine.lessons
  }

  // After that, the card that makes way is the one that's leaving, and the crash's is the last.
  claim if world.show.act == :tumbling and world.show.landing.taps.size >= 3 {
    staying = if world.show.leaving is some(place) {
      world.show.routine.lessons[..place] + world.show.routine.lessons[place + 1..]
    } else {
      world.show.routine.lessons
    }

    result.size == staying.size + 1
      and not result[staying.size].is_learned
      and not result[staying.size].is_starred
      and every i, lesson in staying {
        result[i].is_learned
          and (result[i].id, result[i].is_starred) == (lesson.id, lesson.is_starred)
      }
  }

  var routine = copy world.show.routine
  if world.show.is_sure_to_learn() { routine.learn(world.show.landing, world.show.leaving) }
  routine.lessons.map(lesson => {
    is_learned = lesson.id <= world.show.routine.taught
    title = if is_learned { lesson.style().title } else { "Crash!" }
    Score { id: lesson.id, title, rhythm: lesson.rhythm, is_learned, is_starred: lesson.is_starred }
  })
}

// How far across the score a tick is, from 0 to 1.
pub fn Score.place_of(self, tick: Int) -> F64 {
  F64(tick) / F64(max(@rhythm.length() + flourish, shortest_score))
}

pub fn Score.summary(self) -> Text {
  taps = @rhythm.taps.size.with_noun("tap", "taps")
  if @rhythm.taps.size == 1 { return taps }
  seconds = F64(@rhythm.length()) * tick_seconds
  if seconds < 0.05 { "{taps} at once" } else { "{taps} in {seconds.to_fixed(1)} s" }
}

// `extra_beat` is the tick of the red shoe's beat, once it has been heard.
pub data Playhead { score_id: Int, beat: Int, extra_beat: Int? }

pub fn playhead(world: World) -> Playhead? {
  lesson = try world.show.lesson()
  beat = world.show.beat()
  extra = extra_beat(lesson.rhythm, world.show.bows_taken)
  has_struck = world.latest_extra_beat == world.now - (beat - extra)
  Playhead { score_id: lesson.id, beat, extra_beat: if has_struck { extra } else { none } }
}

pub fn caption(world: World) -> Str {
  claim result.size <= longest_caption.size

  if world.is_red_shoe_held() { return "The red shoe has no idea what you mean." }
  if world.star_refused_at is some(tick) and world.now - tick <= refusal_time {
    return "Three stars at most: she needs one card for her next accident."
  }

  if prop_hint(world) is some(hint) { return hint }
  match world.show.act {
    :waiting => "Grab her anywhere, pull until she goes thin, and let fly."
    :tumbling | :dazed => "Listen to her land…"
    :rising | :inspired => "She has decided that this was choreography."
    :dancing | :bowing if world.show.is_debut => "Her crash, danced back to you tap for tap."
    :dancing | :bowing => longest_caption
  }
}

// This gives way to the story of an accident.
fn prop_hint(world: World) -> Literal? {
  (prop, arrived_at) = try world.latest_arrival
  is_free = world.show.act == :waiting or world.show.is_performing()
  if not is_free or not world.arrangement.has(prop) or world.now - arrived_at > hint_time {
    return none
  }

  match prop {
    :drum => "Drag the drum, or press ← or → on its button."
    :stairs => "Drag the stairs, or press ← or → on their button."
  }
}
