// How she takes it all, and what she says about it.
import ./show
import ./world { World }

pub type Mouth = smile | grin | gasp | grimace | wobble | pout

// `eyelids` goes from 0 for wide open to 1 for shut. `perk` is how upright her antennae are.
pub table Mood | eyelids: F64 | mouth: Mouth | perk: F64 {
  hopeful      | 0.12         | :smile       | 0.7
  strained     | 0.5          | :grimace     | 0.35
  alarmed      | 0.0          | :gasp        | 1.0
  dizzy        | 0.0          | :wobble      | 0.0
  delighted    | 0.0          | :grin        | 1.2
  poised       | 0.36         | :smile       | 0.75
  triumphant   | 1.0          | :grin        | 1.0
  gracious     | 1.0          | :smile       | 0.6
  suspicious   | 0.48         | :pout        | 0.45
}

pub fn mood_of(world: World) -> Mood {
  if world.grip is some(grip) {
    if grip.draw(world.body).length() > 150.0 { return :strained }
    if not grip.is_stuck() { return :alarmed }
    if grip.part == :red_shoe { return :suspicious }
  }

  if world.red_shoe.countdown(world.show) is some(-130..=-8) { return :suspicious }
  match world.show.act {
    :waiting => :hopeful
    :tumbling => :alarmed
    :dazed => :dizzy
    :rising => :suspicious
    :inspired => :delighted
    :dancing => if flourishing(world) > 0.0 { :triumphant } else { :poised }
    :bowing => :gracious
  }
}

// How far she is through the twirl of antennae that ends a lesson, from 0 to 1.
pub fn flourishing(world: World) -> F64 {
  lesson = world.show.lesson() else return 0.0
  max(F64(world.show.beat() - lesson.rhythm.length()) / F64(show.flourish), 0.0)
}

const excuses: List<Text> = [
  "I meant to do that.",
  "Ooh. Choreography!",
  "That's going in the act.",
  "Just as we rehearsed.",
  "Daring. Modern. Mine.",
  "One suffers for one's art.",
  "Five, six, seven, eight!",
]

pub fn her_line(world: World) -> Text? {
  if world.grip is not none or world.red_shoe.is_acting_innocent() { return none }
  if world.show.act == :waiting { return "Go on. Pull me!" }
  is_starting = world.show.act == :dancing and world.show.is_debut and world.show.beat() < 0
  if world.show.act is not :rising | :inspired and not is_starting { return none }
  excuses[(world.show.routine.taught - 1) % excuses.size]
}
