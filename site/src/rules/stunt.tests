import ./props { Prop }
import ./routine { Lesson }
import ./spine { Room }

// Has the glove do a trick, and then waits for this many ticks.
fn perform(edit world: World, trick: Trick, ticks_after: Int) {
  var stunt = Stunt(trick, world)
  while not stunt.is_over() {
    _ = stunt.tick(edit world)
    _ = world.tick()
  }

  for _ in 0..ticks_after { _ = world.tick() }
}

fn teach(edit world: World, trick: Trick) -> Lesson {
  perform(edit world, trick, 0)
  expect world.show.act == :tumbling
  while world.show.act != :dancing { _ = world.tick() }
  world.show.routine.lessons[world.show.lesson_index]
}

const wide = Room { half_width: 590.0, height: 556.0 }
const narrow = Room { half_width: 340.0, height: 1000.0 }

test "a drop teaches a stomp and a whip a roll, whatever came before" {
  var world = World(each(wide, narrow))
  _ = teach(edit world, each(Trick.drop, Trick.whip, Trick.twang))
  _ = teach(edit world, each(Trick.drop, Trick.whip, Trick.twang))
  if each(true, false) {
    stomp = teach(edit world, :drop).rhythm
    expect stomp.taps.size == 10 and stomp.length() <= 4
    expect stomp.taps.all(tap => tap.step.force > 80)
  } else {
    roll = teach(edit world, :whip)
    expect roll.style() == :roll and roll.rhythm.length() > 120
  }
}

test "the glove twangs her while she's still landing from a whip, or getting up" {
  var world = World(wide)
  perform(edit world, :whip, each(180, 490))
  expect teach(edit world, :twang).rhythm.taps.size >= 10
}

data Press { trick: Trick, ticks_after: Int } where 0 <= ticks_after <= 1500
type Presses = List<Press> where it.size <= 4

test "each button throws her as it says, whenever it's pressed and on any stage" (
  room: Room,
  earlier: Presses,
) {
  set_time_limit(120s)
  var world = World(room)
  for press in earlier { perform(edit world, press.trick, press.ticks_after) }
  var dropped = copy world, whipped = copy world
  expect teach(edit dropped, :drop).style() == :stomp
  expect teach(edit whipped, :whip).style() == :roll
  perform(edit world, :twang, 0)
  expect world.show.act == :tumbling
  while world.show.act == :tumbling { _ = world.tick() }
  expect world.show.landing.taps.size >= 10
}

test "the glove tugs her and catches the red shoe without throwing her" (
  room: Room,
  earlier: Presses,
  is_tug: Bool,
) {
  set_time_limit(120s)
  var world = World(room)
  for press in earlier { perform(edit world, press.trick, press.ticks_after) }
  perform(edit world, if is_tug { :tug } else { :pinch }, 0)
  expect world.show.act != :tumbling
}

// Each prop that's out was dragged to this many tens of units from center stage.
data Setting { drum: i8?, stairs: i8? }

fn set_stage(room: Room, setting: Setting) -> World {
  var world = World(room)
  for (prop, place) in [(Prop.drum, setting.drum), (Prop.stairs, setting.stairs)] {
    if place is some(tens) {
      world.toggle_prop(prop)
      world.move_prop(prop, 10 * Int(tens))
    }
  }

  world
}

test "wherever the props are, the glove throws her just when it's meant to" (
  room: Room,
  setting: Setting,
  earlier: Presses,
  trick: Trick,
) {
  set_time_limit(120s)
  var world = set_stage(room, setting)
  for press in earlier { perform(edit world, press.trick, press.ticks_after) }
  perform(edit world, trick, 0)
  expect (world.show.act == :tumbling) == trick.is_throw()
}

test "a flat drop is named for the props that it lands on" {
  (setting, title) = each(
    (Setting { drum: 0, stairs: none }, "Drum Solo"),
    (Setting { drum: none, stairs: 0 }, "Stair Dance"),
    (Setting { drum: -10, stairs: 15 }, "Grand Finale"),
    (Setting { drum: 100, stairs: none }, "Huge Stomp"),
  )
  var world = set_stage(wide, setting)
  expect teach(edit world, :drop).style().title == title
}
