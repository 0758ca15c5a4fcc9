import ./helpers { idle, laptop, listen, next_crash, perform, phone, stage_with }
import ./routine { Lesson }
import ./spine { Room }

fn teach(edit world: World, trick: Trick) -> Lesson {
  perform(edit world, trick)
  expect world.show.act == :tumbling
  _ = listen(edit world, it => it.show.act == :dancing)
  world.show.routine.lessons[world.show.lesson_index]
}

test "a drop teaches a stomp and a whip a roll, whatever came before" {
  var world = World(each(laptop, phone))
  _ = teach(edit world, each(Trick.drop, Trick.whip, Trick.twang))
  _ = teach(edit world, each(Trick.drop, Trick.whip, Trick.twang))
  if each(true, false) {
    stomp = teach(edit world, :drop).rhythm
    expect stomp.taps.size == 10 and stomp.length() <= 4
    expect stomp.taps.all(tap => tap.step.force > 80)
  } else {
    roll = teach(edit world, :whip)
    expect roll.style() == :roll and roll.rhythm.length() > 120
  }
}

test "the glove twangs her while she's still landing from a whip, or getting up" {
  var world = World(laptop)
  perform(edit world, :whip)
  idle(edit world, each(180, 490))
  expect teach(edit world, :twang).rhythm.taps.size >= 10
}

data Press { trick: Trick, ticks_after: Int } where 0 <= ticks_after <= 1500
type Presses = List<Press> where it.size <= 4

fn press_all(edit world: World, presses: Presses) {
  for press in presses {
    perform(edit world, press.trick)
    idle(edit world, press.ticks_after)
  }
}

test "each button throws her as it says, whenever it's pressed and on any stage" (
  room: Room,
  earlier: Presses,
) {
  set_time_limit(120s)
  var world = World(room)
  press_all(edit world, earlier)
  var dropped = copy world, whipped = copy world
  expect teach(edit dropped, :drop).style() == :stomp
  expect teach(edit whipped, :whip).style() == :roll
  perform(edit world, :twang)
  expect world.show.act == :tumbling
  _ = next_crash(edit world)
  expect world.show.landing.taps.size >= 10
}

test "the glove tugs her and catches the red shoe without throwing her" (
  room: Room,
  earlier: Presses,
  is_tug: Bool,
) {
  set_time_limit(120s)
  var world = World(room)
  press_all(edit world, earlier)
  perform(edit world, if is_tug { :tug } else { :pinch })
  expect world.show.act != :tumbling
}

// Each prop that's out was dragged to this many tens of units from center stage.
test "wherever the props are, the glove throws her just when it's meant to" (
  room: Room,
  drum: i8?,
  stairs: i8?,
  earlier: Presses,
  trick: Trick,
) {
  set_time_limit(120s)
  (drum_at, stairs_at) = (drum.map(x => 10 * Int(x)), stairs.map(x => 10 * Int(x)))
  var world = stage_with(room, drum_at, stairs_at, ticks_to_climb: 0)
  press_all(edit world, earlier)
  perform(edit world, trick)
  expect (world.show.act == :tumbling) == trick.is_throw()
}

test "a flat drop is named for the props that it lands on" {
  (drum, stairs, title) = each(
    (some(0), none, "Drum Solo"),
    (none, some(0), "Stair Dance"),
    (some(-175), some(150), "Grand Finale"),
    (some(1000), none, "Huge Stomp"),
  )
  var world = stage_with(laptop, drum, stairs, ticks_to_climb: 0)
  expect teach(edit world, :drop).style().title == title
}
