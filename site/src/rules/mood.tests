import ./geometry { xy }
import ./spine { Room }

test "an accident takes her from alarm to a gracious bow" {
  var world = World(Room { half_width: 640.0, height: 580.0 }), moods = List<Mood>()
  expect her_line(world) == "Go on. Pull me!"
  _ = world.grab(:bead(10), world.body.bead(10))
  world.move_hand(xy(-550.0, -100.0))
  while world.show.act != :bowing {
    if world.now == 100 { _ = world.release() }
    _ = world.tick()
    if not moods.has(mood_of(world)) { moods.push(mood_of(world)) }
    if world.show.act == :inspired { expect her_line(world) == "I meant to do that." }
  }

  expect moods.map(mood => mood.name).join(" ")
    == "hopeful strained alarmed dizzy suspicious delighted poised triumphant gracious"
}
