import ./geometry { xy }
import ./spine { Room }
import ./stunt { Stunt }

test "an accident takes her from alarm to a gracious bow" {
  var world = World(Room { half_width: 640.0, height: 580.0 }), moods = List<Mood>()
  expect her_line(world) == "Go on. Pull me!"
  _ = world.grab(:bead(10), world.body.bead(10))
  world.move_hand(xy(-550.0, -100.0))
  while world.show.act != :bowing {
    if world.now == 100 { _ = world.release() }
    _ = world.tick()
    if not moods.has(mood_of(world)) { moods.push(mood_of(world)) }
    if world.show.act == :inspired { expect her_line(world) == "I meant to do that." }
  }

  expect moods.map(mood => mood.name).join(" ")
    == "hopeful strained alarmed dizzy suspicious delighted poised triumphant gracious"
}

test "she has seven things to say as she gets up, and then starts on them again" {
  var world = World(Room { half_width: 640.0, height: 580.0 })
  for line in [
    "I meant to do that.",
    "Ooh. Choreography!",
    "That's going in the act.",
    "Just as we rehearsed.",
    "Daring. Modern. Mine.",
    "One suffers for one's art.",
    "Five, six, seven, eight!",
    "I meant to do that.",
  ] {
    var stunt = Stunt(:drop, world)
    while not stunt.is_over() {
      _ = stunt.tick(edit world)
      _ = world.tick()
    }

    while world.show.act != :rising { _ = world.tick() }
    while world.show.act != :dancing {
      expect her_line(world) == line
      _ = world.tick()
    }
  }
}
