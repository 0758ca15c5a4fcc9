import ./geometry { xy }
import ./helpers { drag, listen, perform, wide }

test "an accident takes her from alarm to a gracious bow" {
  var world = World(wide), moods = List<Mood>()
  expect her_line(world) == "Go on. Pull me!"
  drag(edit world, :bead(10), [:jump_to(xy(-550.0, -100.0))])
  while world.show.act != :bowing {
    if world.now == 100 { _ = world.release() }
    _ = world.tick()
    if not moods.has(mood_of(world)) { moods.push(mood_of(world)) }
    if world.show.act == :inspired { expect her_line(world) == "I meant to do that." }
  }

  expect moods.map(mood => mood.name).join(" ")
    == "hopeful strained alarmed dizzy suspicious delighted poised triumphant gracious"
}

test "she has seven things to say as she gets up, and then starts on them again" {
  var world = World(wide)
  for line in [
    "I meant to do that.",
    "Ooh. Choreography!",
    "That's going in the act.",
    "Just as we rehearsed.",
    "Daring. Modern. Mine.",
    "One suffers for one's art.",
    "Five, six, seven, eight!",
    "I meant to do that.",
  ] {
    perform(edit world, :drop)
    _ = listen(edit world, it => it.show.act == :rising)
    while world.show.act != :dancing {
      expect her_line(world) == line
      _ = world.tick()
    }
  }
}
