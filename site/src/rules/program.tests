import ./helpers { idle, rhythm_of, wide }

fn summary_of(taps: [(Int, Int)]) -> Text {
  Score { id: 1, title: "", rhythm: rhythm_of(taps), is_learned: true, is_starred: false }.summary()
}

test "a summary counts the taps, and gives their time if there are several" {
  expect summary_of([(0, 3)]) == "1 tap"
  expect summary_of([(0, 3), (0, 4)]) == "2 taps at once"
  expect summary_of([(0, 3), (60, 4)]) == "2 taps in 0.3 s"
}

test "for ten seconds after a prop comes out, the caption says that it can be dragged" {
  var world = World(wide)
  usual: Text = caption(world)
  world.toggle_prop(:stairs)
  expect caption(world).starts_with("Drag the stairs")
  world.toggle_prop(:stairs)
  expect caption(world) == usual
  world.toggle_prop(:drum)
  idle(edit world, 2000)
  expect caption(world).starts_with("Drag the drum")
  _ = world.tick()
  expect caption(world) == usual
}
