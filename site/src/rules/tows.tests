// Tugging her about while she dances.
import ./figure { Figure }
import ./geometry { xy }
import ./grip { Bead }
import ./helpers { dancing, drag, listen, narrow, next_crash, next_dance, stage_with, wide, widest }
import ./world { World }

test "she keeps the beat while she's towed along or held in the air" {
  by = each(xy(-160.0, 0.0), xy(-250.0, -450.0))
  var world = World(wide)
  drag(edit world, :bead(10), [:jump(xy(0.0, -300.0)), :pause(100)])
  _ = world.release()
  crash = next_crash(edit world)
  start = world.body.bead(0).x
  drag(edit world, :bead(5), [:jump(by)])
  expect next_dance(edit world) == crash
  expect world.body.bead(0).x.is_near(start + by.x, 30.0)
}

test "in the middle of a dance, a slow tug tows her and a yank stretches her" {
  (ticks, is_thrown) = each((300, false), (40, true))
  var world = World(wide)
  drag(edit world, :bead(5), [:jump(xy(0.0, -450.0)), :pause(400)])
  _ = world.release()
  _ = listen(edit world, it => it.show.act == :dancing)
  drag(edit world, :bead(10), [:glide(xy(-300.0, 0.0), ticks), :pause(400)])
  expect (world.body.bead(0).x > 100.0) == is_thrown
  _ = world.release()
  expect (world.show.act == :tumbling) == is_thrown
}

test "towed into the curtain, she stops there with her shoes under her" {
  var world = dancing(World(wide))
  drag(edit world, :bead(10), [:glide(xy(680.0, 0.0), 680)])
  for segment in Figure(world).segments {
    expect segment.near.sole.x < wide.half_width
    expect segment.near.sole.x.is_near(segment.center.x, 100.0)
  }
}

test "wherever she's towed, her shoes stay on the stage" (bead: Bead, by: i8, is_wide: Bool) {
  set_time_limit(120s)
  var world = dancing(World(if is_wide { wide } else { narrow }))
  drag(edit world, :bead(bead), [:glide(xy(F64(by) * 6.0, 0.0), Int(by).abs() * 6)])
  shoes = Figure(world).segments.map(segment => segment.far.sole.x)
  expect shoes.all(x => x.abs() <= world.room.half_width)
}

// Tows her by a bead, and lets go. The hand stays level, or else goes up and down with the props.
// Returns the highest that the bead has been.
fn tow(edit world: World, bead: Bead, by: Int, is_level: Bool) -> F64 {
  start = world.body.bead(bead)
  _ = world.grab(:bead(bead), start)
  var undisturbed = copy world.show, highest = 0.0
  for tick in 0..2 * by.abs() {
    x = start.x + F64(tick * by.sign()) / 2.0
    climb = world.props().ground_at(x).height - world.props().ground_at(start.x).height
    world.move_hand(xy(x, if is_level { start.y } else { start.y - climb }))
    undisturbed.tick([], true)
    expect world.tick().filter_map(cue => if cue is :step(step) { some(step) } else { none })
      == undisturbed.steps()
    highest = max(highest, -world.body.bead(bead).y)
  }

  expect world.body.bead(bead).x.is_near(start.x + F64(by), 30.0)
  _ = world.release()
  expect world.show == undisturbed
  highest
}

test "towed off the props and back across them, she climbs, keeps dancing and learns nothing" {
  set_time_limit(120s)
  (drum, stairs, top) =
    each((none, some(0), 90.0), (some(0), none, 50.0), (some(-100), some(150), 90.0))
  (bead, is_level) = (each(0, 1, 5, 7, 10), each(true, false))
  var world = dancing(stage_with(widest, drum, stairs))
  _ = tow(edit world, bead, -480, is_level)
  expect tow(edit world, bead, 1100, is_level) >= top + 70.0
}

test "a tow across the props teaches nothing, wherever it's let go" (
  bead: Bead,
  by: i8,
  is_level: Bool,
) {
  set_time_limit(120s)
  var world = dancing(stage_with(widest, -100, 150))
  _ = tow(edit world, bead, 4 * Int(by), is_level)
}
