// What letting go of her does, and doesn't, count as.
import ./body { spacing, standing_height }
import ./geometry { xy }
import ./grip { Bead, Part }
import ./helpers {
  Tussle, Yank, dancing, drag, idle, listen, manhandle, narrow, next_crash, stage_with, wide,
}
import ./props { Prop }
import ./world { World }

test "a pull stretches her thin, and letting go fires her the other way" {
  var world = World(wide)
  drag(edit world, :bead(10), [:jump(xy(-350.0, -60.0)), :pause(100)])
  expect (world.body.bead(10) - world.body.bead(9)).length() > 1.7 * spacing
  expect world.body.bead(0).x.is_near(230.0, 40.0)
  expect world.release() == [:twang]
  idle(edit world, 50)
  expect world.body.bead(5).x > 100.0 and not world.body.is_down.has(true)
}

test "pulled until she goes thin, by any bead and in any direction, she twangs" (
  bead: Bead,
  x: i8,
  y: i8,
  is_wide: Bool,
) {
  var world = World(if is_wide { wide } else { narrow })
  drag(edit world, :bead(bead), [:glide(xy(F64(x), F64(y)) * 1.5, 60), :pause(60)])
  gaps = List.filled_by(10, i => (world.body.bead(i) - world.body.bead(i + 1)).length())
  _ = world.release()
  if gaps.all(gap => gap <= 1.7 * spacing) { return }

  // A pair that was pressed into the floor may never leave it.
  expect next_crash(edit world).size >= if y > 0 { 1 } else { 10 }
}

test "a little tug teaches nothing" {
  var world = World(wide)
  drag(edit world, :bead(3), [:jump(xy(40.0, -60.0)), :pause(100)])
  expect world.release().is_empty()
  expect listen(edit world, it => it.now > 600).is_empty()
  expect world.show.act == :waiting
}

test "a little tug on top of the stairs teaches nothing" {
  var world = stage_with(wide, none, 0)
  drag(edit world, :bead(each(3, 5)), [:jump(xy(40.0, -60.0)), :pause(100)])
  _ = world.release()
  expect world.show.act == :waiting
}

test "a prop that comes or goes while she's held doesn't make a throw of letting go" (
  part: Part,
  prop: Prop,
  was_out: Bool,
  is_dancing: Bool,
  ticks: u8,
) {
  var world = if is_dancing { dancing(World(wide)) } else { World(wide) }
  if was_out { world.toggle_prop(prop) }
  idle(edit world, 100)
  drag(edit world, part, [:pause(20)])
  world.toggle_prop(prop)
  idle(edit world, ticks)
  _ = world.release()
  expect world.show.act != :tumbling
}

test "a crash goes on being heard if she's caught for only an instant" {
  var world = World(narrow)
  manhandle(edit world, Tussle {
    part: :red_shoe,
    yanks: [Yank { x: 0, y: 0, ticks: 13 }],
    ticks_after: 0,
  })

  manhandle(edit world, Tussle {
    part: :red_shoe,
    yanks: [Yank { x: 0, y: 0, ticks: 1 }],
    ticks_after: 0,
  })

  expect next_crash(edit world).size >= 10
}

test "if her tail is caught high in the air and then dropped, its landing is heard" {
  var world = World(wide)
  drag(edit world, :bead(10), [:glide(xy(0.0, -300.0), 100)])
  _ = world.release()
  _ = listen(edit world, it => it.show.landing.taps.size >= 4)
  drag(edit world, :bead(10), [:pause(1)])
  expect world.body.bead(10).y < -230.0
  _ = world.release()
  expect next_crash(edit world).any(tap => tap.step.pair == 9)
}

test "a flick that has only got her tail moving is a throw, if it will carry her off" {
  var world = World(wide)
  flick = [Yank { x: 8, y: 0, ticks: 9 }, Yank { x: 7, y: 4, ticks: 11 }]
  manhandle(edit world, Tussle { part: :red_shoe, yanks: flick, ticks_after: 0 })
  fumble = [Yank { x: 2, y: 12, ticks: 3 }]
  manhandle(edit world, Tussle { part: :bead(7), yanks: fumble, ticks_after: 0 })
  expect next_crash(edit world).size >= 10
}

// The hand takes hold of her, jumps, and lets go after a few ticks.
data Snatch { part: Part, x: i8, y: i8, ticks: Int } where 0 <= ticks <= 20

test "if letting go isn't a throw, she stays near the floor" (first: Snatch, second: Snatch) {
  var world = World(wide)
  for snatch in [first, second] {
    drag(edit world, snatch.part, [
      :jump(xy(F64(snatch.x), F64(snatch.y)) * 4.0),
      :pause(snatch.ticks),
    ])
    _ = world.release()
  }

  if world.show.act == :tumbling { return }
  for _ in 0..200 {
    _ = world.tick()
    expect world.body.spine.beads[1..].all(bead => bead.y > -3.0 * standing_height)
  }
}
