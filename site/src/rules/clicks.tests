// A press on her that goes nowhere.
import ./geometry { xy }
import ./grip { Part }
import ./helpers {
  Tussle, drag, idle, is_standing, listen, manhandle, next_crash, stage_with, wide,
}
import ./rhythm { tick_ms }
import ./spine { Room, bead_count }
import ./world { World }

// The pointer comes down on her, slips by under 5 pixels, and stays there for a while.
data Click { part: Part, x: Int, y: Int, ticks: Int }
  where -3 <= x <= 3 and -3 <= y <= 3 and 0 <= ticks <= 500

fn expect_no_effect(edit world: World, click: Click) {
  var undisturbed = copy world.show
  start = world.body.bead(click.part.index())
  slipped = start + xy(F64(click.x), F64(click.y))
  _ = world.grab(click.part, start, start)
  world.move_hand(slipped, slipped)
  for tick in 0..click.ticks + 50 {
    if tick == click.ticks { expect world.release().is_empty() }
    _ = world.tick()
    undisturbed.tick([], true)
    expect world.show == undisturbed
  }
}

test "after any crash, a click changes nothing in the show, wherever and whenever it comes" (
  tussle: Tussle,
  click: Click,
  drum: i8?,
  stairs: i8?,
  room: Room,
) {
  set_time_limit(120s)
  var world = stage_with(room, drum.map(x => 3 * Int(x)), stairs.map(x => 3 * Int(x)))
  manhandle(edit world, tussle)
  _ = next_crash(edit world)
  for _ in 0..16 {
    for ticks in [0, click.ticks] {
      var clicked = copy world
      expect_no_effect(edit clicked, Click { ..click, ticks })
    }

    idle(edit world, 25)
  }
}

test "a click on any part of her, at every 50 ms as she gets up, changes nothing in the show" {
  set_time_limit(120s)
  var world = World(wide)
  drag(edit world, :bead(each(5, 10)), [:jump(xy(0.0, -300.0)), :pause(100)])
  _ = world.release()
  _ = listen(edit world, it => it.show.act == :rising)
  for _ in 0..=600 by 50 {
    for part in List.filled_by(bead_count, bead => Part.bead(bead)) + [Part.red_shoe] {
      for ticks in [0, 20, 400] {
        var clicked = copy world
        expect_no_effect(edit clicked, Click { part, x: 0, y: 0, ticks })
      }
    }

    idle(edit world, 50 / tick_ms)
  }
}

test "a click that takes her from another hand in midair teaches nothing, and she finds her feet" (
  click: Click,
  by_the_tail: Bool,
  ticks_lifted: u8,
) {
  var world = World(wide)
  drag(edit world, :bead(if by_the_tail { 10 } else { 5 }), [
    :jump(xy(0.0, -350.0)),
    :pause(ticks_lifted),
  ])
  expect_no_effect(edit world, click)
  idle(edit world, 600)
  expect is_standing(world)
}

test "a press that has gone 5 pixels and come back, or that caught her in a crash, can throw her" {
  (is_a_catch, slip, is_thrown) = each((false, 4.9, false), (false, 5.0, true), (true, 0.0, true))
  var world = World(wide)
  drag(edit world, :bead(5), [:jump(xy(0.0, -350.0)), :pause(200)])
  if is_a_catch { _ = world.release() }
  hand = world.body.bead(5)
  _ = world.grab(:bead(5), hand, xy(0.0, 0.0))
  for x in [slip, 0.0] { world.move_hand(hand, xy(x, 0.0)) }
  _ = world.release()
  expect (world.show.act == :tumbling) == is_thrown
}
