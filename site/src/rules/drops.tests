// Lifting her by the waist, and dropping her flat.
import ./geometry { xy }
import ./grip { Bead }
import ./helpers { Move, drag, drop_from, narrow, next_crash, wide }
import ./rhythm { tick_ms }
import ./spine { Room }
import ./world { World }

test "lifting her by the waist and dropping her teaches a stomp, even after the briefest pause" {
  var world = World(wide)
  lift = Move.glide(xy(40.0, each(-220.0, -400.0)), each(50, 150))
  drag(edit world, :bead(each(4, 5, 6, 7)), [lift, :pause(each(30, 200))])
  _ = world.release()
  expect next_crash(edit world).size == 10
  expect world.show.routine.lessons[0].style() == :stomp
}

test "a flat drop from the very top of the stage teaches a stomp" {
  var world = World(wide)
  _ = drop_from(edit world, wide.height)
  expect world.show.routine.lessons[0].style() == :stomp
}

// The hand may go far past the top of the stage. Times are in ticks.
data Lift { waist: Int, height: Int, time: Int, pause: Int }
  where 4 <= waist <= 7 and 220 <= height <= 1600 and 50 <= time <= 200 and 60 <= pause <= 200

test "a flat drop from any height teaches a stomp" (lift: Lift, is_wide: Bool) {
  var world = World(if is_wide { wide } else { narrow })
  up = xy(0.0, -F64(lift.height))
  drag(edit world, :bead(lift.waist), [:glide(up, lift.time), :pause(lift.pause)])
  _ = world.release()
  crash = next_crash(edit world)
  expect crash.size == 10 and crash[9].at * tick_ms <= 60
}

test "a higher drop lands harder" {
  var low = World(wide), high = World(wide)
  (soft, hard) = (drop_from(edit low, 220.0), drop_from(edit high, 420.0))
  for i in 0..10 { expect soft[i].step.force < hard[i].step.force }
}

// Lifts her flat, lowers her until her shoes are this far above the floor, pauses and lets go.
fn title_of_drop(waist: Bead, height: Int, room: Room) -> Str {
  var world = World(room)
  drag(edit world, :bead(waist), [
    :glide(xy(0.0, -370.0), 300),
    :glide(xy(0.0, 370.0 - F64(height)), 300),
    :pause(60),
  ])

  _ = world.release()
  _ = next_crash(edit world)
  world.show.routine.lessons[0].style().title
}

data Drops { waist: Int, low: Int, high: Int }
  where 4 <= waist <= 7 and 1 <= low <= 40 and 220 <= high <= 1400

test "a flat drop of 40 or less is little, and one of 220 or more is huge" (
  drops: Drops,
  room: Room,
) {
  expect title_of_drop(drops.waist, drops.low, room) == "Little Stamp"
  expect title_of_drop(drops.waist, drops.high, room) == "Huge Stomp"
}

test "the line between them is a drop of about 75" {
  expect title_of_drop(5, 70, wide) == "Little Stamp"
  expect title_of_drop(5, 80, wide) == "Huge Stomp"
}
