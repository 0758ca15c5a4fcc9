// A crash and its dance, whatever the throw. Each kind of handling has a file of its own.
import random
import ./helpers {
  Tussle, drag, drop_from, from_the_first, idle, is_standing, listen, manhandle, narrow, next_crash,
  next_dance, random_tussle, wide,
}

test "however she's thrown, she finds her feet and dances the crash" (
  earlier: Tussle,
  last: Tussle,
  is_wide: Bool,
) {
  set_time_limit(120s)
  var world = World(if is_wide { wide } else { narrow })
  manhandle(edit world, earlier)
  idle(edit world, earlier.ticks_after)
  manhandle(edit world, last)
  crash = next_crash(edit world)
  if crash.is_empty() {
    idle(edit world, 400)
    expect is_standing(world)
    return
  }

  expect world.body.is_on_her_feet()
  expect listen(edit world, it => it.show.act == :dancing).is_empty()
  expect is_standing(world)
  expect next_dance(edit world) == crash
}

// The numbers were recorded before there were any props.
test "on a bare stage, two hundred throws teach just what they always have" {
  set_time_limit(120s)
  (room, expected) = each((wide, (988, 202415)), (narrow, (966, 188277)))
  var rng = random.new(14), world = World(room), taps = 0, checksum = 0
  for _ in 0..100 {
    tussle = random_tussle(edit rng)
    manhandle(edit world, tussle)
    for tap in next_crash(edit world) {
      taps += 1
      checksum = (checksum * 31 + tap.at * 1000 + tap.step.force * 10 + tap.step.pair) % 1_000_003
    }

    idle(edit world, 3 * Int(tussle.ticks_after))
  }

  expect (taps, checksum) == expected
}

test "a crash is over a quarter of a second after her last shoe comes down" {
  var world = World(wide)
  crash = drop_from(edit world, 420.0)
  expect world.show.landing.ticks_heard - crash[9].at == 50
}

test "catching her halfway through a landing teaches that half, and no more" {
  var world = World(wide)
  drag(edit world, :bead(10), [:glide(xy(0.0, -300.0), 100)])
  _ = world.release()
  half = listen(edit world, it => it.show.landing.taps.size >= 5)
  _ = world.grab(:bead(5), world.body.bead(5))
  expect half.size == 5 and next_dance(edit world) == from_the_first(half)
  expect world.show.routine.lessons.size == 1
}

test "she dances her way back to center stage" {
  var world = World(wide)
  drag(edit world, :bead(5), [:jump(xy(330.0, -450.0)), :pause(400)])
  _ = world.release()
  idle(edit world, 6000)
  expect world.body.bead(5).x.abs() < 100.0
}

test "each tap dents the floor under its own pair" {
  var world = World(wide)
  drag(edit world, :bead(5), [:jump(xy(100.0, -450.0)), :pause(400)])
  _ = world.release()
  crash = next_crash(edit world)
  expect world.dents.size == 10
  for i, tap in crash {
    expect world.dents[i].x.is_near(284.0 - 46.0 * F64(tap.step.pair), 5.0)
  }
}

test "her dance dents the floor too, and so does the red shoe" {
  var world = World(wide)
  _ = drop_from(edit world, 420.0)
  _ = next_dance(edit world)
  expect world.dents.size == 10 + 10 + 1
}

test "each time round, the red shoe adds just one beat, and not where it did last time" {
  var world = World(wide), beats = List<Int>()
  _ = drop_from(edit world, 420.0)
  for round in 1..=4 {
    while world.show.act != :dancing { expect not world.tick().has(:extra_beat) }
    while world.show.act == :dancing {
      if world.tick().has(:extra_beat) { beats.push(world.show.beat()) }
    }

    expect beats.size == round
  }

  for i in 1..4 { expect beats[i] != beats[i - 1] }
}
