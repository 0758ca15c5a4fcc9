// Standing and landing on the drum and the stairs. props.tests has where they go.
import random { Rng }
import ./geometry { xy }
import ./helpers {
  drag, drop_from, from_the_first, is_standing, listen, manhandle, narrow, next_crash, next_dance,
  random_tussle, stage_with, taps_on, wide,
}
import ./props { Prop }
import ./rhythm { Tap, tick_ms }
import ./spine { Room }
import ./world { World }

test "a prop that comes and goes beneath her lifts and lowers her, with her shoes still down" {
  prop = each(Prop.all)
  var world = World(wide)
  for height in [if prop == :drum { 50.0 } else { 90.0 }, 0.0] {
    world.toggle_prop(prop)
    for _ in 0..60 {
      expect world.tick().is_empty() and world.body.is_on_her_feet()
    }

    expect is_standing(world) and world.body.bead(5).y.is_near(-80.0 - height, 8.0)
  }

  expect world.show.act == :waiting
}

test "dropped flat on the stairs, she lands from the top tread down, once on each pair" {
  var world = stage_with(wide, none, 0)
  crash = drop_from(edit world, each(200.0, 260.0, 400.0))
  expect crash.map(tap => tap.step.pair).sorted() == [0, 1, 2, 3, 4, 5, 6, 7, 8, 9]
  expect crash[0].step.pair == 4 and crash[0].step.surface == :stairs
  expect crash[9].at * tick_ms >= 200
  expect world.dents.size == taps_on(crash, :floor).size >= 3
  expect world.dents.all(dent => dent.x.abs() >= 150.0)
  expect next_dance(edit world) == crash
}

// Drops her flat on the drum, from this far above its skin.
fn drum_solo(height: Int) -> List<Tap> {
  var world = stage_with(narrow, 0, none)
  drag(edit world, :bead(5), [
    :jump(xy(0.0, -450.0)),
    :pause(400),
    :jump_to(xy(0.0, -580.0)),
    :glide(xy(0.0, 450.0 - F64(height)), 300),
    :pause(300),
  ])

  _ = world.release()
  next_crash(edit world)
}

test "the drum bounces a flat drop more softly and sooner each time, and a higher one for longer" {
  var shorter = 0
  for height in [10, 40, 70, 100, 150, 200, 300, 400, 600, 900, 1200] {
    crash = drum_solo(height)
    for pair in 2..=6 {
      booms = taps_on(crash, :drum).filter(tap => tap.step.pair == pair)
      expect booms.size >= if height >= 100 { 3 } else { 1 }
      for i in 1..booms.size {
        expect booms[i].step.force < booms[i - 1].step.force
        if i > 1 {
          expect booms[i].at - booms[i - 1].at < booms[i - 1].at - booms[i - 2].at
        }
      }
    }

    expect crash[crash.size - 1].at > shorter
    shorter = crash[crash.size - 1].at
  }
}

test "the drum bounces each crash afresh, and never her dance" {
  var world = stage_with(wide, 0, none)
  for _ in 0..2 {
    crash = drop_from(edit world, 300.0)
    expect taps_on(crash, :drum).size >= 15
    expect world.dents.all(dent => dent.x.abs() >= 100.0)
    _ = listen(edit world, it => it.show.act == :dancing)
    while world.show.act == :dancing {
      _ = world.tick()
      expect world.body.is_on_her_feet()
    }
  }
}

test "a prop that's put away under her in mid-crash drops her to the floor" {
  var world = stage_with(wide, none, 0)
  drag(edit world, :bead(5), [:jump(xy(0.0, -260.0)), :pause(800)])
  _ = world.release()
  landing = listen(edit world, it => it.body.is_on_her_feet())
  world.toggle_prop(:stairs)
  fall = next_crash(edit world)
  expect fall.size == taps_on(landing, :stairs).size and taps_on(fall, :floor) == fall
}

test "a prop that scoops up her falling shoes from the side is silent" {
  var world = World(wide)
  drag(edit world, :bead(5), [:jump(xy(0.0, -300.0)), :pause(800)])
  _ = world.release()
  while world.body.gap(5) > 25.0 { _ = world.tick() }
  world.toggle_prop(:drum)
  expect next_crash(edit world).map(tap => tap.step.pair).sorted() == [0, 1, 7, 8, 9]
}

// The props may have been pushed anywhere, and one may be put away or moved in mid-crash.
fn meddle(edit world: World, edit rng: Rng) {
  prop = Prop.all[rng.below(2)]
  if rng.below(3) == 0 or not world.props().has(prop) { world.toggle_prop(prop) }
  world.move_prop(prop, rng.below(1400) - 700)
}

// Lets her land, and returns the crash. The props are meddled with once, if it lasts long enough.
fn meddled_crash(edit world: World, edit rng: Rng) -> List<Tap> {
  meddling = rng.below(800)
  before = listen(edit world, it => it.show.act != :tumbling or it.show.clock == meddling)
  if world.show.act == :tumbling { meddle(edit world, edit rng) }
  after = listen(edit world, it => it.show.act != :tumbling)
  from_the_first(before + after)
}

test "thrown hard at the props, she's standing within ten seconds, and dances what was heard" {
  set_time_limit(120s)
  half_width = each(340, 590, 1000)
  var rng = random.new(u64(half_width)), prop_taps = 0
  for _ in 0..400 {
    var world = World(Room { half_width: F64(half_width), height: F64(500 + rng.below(901)) })
    for _ in 0..1 + rng.below(4) { meddle(edit world, edit rng) }
    manhandle(edit world, random_tussle(edit rng))
    deadline = world.now + 10_000 / tick_ms
    crash = meddled_crash(edit world, edit rng)
    _ = listen(edit world, it => is_standing(it) or it.now > deadline)
    expect world.now <= deadline
    if crash.is_empty() { continue }
    meddle(edit world, edit rng)
    expect next_dance(edit world) == crash
    prop_taps += crash.size - taps_on(crash, :floor).size
  }

  expect prop_taps > 500
}
