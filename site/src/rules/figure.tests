import ./helpers { drag, idle, listen, wide }
import ./props { Prop }

test "she can be grabbed by any bead or shoe, and not by the air" {
  figure = Figure(World(wide))
  expect figure.part_at(xy(230.0, -122.0), 10.0) == Part.bead(0)
  for bead in 1..=10 {
    x = 230.0 - 46.0 * F64(bead)
    expect figure.part_at(xy(x, -80.0), 10.0) == Part.bead(bead)
    shoe: Part = if bead == 9 { :red_shoe } else { :bead(bead) }
    expect figure.part_at(xy(x - 7.0, 0.0), 10.0) == shoe
  }

  expect figure.part_at(xy(0.0, -200.0), 10.0) is none
}

test "each tap that's heard is seen, in the crash and in the dance" {
  var world = World(wide), taps = 0
  drag(edit world, :bead(10), [:jump_to(each(xy(-230.0, -400.0), xy(-600.0, -100.0))), :pause(100)])
  _ = world.release()
  while world.show.act != :bowing {
    before = Figure(world)
    for cue in world.tick() {
      :step(step) = cue else continue
      taps += 1
      expect before.segments[step.pair].far.sole.y < -track
      segment = Figure(world).segments[step.pair]
      expect segment.far.sole.y == -track
      if step.pair != red_pair {
        expect before.segments[step.pair].near.sole.y < track <= segment.near.sole.y
      }
    }
  }

  expect taps >= 20
}

test "a tap squashes its own bead first" {
  var world = World(wide)
  drag(edit world, :bead(10), [:jump_to(xy(0.0, -570.0)), :pause(800)])
  _ = world.release()
  _ = listen(edit world, it => it.show.landing.ticks_heard >= 6)
  segments = Figure(world).segments
  expect segments[world.show.landing.taps[0].step.pair].squash > 0.4
  expect segments[9].squash == 0.0
}

test "the red shoe kicks out of line, and comes down at its beat" {
  var world = World(wide), soles = List<F64>()
  while world.latest_extra_beat is none {
    _ = world.tick()
    soles.push(Figure(world).segments[red_pair].near.sole.y)
  }

  expect soles.any(y => y < 0.0) and soles.last() == soles.max()
}

// The drum's top is lower while its skin gives, as it does when the red shoe fidgets.
fn top_at(world: World, x: F64) -> F64 {
  ground = world.props().ground_at(x)
  if ground.surface == :drum { ground.height - drum_sag(world) } else { ground.height }
}

test "a prop that's slid under her never has a shoe inside it, or one hovering over it for long" {
  prop = each(Prop.all)
  var world = World(wide)
  world.toggle_prop(prop)
  for x in -400..400 by 7 {
    world.move_prop(prop, x)
    for tick in 0..20 {
      _ = world.tick()
      for pair, segment in Figure(world).segments {
        sole = segment.far.sole + xy(0.0, track)
        expect [-1.0, 1.0].any(aside => top_at(world, sole.x + aside) <= 0.001 - sole.y)
        hip = world.body.bead(pair + 1).x
        if tick == 19 {
          expect [-1.0, 1.0].any(aside => top_at(world, hip + aside).is_near(-sole.y, 8.0))
        }
      }
    }
  }
}

test "the drum's skin gives under a landing, takes her shoes down with it, and springs back" {
  var world = World(wide)
  world.toggle_prop(:drum)
  drag(edit world, :bead(5), [:jump_to(xy(0.0, -430.0)), :pause(400)])
  _ = world.release()
  while world.show.landing.ticks_heard < 5 {
    expect drum_sag(world) == 0.0 or world.show.landing.ticks_heard > 0
    _ = world.tick()
  }

  expect drum_sag(world) > 12.0
  expect Figure(world).segments[4].near.sole.y > track - 50.0 + 12.0
  idle(edit world, 50)
  expect drum_sag(world) == 0.0 and world.dents.is_empty()
}

test "a press on her grabs her, and one on a prop beneath her grabs that, even with a finger's slack" {
  var world = World(wide)
  world.toggle_prop(:drum)
  world.toggle_prop(:stairs)
  idle(edit world, 100)
  for pair, segment in Figure(world).segments {
    expect target_at(world, segment.center, 40.0) == Target.her(:bead(pair + 1))
    expect target_at(world, segment.near.sole - xy(0.0, 8.0), 40.0) is some(:her(_))
  }

  for x in -140..-40 by 5 {
    expect target_at(world, xy(F64(x), -25.0), 40.0) == Target.prop(:drum)
  }

  expect target_at(world, xy(125.0, -30.0), 40.0) == Target.prop(:stairs)
  expect target_at(world, xy(300.0, 0.0), 40.0) == Target.prop(:stairs)
  expect target_at(world, xy(320.0, 0.0), 40.0) is none
  expect target_at(world, xy(125.0, 60.0), 40.0) is none
}
