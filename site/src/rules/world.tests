import random { Rng }
import ./body { spacing, standing_height }
import ./figure { Figure }
import ./geometry { xy }
import ./grip { Bead }
import ./helpers {
  Move, Tussle, Yank, dancing, drag, drop_from, from_the_first, idle, is_standing, listen,
  manhandle, narrow, next_crash, next_dance, random_tussle, stage_with, taps_on, wide, widest,
}
import ./spine { bead_count }

test "however she's thrown, she finds her feet and dances the crash" (
  earlier: Tussle,
  last: Tussle,
  is_wide: Bool,
) {
  set_time_limit(120s)
  var world = World(if is_wide { wide } else { narrow })
  manhandle(edit world, earlier)
  idle(edit world, earlier.ticks_after)
  manhandle(edit world, last)
  crash = next_crash(edit world)
  if crash.is_empty() {
    idle(edit world, 400)
    expect is_standing(world)
    return
  }

  expect world.body.is_on_her_feet()
  expect listen(edit world, it => it.show.act == :dancing).is_empty()
  expect is_standing(world)
  expect next_dance(edit world) == crash
}

test "a pull stretches her thin, and letting go fires her the other way" {
  var world = World(wide)
  drag(edit world, :bead(10), [:jump(xy(-350.0, -60.0)), :pause(100)])
  expect (world.body.bead(10) - world.body.bead(9)).length() > 1.7 * spacing
  expect world.body.bead(0).x.is_near(230.0, 40.0)
  expect world.release() == [:twang]
  idle(edit world, 50)
  expect world.body.bead(5).x > 100.0 and not world.body.is_down.has(true)
}

test "a little tug teaches nothing" {
  var world = World(wide)
  drag(edit world, :bead(3), [:jump(xy(40.0, -60.0)), :pause(100)])
  expect world.release().is_empty()
  expect listen(edit world, it => it.now > 600).is_empty()
  expect world.show.act == :waiting
}

test "a crash goes on being heard if she's caught for only an instant" {
  var world = World(narrow)
  manhandle(edit world, Tussle {
    part: :red_shoe,
    yanks: [Yank { x: 0, y: 0, ticks: 13 }],
    ticks_after: 0,
  })

  manhandle(edit world, Tussle {
    part: :red_shoe,
    yanks: [Yank { x: 0, y: 0, ticks: 1 }],
    ticks_after: 0,
  })

  expect next_crash(edit world).size >= 10
}

test "catching her halfway through a landing teaches that half, and no more" {
  var world = World(wide)
  drag(edit world, :bead(10), [:glide(xy(0.0, -300.0), 100)])
  _ = world.release()
  half = listen(edit world, it => it.show.landing.taps.size >= 5)
  _ = world.grab(:bead(5), world.body.bead(5))
  expect half.size == 5 and next_dance(edit world) == from_the_first(half)
  expect world.show.routine.lessons.size == 1
}

test "she keeps the beat while she's towed along or held in the air" {
  by = each(xy(-160.0, 0.0), xy(-250.0, -450.0))
  var world = World(wide)
  drag(edit world, :bead(10), [:jump(xy(0.0, -300.0)), :pause(100)])
  _ = world.release()
  crash = next_crash(edit world)
  start = world.body.bead(0).x
  drag(edit world, :bead(5), [:jump(by)])
  expect next_dance(edit world) == crash
  expect world.body.bead(0).x.is_near(start + by.x, 30.0)
}

test "in the middle of a dance, a slow tug tows her and a yank stretches her" {
  (ticks, is_thrown) = each((300, false), (40, true))
  var world = World(wide)
  drag(edit world, :bead(5), [:jump(xy(0.0, -450.0)), :pause(400)])
  _ = world.release()
  _ = listen(edit world, it => it.show.act == :dancing)
  drag(edit world, :bead(10), [:glide(xy(-300.0, 0.0), ticks), :pause(400)])
  expect (world.body.bead(0).x > 100.0) == is_thrown
  _ = world.release()
  expect (world.show.act == :tumbling) == is_thrown
}

test "she dances her way back to center stage" {
  var world = World(wide)
  drag(edit world, :bead(5), [:jump(xy(330.0, -450.0)), :pause(400)])
  _ = world.release()
  idle(edit world, 6000)
  expect world.body.bead(5).x.abs() < 100.0
}

test "each tap dents the floor under its own pair" {
  var world = World(wide)
  drag(edit world, :bead(5), [:jump(xy(100.0, -450.0)), :pause(400)])
  _ = world.release()
  crash = next_crash(edit world)
  expect world.dents.size == 10
  for i, tap in crash {
    expect world.dents[i].x.is_near(284.0 - 46.0 * F64(tap.step.pair), 5.0)
  }
}

test "a higher drop lands harder" {
  var low = World(wide), high = World(wide)
  (soft, hard) = (drop_from(edit low, 220.0), drop_from(edit high, 420.0))
  for i in 0..10 { expect soft[i].step.force < hard[i].step.force }
}

test "a crash is over a quarter of a second after her last shoe comes down" {
  var world = World(wide)
  crash = drop_from(edit world, 420.0)
  expect world.show.landing.ticks_heard - crash[9].at == 50
}

test "her dance dents the floor too, and so does the red shoe" {
  var world = World(wide)
  _ = drop_from(edit world, 420.0)
  _ = next_dance(edit world)
  expect world.dents.size == 10 + 10 + 1
}

test "each time round, the red shoe adds just one beat, and not where it did last time" {
  var world = World(wide), beats = List<Int>()
  _ = drop_from(edit world, 420.0)
  for round in 1..=4 {
    while world.show.act != :dancing { expect not world.tick().has(:extra_beat) }
    while world.show.act == :dancing {
      if world.tick().has(:extra_beat) { beats.push(world.show.beat()) }
    }

    expect beats.size == round
  }

  for i in 1..4 { expect beats[i] != beats[i - 1] }
}

test "a whip of the tail teaches a long roll, whether it's low or high, quick or slow" {
  var world = World(wide)
  drag(edit world, :bead(10), [:glide(xy(0.0, each(-180.0, -300.0, -450.0)), each(30, 100))])
  _ = world.release()
  _ = next_crash(edit world)
  lesson = world.show.routine.lessons[0]
  expect lesson.style() == :roll and lesson.rhythm.length() > 100
}

test "lifting her by the waist and dropping her teaches a stomp, even after the briefest pause" {
  var world = World(wide)
  lift = Move.glide(xy(40.0, each(-220.0, -400.0)), each(50, 150))
  drag(edit world, :bead(each(4, 5, 6, 7)), [lift, :pause(each(30, 200))])
  _ = world.release()
  expect next_crash(edit world).size == 10
  expect world.show.routine.lessons[0].style() == :stomp
}

test "towed into the curtain, she stops there with her shoes under her" {
  var world = dancing(World(wide))
  drag(edit world, :bead(10), [:glide(xy(680.0, 0.0), 680)])
  for segment in Figure(world).segments {
    expect segment.near.sole.x < wide.half_width
    expect segment.near.sole.x.is_near(segment.center.x, 100.0)
  }
}

test "wherever she's towed, her shoes stay on the stage" (bead: Bead, by: i8, is_wide: Bool) {
  set_time_limit(120s)
  var world = dancing(World(if is_wide { wide } else { narrow }))
  drag(edit world, :bead(bead), [:glide(xy(F64(by) * 6.0, 0.0), Int(by).abs() * 6)])
  shoes = Figure(world).segments.map(segment => segment.far.sole.x)
  expect shoes.all(x => x.abs() <= world.room.half_width)
}

test "pulled until she goes thin, by any bead and in any direction, she twangs" (
  bead: Bead,
  x: i8,
  y: i8,
  is_wide: Bool,
) {
  var world = World(if is_wide { wide } else { narrow })
  drag(edit world, :bead(bead), [:glide(xy(F64(x), F64(y)) * 1.5, 60), :pause(60)])
  gaps = List.filled_by(10, i => (world.body.bead(i) - world.body.bead(i + 1)).length())
  _ = world.release()
  if gaps.all(gap => gap <= 1.7 * spacing) { return }

  // A pair that was pressed into the floor may never leave it.
  expect next_crash(edit world).size >= if y > 0 { 1 } else { 10 }
}

test "a flat drop from the very top of the stage teaches a stomp" {
  var world = World(wide)
  _ = drop_from(edit world, wide.height)
  expect world.show.routine.lessons[0].style() == :stomp
}

// The hand may go far past the top of the stage. Times are in ticks.
data Lift { waist: Int, height: Int, time: Int, pause: Int }
  where 4 <= waist <= 7 and 220 <= height <= 1600 and 50 <= time <= 200 and 60 <= pause <= 200

test "a flat drop from any height teaches a stomp" (lift: Lift, is_wide: Bool) {
  var world = World(if is_wide { wide } else { narrow })
  up = xy(0.0, -F64(lift.height))
  drag(edit world, :bead(lift.waist), [:glide(up, lift.time), :pause(lift.pause)])
  _ = world.release()
  crash = next_crash(edit world)
  expect crash.size == 10 and crash[9].at * tick_ms <= 60
}

test "if her tail is caught high in the air and then dropped, its landing is heard" {
  var world = World(wide)
  drag(edit world, :bead(10), [:glide(xy(0.0, -300.0), 100)])
  _ = world.release()
  _ = listen(edit world, it => it.show.landing.taps.size >= 4)
  drag(edit world, :bead(10), [:pause(1)])
  expect world.body.bead(10).y < -230.0
  _ = world.release()
  expect next_crash(edit world).any(tap => tap.step.pair == 9)
}

test "a hard whip straight up teaches a roll" {
  var world = World(wide)
  drag(edit world, :bead(10), [:glide(xy(0.0, -400.0), 20)])
  _ = world.release()
  _ = next_crash(edit world)
  expect world.show.routine.lessons[0].style() == :roll
}

// The hand goes `slant` percent as far across as it goes up, in `time` ticks.
data Whip { height: Int, slant: Int, time: Int }
  where 180 <= height <= 1000 and -100 <= slant <= 100 and 15 <= time <= 120

test "any whip of the tail teaches a long roll" (whip: Whip, by_the_tip: Bool, is_wide: Bool) {
  var world = World(if is_wide { wide } else { narrow })
  by = xy(F64(whip.slant) / 100.0, -1.0) * F64(whip.height)
  drag(edit world, :bead(if by_the_tip { 10 } else { 9 }), [:glide(by, whip.time)])
  _ = world.release()
  _ = next_crash(edit world)
  lesson = world.show.routine.lessons[0]
  expect lesson.style() == :roll and lesson.rhythm.length() * tick_ms >= 500
}

test "a flick that has only got her tail moving is a throw, if it will carry her off" {
  var world = World(wide)
  flick = [Yank { x: 8, y: 0, ticks: 9 }, Yank { x: 7, y: 4, ticks: 11 }]
  manhandle(edit world, Tussle { part: :red_shoe, yanks: flick, ticks_after: 0 })
  fumble = [Yank { x: 2, y: 12, ticks: 3 }]
  manhandle(edit world, Tussle { part: :bead(7), yanks: fumble, ticks_after: 0 })
  expect next_crash(edit world).size >= 10
}

// The hand takes hold of her, jumps, and lets go after a few ticks.
data Snatch { part: Part, x: i8, y: i8, ticks: Int } where 0 <= ticks <= 20

test "if letting go isn't a throw, she stays near the floor" (first: Snatch, second: Snatch) {
  var world = World(wide)
  for snatch in [first, second] {
    drag(edit world, snatch.part, [
      :jump(xy(F64(snatch.x), F64(snatch.y)) * 4.0),
      :pause(snatch.ticks),
    ])
    _ = world.release()
  }

  if world.show.act == :tumbling { return }
  for _ in 0..200 {
    _ = world.tick()
    expect world.body.spine.beads[1..].all(bead => bead.y > -3.0 * standing_height)
  }
}

// Letting go now teaches just one lesson. It's a long roll of all ten pairs, danced as it landed.
fn expect_a_roll(edit world: World) {
  taught = world.show.routine.taught
  _ = world.release()
  crash = next_crash(edit world)
  expect Set.of(crash.map(tap => tap.step.pair)).size == 10
  expect world.show.routine.taught == taught + 1
  lesson = world.show.routine.lessons[world.show.lesson_index]
  expect lesson.style() == :roll and lesson.rhythm.length() * tick_ms >= 500
  expect next_dance(edit world) == crash
}

test "a tail that's cracked like a rope teaches a roll, whether she's waiting or dancing" {
  (up, down, ticks) = each((220.0, 220.0, 30), (320.0, 250.0, 40), (420.0, 400.0, 60))
  var world = if each(false, true) { dancing(World(wide)) } else { World(wide) }
  drag(edit world, :bead(10), [:glide(xy(0.0, -up), ticks), :glide(xy(0.0, down), ticks)])
  expect_a_roll(edit world)
}

test "a tail that's lifted slowly and set down gently teaches nothing" {
  var world = if each(false, true) { dancing(World(wide)) } else { World(wide) }
  routine = copy world.show.routine
  drag(edit world, :bead(each(9, 10)), [
    :glide(xy(0.0, -220.0), 400),
    :glide(xy(0.0, 220.0), 400),
    :pause(each(0, 200)),
  ])

  _ = world.release()
  idle(edit world, 2000)
  expect world.show.routine == routine
}

test "a tail that's cracked to the floor while her head is still high teaches a roll" {
  var world = World(Room { half_width: 340.0, height: 1000.0 })
  drag(edit world, :bead(9), [
    :glide(xy(0.0, -200.0), 400),
    :glide(xy(0.0, -900.0), 45),
    :glide(xy(0.0, 1200.0), 80),
  ])

  expect_a_roll(edit world)
}

test "a crack from the top of any stage to its floor teaches a roll, even if she was dangling" {
  set_time_limit(120s)
  for height in 600..=1400 by 100 {
    for fall in 50..=80 by 5 {
      var world = World(Room { half_width: 340.0, height: F64(height) })
      drag(edit world, :bead(9), [
        :glide(xy(0.0, -200.0), 400),
        :glide(xy(0.0, 280.0 - F64(height)), 45),
        :glide(xy(0.0, F64(height)), fall),
      ])

      expect_a_roll(edit world)
    }
  }
}

// The hand holds still for `pause` ticks, and rises in `rise`, going `slant` percent as far across.
// In the `fall` ticks after the top, it comes `back` percent of the way down and drifts across.
data Crack { pause: u8, height: Int, slant: Int, rise: Int, fall: Int, back: Int, drift: i8 }
  where 180 <= height <= 1000
    and -100 <= slant <= 100
    and 1 <= rise <= 300 / tick_ms
    and 0 <= fall <= 400 / tick_ms
    and 0 <= back <= 150

test "any quick rise of the tail teaches a roll, however far the hand comes back" (
  crack: Crack,
  by_the_tip: Bool,
  room: Room,
  ticks_danced: u8?,
) {
  set_time_limit(120s)
  var world = if ticks_danced is none { World(room) } else { dancing(World(room)) }
  idle(edit world, 2 * Int(ticks_danced else 0))
  bead: Bead = if by_the_tip { 10 } else { 9 }
  up = xy(F64(crack.slant) / 100.0, -1.0) * F64(crack.height)
  down = xy(F64(crack.drift) * 3.0, F64(crack.height * crack.back) / 100.0)
  drag(edit world, :bead(bead), [
    :pause(crack.pause),
    :glide(up, crack.rise),
    :glide(down, crack.fall),
  ])
  expect_a_roll(edit world)
}

// Lifts her flat, lowers her until her shoes are this far above the floor, pauses and lets go.
fn title_of_drop(waist: Bead, height: Int, room: Room) -> Str {
  var world = World(room)
  drag(edit world, :bead(waist), [
    :glide(xy(0.0, -370.0), 300),
    :glide(xy(0.0, 370.0 - F64(height)), 300),
    :pause(60),
  ])

  _ = world.release()
  _ = next_crash(edit world)
  world.show.routine.lessons[0].style().title
}

data Drops { waist: Int, low: Int, high: Int }
  where 4 <= waist <= 7 and 1 <= low <= 40 and 220 <= high <= 1400

test "a flat drop of 40 or less is little, and one of 220 or more is huge" (
  drops: Drops,
  room: Room,
) {
  expect title_of_drop(drops.waist, drops.low, room) == "Little Stamp"
  expect title_of_drop(drops.waist, drops.high, room) == "Huge Stomp"
}

test "the line between them is a drop of about 75" {
  expect title_of_drop(5, 70, wide) == "Little Stamp"
  expect title_of_drop(5, 80, wide) == "Huge Stomp"
}

// The numbers were recorded before there were any props.
test "on a bare stage, two hundred throws teach just what they always have" {
  set_time_limit(120s)
  (room, expected) = each((wide, (988, 202415)), (narrow, (966, 188277)))
  var rng = random.new(14), world = World(room), taps = 0, checksum = 0
  for _ in 0..100 {
    tussle = random_tussle(edit rng)
    manhandle(edit world, tussle)
    for tap in next_crash(edit world) {
      taps += 1
      checksum = (checksum * 31 + tap.at * 1000 + tap.step.force * 10 + tap.step.pair) % 1_000_003
    }

    idle(edit world, 3 * Int(tussle.ticks_after))
  }

  expect (taps, checksum) == expected
}

test "dropped flat on the stairs, she lands from the top tread down, once on each pair" {
  var world = stage_with(wide, none, 0)
  crash = drop_from(edit world, each(200.0, 260.0, 400.0))
  expect crash.map(tap => tap.step.pair).sorted() == [0, 1, 2, 3, 4, 5, 6, 7, 8, 9]
  expect crash[0].step.pair == 4 and crash[0].step.surface == :stairs
  expect crash[9].at * tick_ms >= 200
  expect world.dents.size == taps_on(crash, :floor).size >= 3
  expect world.dents.all(dent => dent.x.abs() >= 150.0)
  expect next_dance(edit world) == crash
}

// Drops her flat on the drum, from this far above its skin.
fn drum_solo(height: Int) -> List<Tap> {
  var world = stage_with(narrow, 0, none)
  drag(edit world, :bead(5), [
    :jump(xy(0.0, -450.0)),
    :pause(400),
    :jump_to(xy(0.0, -580.0)),
    :glide(xy(0.0, 450.0 - F64(height)), 300),
    :pause(300),
  ])

  _ = world.release()
  next_crash(edit world)
}

test "the drum bounces a flat drop more softly and sooner each time, and a higher one for longer" {
  var shorter = 0
  for height in [10, 40, 70, 100, 150, 200, 300, 400, 600, 900, 1200] {
    crash = drum_solo(height)
    for pair in 2..=6 {
      booms = taps_on(crash, :drum).filter(tap => tap.step.pair == pair)
      expect booms.size >= if height >= 100 { 3 } else { 1 }
      for i in 1..booms.size {
        expect booms[i].step.force < booms[i - 1].step.force
        if i > 1 {
          expect booms[i].at - booms[i - 1].at < booms[i - 1].at - booms[i - 2].at
        }
      }
    }

    expect crash[crash.size - 1].at > shorter
    shorter = crash[crash.size - 1].at
  }
}

test "the drum bounces each crash afresh, and never her dance" {
  var world = stage_with(wide, 0, none)
  for _ in 0..2 {
    crash = drop_from(edit world, 300.0)
    expect taps_on(crash, :drum).size >= 15
    expect world.dents.all(dent => dent.x.abs() >= 100.0)
    _ = listen(edit world, it => it.show.act == :dancing)
    while world.show.act == :dancing {
      _ = world.tick()
      expect world.body.is_on_her_feet()
    }
  }
}

test "a prop that comes and goes beneath her lifts and lowers her, with her shoes still down" {
  prop = each(Prop.all)
  var world = World(wide)
  for height in [if prop == :drum { 50.0 } else { 90.0 }, 0.0] {
    world.toggle_prop(prop)
    for _ in 0..60 {
      expect world.tick().is_empty() and world.body.is_on_her_feet()
    }

    expect is_standing(world) and world.body.bead(5).y.is_near(-80.0 - height, 8.0)
  }

  expect world.show.act == :waiting
}

test "a prop that's put away under her in mid-crash drops her to the floor" {
  var world = stage_with(wide, none, 0)
  drag(edit world, :bead(5), [:jump(xy(0.0, -260.0)), :pause(800)])
  _ = world.release()
  landing = listen(edit world, it => it.body.is_on_her_feet())
  world.toggle_prop(:stairs)
  fall = next_crash(edit world)
  expect fall.size == taps_on(landing, :stairs).size and taps_on(fall, :floor) == fall
}

test "a prop that scoops up her falling shoes from the side is silent" {
  var world = World(wide)
  drag(edit world, :bead(5), [:jump(xy(0.0, -300.0)), :pause(800)])
  _ = world.release()
  while world.body.gap(5) > 25.0 { _ = world.tick() }
  world.toggle_prop(:drum)
  expect next_crash(edit world).map(tap => tap.step.pair).sorted() == [0, 1, 7, 8, 9]
}

// The props may have been pushed anywhere, and one may be put away or moved in mid-crash.
fn meddle(edit world: World, edit rng: Rng) {
  prop = Prop.all[rng.below(2)]
  if rng.below(3) == 0 or not world.props().has(prop) { world.toggle_prop(prop) }
  world.move_prop(prop, rng.below(1400) - 700)
}

// Lets her land, and returns the crash. The props are meddled with once, if it lasts long enough.
fn meddled_crash(edit world: World, edit rng: Rng) -> List<Tap> {
  meddling = rng.below(800)
  before = listen(edit world, it => it.show.act != :tumbling or it.show.clock == meddling)
  if world.show.act == :tumbling { meddle(edit world, edit rng) }
  after = listen(edit world, it => it.show.act != :tumbling)
  from_the_first(before + after)
}

test "thrown hard at the props, she's standing within ten seconds, and dances what was heard" {
  set_time_limit(120s)
  half_width = each(340, 590, 1000)
  var rng = random.new(u64(half_width)), prop_taps = 0
  for _ in 0..400 {
    var world = World(Room { half_width: F64(half_width), height: F64(500 + rng.below(901)) })
    for _ in 0..1 + rng.below(4) { meddle(edit world, edit rng) }
    manhandle(edit world, random_tussle(edit rng))
    deadline = world.now + 10_000 / tick_ms
    crash = meddled_crash(edit world, edit rng)
    _ = listen(edit world, it => is_standing(it) or it.now > deadline)
    expect world.now <= deadline
    if crash.is_empty() { continue }
    meddle(edit world, edit rng)
    expect next_dance(edit world) == crash
    prop_taps += crash.size - taps_on(crash, :floor).size
  }

  expect prop_taps > 500
}

// Tows her by a bead, and lets go. The hand stays level, or else goes up and down with the props.
// Returns the highest that the bead has been.
fn tow(edit world: World, bead: Bead, by: Int, is_level: Bool) -> F64 {
  start = world.body.bead(bead)
  _ = world.grab(:bead(bead), start)
  var undisturbed = copy world.show, highest = 0.0
  for tick in 0..2 * by.abs() {
    x = start.x + F64(tick * by.sign()) / 2.0
    climb = world.props().ground_at(x).height - world.props().ground_at(start.x).height
    world.move_hand(xy(x, if is_level { start.y } else { start.y - climb }))
    undisturbed.tick([], true)
    expect world.tick().filter_map(cue => if cue is :step(step) { some(step) } else { none })
      == undisturbed.steps()
    highest = max(highest, -world.body.bead(bead).y)
  }

  expect world.body.bead(bead).x.is_near(start.x + F64(by), 30.0)
  _ = world.release()
  expect world.show == undisturbed
  highest
}

test "towed off the props and back across them, she climbs, keeps dancing and learns nothing" {
  set_time_limit(120s)
  (drum, stairs, top) =
    each((none, some(0), 90.0), (some(0), none, 50.0), (some(-100), some(150), 90.0))
  (bead, is_level) = (each(0, 1, 5, 7, 10), each(true, false))
  var world = dancing(stage_with(widest, drum, stairs))
  _ = tow(edit world, bead, -480, is_level)
  expect tow(edit world, bead, 1100, is_level) >= top + 70.0
}

test "a tow across the props teaches nothing, wherever it's let go" (
  bead: Bead,
  by: i8,
  is_level: Bool,
) {
  set_time_limit(120s)
  var world = dancing(stage_with(widest, -100, 150))
  _ = tow(edit world, bead, 4 * Int(by), is_level)
}

test "a prop that comes or goes while she's held doesn't make a throw of letting go" (
  part: Part,
  prop: Prop,
  was_out: Bool,
  is_dancing: Bool,
  ticks: u8,
) {
  var world = if is_dancing { dancing(World(wide)) } else { World(wide) }
  if was_out { world.toggle_prop(prop) }
  idle(edit world, 100)
  drag(edit world, part, [:pause(20)])
  world.toggle_prop(prop)
  idle(edit world, ticks)
  _ = world.release()
  expect world.show.act != :tumbling
}

test "a little tug on top of the stairs teaches nothing" {
  var world = stage_with(wide, none, 0)
  drag(edit world, :bead(each(3, 5)), [:jump(xy(40.0, -60.0)), :pause(100)])
  _ = world.release()
  expect world.show.act == :waiting
}

// The pointer comes down on her, slips by under 5 pixels, and stays there for a while.
data Click { part: Part, x: Int, y: Int, ticks: Int }
  where -3 <= x <= 3 and -3 <= y <= 3 and 0 <= ticks <= 500

fn expect_no_effect(edit world: World, click: Click) {
  var undisturbed = copy world.show
  start = world.body.bead(click.part.index())
  slipped = start + xy(F64(click.x), F64(click.y))
  _ = world.grab(click.part, start, start)
  world.move_hand(slipped, slipped)
  for tick in 0..click.ticks + 50 {
    if tick == click.ticks { expect world.release().is_empty() }
    _ = world.tick()
    undisturbed.tick([], true)
    expect world.show == undisturbed
  }
}

test "after any crash, a click changes nothing in the show, wherever and whenever it comes" (
  tussle: Tussle,
  click: Click,
  drum: i8?,
  stairs: i8?,
  room: Room,
) {
  set_time_limit(120s)
  var world = stage_with(room, drum.map(x => 3 * Int(x)), stairs.map(x => 3 * Int(x)))
  manhandle(edit world, tussle)
  _ = next_crash(edit world)
  for _ in 0..16 {
    for ticks in [0, click.ticks] {
      var clicked = copy world
      expect_no_effect(edit clicked, Click { ..click, ticks })
    }

    idle(edit world, 25)
  }
}

test "a click on any part of her, at every 50 ms as she gets up, changes nothing in the show" {
  set_time_limit(120s)
  var world = World(wide)
  drag(edit world, :bead(each(5, 10)), [:jump(xy(0.0, -300.0)), :pause(100)])
  _ = world.release()
  _ = listen(edit world, it => it.show.act == :rising)
  for _ in 0..=600 by 50 {
    for part in List.filled_by(bead_count, bead => Part.bead(bead)) + [Part.red_shoe] {
      for ticks in [0, 20, 400] {
        var clicked = copy world
        expect_no_effect(edit clicked, Click { part, x: 0, y: 0, ticks })
      }
    }

    idle(edit world, 50 / tick_ms)
  }
}

test "a click that takes her from another hand in midair teaches nothing, and she finds her feet" (
  click: Click,
  by_the_tail: Bool,
  ticks_lifted: u8,
) {
  var world = World(wide)
  drag(edit world, :bead(if by_the_tail { 10 } else { 5 }), [
    :jump(xy(0.0, -350.0)),
    :pause(ticks_lifted),
  ])
  expect_no_effect(edit world, click)
  idle(edit world, 600)
  expect is_standing(world)
}

test "a press that has gone 5 pixels and come back, or that caught her in a crash, can throw her" {
  (is_a_catch, slip, is_thrown) = each((false, 4.9, false), (false, 5.0, true), (true, 0.0, true))
  var world = World(wide)
  drag(edit world, :bead(5), [:jump(xy(0.0, -350.0)), :pause(200)])
  if is_a_catch { _ = world.release() }
  hand = world.body.bead(5)
  _ = world.grab(:bead(5), hand, xy(0.0, 0.0))
  for x in [slip, 0.0] { world.move_hand(hand, xy(x, 0.0)) }
  _ = world.release()
  expect (world.show.act == :tumbling) == is_thrown
}
