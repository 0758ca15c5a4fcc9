// Whipping her tail upward, or cracking it like a rope.
import ./geometry { xy }
import ./grip { Bead }
import ./helpers { dancing, drag, idle, narrow, next_crash, next_dance, wide }
import ./rhythm { tick_ms }
import ./spine { Room }
import ./world { World }

test "a whip of the tail teaches a long roll, whether it's low or high, quick or slow" {
  var world = World(wide)
  drag(edit world, :bead(10), [:glide(xy(0.0, each(-180.0, -300.0, -450.0)), each(30, 100))])
  _ = world.release()
  _ = next_crash(edit world)
  lesson = world.show.routine.lessons[0]
  expect lesson.style() == :roll and lesson.rhythm.length() > 100
}

test "a hard whip straight up teaches a roll" {
  var world = World(wide)
  drag(edit world, :bead(10), [:glide(xy(0.0, -400.0), 20)])
  _ = world.release()
  _ = next_crash(edit world)
  expect world.show.routine.lessons[0].style() == :roll
}

// The hand goes `slant` percent as far across as it goes up, in `time` ticks.
data Whip { height: Int, slant: Int, time: Int }
  where 180 <= height <= 1000 and -100 <= slant <= 100 and 15 <= time <= 120

test "any whip of the tail teaches a long roll" (whip: Whip, by_the_tip: Bool, is_wide: Bool) {
  var world = World(if is_wide { wide } else { narrow })
  by = xy(F64(whip.slant) / 100.0, -1.0) * F64(whip.height)
  drag(edit world, :bead(if by_the_tip { 10 } else { 9 }), [:glide(by, whip.time)])
  _ = world.release()
  _ = next_crash(edit world)
  lesson = world.show.routine.lessons[0]
  expect lesson.style() == :roll and lesson.rhythm.length() * tick_ms >= 500
}

// Letting go now teaches just one lesson. It's a long roll of all ten pairs, danced as it landed.
fn expect_a_roll(edit world: World) {
  taught = world.show.routine.taught
  _ = world.release()
  crash = next_crash(edit world)
  expect Set.of(crash.map(tap => tap.step.pair)).size == 10
  expect world.show.routine.taught == taught + 1
  lesson = world.show.routine.lessons[world.show.lesson_index]
  expect lesson.style() == :roll and lesson.rhythm.length() * tick_ms >= 500
  expect next_dance(edit world) == crash
}

test "a tail that's cracked like a rope teaches a roll, whether she's waiting or dancing" {
  (up, down, ticks) = each((220.0, 220.0, 30), (320.0, 250.0, 40), (420.0, 400.0, 60))
  var world = if each(false, true) { dancing(World(wide)) } else { World(wide) }
  drag(edit world, :bead(10), [:glide(xy(0.0, -up), ticks), :glide(xy(0.0, down), ticks)])
  expect_a_roll(edit world)
}

test "a tail that's lifted slowly and set down gently teaches nothing" {
  var world = if each(false, true) { dancing(World(wide)) } else { World(wide) }
  routine = copy world.show.routine
  drag(edit world, :bead(each(9, 10)), [
    :glide(xy(0.0, -220.0), 400),
    :glide(xy(0.0, 220.0), 400),
    :pause(each(0, 200)),
  ])

  _ = world.release()
  idle(edit world, 2000)
  expect world.show.routine == routine
}

test "a tail that's cracked to the floor while her head is still high teaches a roll" {
  var world = World(Room { half_width: 340.0, height: 1000.0 })
  drag(edit world, :bead(9), [
    :glide(xy(0.0, -200.0), 400),
    :glide(xy(0.0, -900.0), 45),
    :glide(xy(0.0, 1200.0), 80),
  ])

  expect_a_roll(edit world)
}

test "a crack from the top of any stage to its floor teaches a roll, even if she was dangling" {
  set_time_limit(120s)
  for height in 600..=1400 by 100 {
    for fall in 50..=80 by 5 {
      var world = World(Room { half_width: 340.0, height: F64(height) })
      drag(edit world, :bead(9), [
        :glide(xy(0.0, -200.0), 400),
        :glide(xy(0.0, 280.0 - F64(height)), 45),
        :glide(xy(0.0, F64(height)), fall),
      ])

      expect_a_roll(edit world)
    }
  }
}

// The hand holds still for `pause` ticks, and rises in `rise`, going `slant` percent as far across.
// In the `fall` ticks after the top, it comes `back` percent of the way down and drifts across.
data Crack { pause: u8, height: Int, slant: Int, rise: Int, fall: Int, back: Int, drift: i8 }
  where 180 <= height <= 1000
    and -100 <= slant <= 100
    and 1 <= rise <= 300 / tick_ms
    and 0 <= fall <= 400 / tick_ms
    and 0 <= back <= 150

test "any quick rise of the tail teaches a roll, however far the hand comes back" (
  crack: Crack,
  by_the_tip: Bool,
  room: Room,
  ticks_danced: u8?,
) {
  set_time_limit(120s)
  var world = if ticks_danced is none { World(room) } else { dancing(World(room)) }
  idle(edit world, 2 * Int(ticks_danced else 0))
  bead: Bead = if by_the_tip { 10 } else { 9 }
  up = xy(F64(crack.slant) / 100.0, -1.0) * F64(crack.height)
  down = xy(F64(crack.drift) * 3.0, F64(crack.height * crack.back) / 100.0)
  drag(edit world, :bead(bead), [
    :pause(crack.pause),
    :glide(up, crack.rise),
    :glide(down, crack.fall),
  ])
  expect_a_roll(edit world)
}
