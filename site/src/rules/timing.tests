fn resting(start: Int, ticks: Int) -> Frame { Frame { start, ticks, is_mid_rhythm: false } }

fn tapping(start: Int, ticks: Int) -> Frame { Frame { start, ticks, is_mid_rhythm: true } }

test "sounds keep their spacing across uneven frames, and aren't late after a pause" {
  var timing = Timing()
  timing.begin_frame(resting(199, 3), 7000)
  expect (timing.time_of(200), timing.time_of(202)) == (7060, 7070)
  timing.begin_frame(tapping(202, 10), 7052)
  timing.begin_frame(tapping(212, 13), 7117)
  expect timing.time_of(220) == 7160
  timing.begin_frame(tapping(225, 24), 60_000)
  expect timing.time_of(226) == 60_025
}

test "a stomp isn't split when frames lengthen from 20 ms to 50 ms" {
  var timing = Timing()
  timing.begin_frame(resting(196, 4), 1000)
  first_half = timing.time_of(200)
  timing.begin_frame(tapping(200, 10), 1050)
  expect timing.time_of(201) == first_half + 5
}

// A frame's length, and how far the audio clock reads behind the true time at its end.
data Reading { length: Int, lag: Int } where 1 <= length <= 50 and 0 <= lag <= 20

test "a rhythm never slips for frames of up to 50 ms, on a jumpy clock" (frames: List<Reading>) {
  var timing = Timing(), now = 0, first_tap: Int? = none
  for i, frame in frames {
    start = now / 5
    now += frame.length
    ticks = now / 5 - start
    timing.begin_frame(Frame { start, ticks, is_mid_rhythm: i > 0 }, 9000 + now - frame.lag)
    if i == 0 { first_tap = timing.time_of(1) }
    expect timing.time_of(1) == first_tap
  }
}

test "much slower frames slip a rhythm once, and the delay comes down in the next rest" {
  var timing = Timing()
  timing.begin_frame(resting(0, 4), 20)
  expect timing.time_of(0) == 70
  for start in 4..204 by 20 {
    timing.begin_frame(tapping(start, 20), 5 * (start + 20))
    expect timing.time_of(0) == 120
  }

  for start in 204..404 by 4 { timing.begin_frame(resting(start, 4), 5 * (start + 4)) }
  expect timing.time_of(0) == 70
}

test "sounds don't pile up in the future while the audio clock is stopped" {
  var timing = Timing()
  timing.begin_frame(resting(0, 4), 20)
  timing.begin_frame(tapping(2000, 4), 20)
  expect timing.time_of(2004) == 90
}
