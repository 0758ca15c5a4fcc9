import ./geometry { xy }

// Each leg goes so far across and so far up, in so many milliseconds.
fn is_crack(legs: [(F64, F64, Int)]) -> Bool {
  var stroke = Stroke(xy(0.0, 0.0))
  for (across, up, milliseconds) in legs {
    ticks = milliseconds / tick_ms
    for _ in 0..ticks {
      stroke.tick()
      stroke.move_to(stroke.place + xy(across, -up) / F64(ticks))
    }
  }

  stroke.is_crack()
}

test "a crack rises 180 in 300 ms, within 45 degrees, and is let go within 400 ms" {
  expect is_crack([(each(-180.0, 0.0, 180.0), 180.0, 300), (0.0, -260.0, 400)])
  expect not is_crack([(0.0, 175.0, 100)])
  expect not is_crack([(0.0, 180.0, 350)])
  expect not is_crack([(each(-220.0, 220.0), 200.0, 100)])
  expect not is_crack([(0.0, 400.0, 100), (0.0, each(0.0, -400.0), 425)])
}

test "the quick rise may be just a part of what the hand does" {
  expect is_crack([(0.0, 100.0, 2000), (0.0, 180.0, 300), (0.0, -280.0, 400)])
  expect is_crack([(0.0, 180.0, 300), (0.0, 50.0, 600), (0.0, -230.0, 400)])
  expect is_crack([(0.0, 400.0, 100), (0.0, -400.0, 100), (0.0, 180.0, 100), (0.0, -180.0, 400)])
}

test "a slow lift doesn't revive a crack that's over" {
  expect not is_crack([(0.0, 200.0, 100), (0.0, -200.0, 100), (0.0, 300.0, 2000)])
}
