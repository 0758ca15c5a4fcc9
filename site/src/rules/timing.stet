// Ticks are run in a bunch for each frame, but their sounds have to be as far apart as they are.
import ./rhythm { tick_seconds }

// These are in seconds.
const usual_delay = 0.035
const longest_delay = 0.18

// `origin` is when tick 0 was, on the audio clock.
pub type Timing { origin: F64 }

pub fn Timing.new() -> Timing { Timing { origin: F64.infinity() } }

// When to play a tick's sound. If the clocks have parted, as in a hidden tab, this resets them.
pub fn Timing.schedule(edit self, tick: Int, audio_now: F64) -> F64 {
  since_origin = F64(tick) * tick_seconds
  delay = @origin + since_origin - audio_now
  if delay < 0.0 or delay > longest_delay { @origin = audio_now + usual_delay - since_origin }
  @origin + since_origin
}

test "sounds keep their spacing across uneven frames, and aren't late after a pause" {
  var timing = Timing()
  expect timing.schedule(200, 7.0).is_near(7.035, 1e-9)
  expect timing.schedule(202, 7.0).is_near(7.045, 1e-9)
  expect timing.schedule(220, 7.117).is_near(7.135, 1e-9)
  expect timing.schedule(230, 60.0).is_near(60.035, 1e-9)
}
