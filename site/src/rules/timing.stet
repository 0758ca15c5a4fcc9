// Ticks are run in a bunch for each frame, but their sounds have to be as far apart as they are. So
// the sound runs more than a frame behind the show, by an amount that's chosen between rhythms.
// All times here are in milliseconds.
import ./rhythm { tick_ms }

// A hidden tab gets no frames, so a longer gap than this counts as a pause.
pub const longest_frame = 120

// However quick the frames have been, there's room for one that's this long.
const slow_frame = 50

// The audio clock moves in jumps, so its lag behind the page's clock may vary by this much.
const wobble = 20

// A sound would be due later than this only if the audio clock had stopped.
const longest_delay = 180

// The ticks that one frame runs, which come after tick `start`. It's mid-rhythm if a crash or a
// lesson has had its first tap in an earlier frame.
pub data Frame { start: Int, ticks: Int, is_mid_rhythm: Bool }
  where 0 <= ticks <= longest_frame / tick_ms

// `origin` is when tick 0 was, on the audio clock, and `delay` is how long a sound is held back.
pub type Timing { origin: Int, delay: Int }
  claim 70 <= @delay <= 140

pub fn Timing.new() -> Timing { Timing { origin: 0, delay: slow_frame + wobble } }

// When to play a tick's sounds, on the audio clock.
pub fn Timing.time_of(self, tick: Int) -> Int {
  claim result == @origin + @delay + 5 * tick

  @origin + tick * tick_ms + @delay
}

// Gets ready for a frame's sounds. In the middle of a rhythm, it resets the clocks only if they
// have parted, as in a hidden tab.
pub fn Timing.begin_frame(edit self, frame: Frame, audio_now: Int) {
  spec first = frame.start + 1
  spec last = frame.start + frame.ticks
  spec drift = audio_now - 5 * last - old @origin

  // No sound is due in the past, or more than 180 ms from now.
  claim @origin + @delay + 5 * first >= audio_now
  claim @origin + @delay + 5 * last <= audio_now + 180

  // Each rhythm starts with the clocks together.
  claim if not frame.is_mid_rhythm { @origin + 5 * last == audio_now }

  // It then doesn't slip for a frame of up to 50 ms, or one that's no longer than its first was.
  // The drift allows for 20 ms of wobble, and for the part of a tick that's left over.
  claim if not frame.is_mid_rhythm { 5 * frame.ticks <= @delay - 20 }
  claim if frame.is_mid_rhythm
      and 5 * frame.ticks <= max(50, old @delay - 20)
      and drift.abs() <= 25 {
    self == old self
  }

  origin = audio_now - (frame.start + frame.ticks) * tick_ms
  is_overdue = @time_of(frame.start + 1) < audio_now
  has_stalled = @time_of(frame.start + frame.ticks) > audio_now + longest_delay
  if frame.is_mid_rhythm and not is_overdue and not has_stalled { return }

  // The delay comes down slowly, since one slow frame often means more.
  self = Timing { origin, delay: max(max(frame.ticks * tick_ms, slow_frame) + wobble, @delay - 1) }
}
