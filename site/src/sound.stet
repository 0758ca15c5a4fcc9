// Sound goes through a port, so that a test can listen to it.
import browser
import storage
import ./rules/timing { Frame, Timing }
import ./rules/world { Cue }
import ./synth { Synth }

// Times are in milliseconds, on the audio clock.
pub port Speaker {
  // This is none while the browser allows no sound.
  now() -> Int?
  play(cue: Cue, at: Int)
}

live setting = storage.slot("sound", true)
pub live is_on = @setting.value

var synth: Synth? = none
var timing = Timing()

pub fn toggle() {
  wake()
  @setting.set(not @is_on)
}

pub fn begin_frame(frame: Frame) {
  if Speaker.now() is some(now) { @timing.begin_frame(frame, now) }
}

// Plays the cues of one of this frame's ticks.
pub fn play(cues: [Cue], tick: Int) { play_at(cues, @timing.time_of(tick)) }

// Plays the cues of a press or a release, which come between frames and are no part of a rhythm.
pub fn play_now(cues: [Cue]) {
  if Speaker.now() is some(now) { play_at(cues, now) }
}

fn play_at(cues: [Cue], at: Int) {
  if not @is_on { return }
  for cue in cues { Speaker.play(cue, at) }
}

// Most browsers allow sound only after a key or a press, and for a finger, only when it lifts.
pub action wake() {
  restart if running

  if @synth is none and window.supports("AudioContext") { @synth = Synth() }
  context = @synth?.context else return

  // If the browser refuses, the show goes on in silence, and the next press tries again.
  if context.state != :running {
    await context.resume() catch _ {}
  }
}

pub data WebAudio {}

pub WebAudio is Speaker {
  fn now(self) -> Int? {
    running_synth().map(synth => (synth.context.current_time * 1000.0).ceil().to_int_clamped())
  }

  fn play(self, cue: Cue, at: Int) { synthesize(cue, at) }
}

fn running_synth() -> Synth? {
  if @synth is some(synth) and synth.context.state == :running { synth } else { none }
}

fn synthesize(cue: Cue, at: Int) {
  claim before Synth.play(_, played, seconds) { played == cue and seconds == F64(at) / 1000.0 }

  if running_synth() is some(running) { running.play(cue, F64(at) / 1000.0) }
}
