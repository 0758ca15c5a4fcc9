// Sound goes through a port, so that a test can listen to it.
import browser
import storage
import ./rules/timing { Timing }
import ./rules/world { Cue }
import ./synth { Synth }

pub port Speaker {
  play(cue: Cue, tick: Int)
}

live setting = storage.slot("sound", true)
pub live is_on = @setting.value

var synth: Synth? = none
var timing = Timing()

pub fn toggle() { @setting.set(not @is_on) }

pub fn play(cues: [Cue], tick: Int) {
  if not @is_on { return }
  for cue in cues { Speaker.play(cue, tick) }
}

// A browser allows sound only after a press, and for a finger, only when it lifts.
pub action wake() {
  restart if running

  if @synth is none and window.supports("AudioContext") { @synth = Synth() }
  context = @synth?.context else return

  // If the browser refuses, the show goes on in silence, and the next press tries again.
  if context.state != :running {
    await context.resume() catch _ {}
  }
}

pub data WebAudio {}

pub WebAudio is Speaker {
  fn play(self, cue: Cue, tick: Int) { synthesize(cue, tick) }
}

fn synthesize(cue: Cue, tick: Int) {
  if @synth is some(synth) and synth.context.state == :running {
    synth.play(cue, @timing.schedule(tick, synth.context.current_time))
  }
}
