// Plays a cue's voices with Web Audio.
import browser
import random
import ./rules/voice { voices_of }
import ./rules/world { Cue }

pub type Synth { pub readonly context: AudioContext, output: AudioNode, noise: AudioBuffer }

pub fn Synth.new() -> Synth {
  context = AudioContext()

  // Without these, ten pairs of shoes at once would clip. The limiter alone lets their click by.
  limiter = DynamicsCompressorNode(context, threshold: -12, knee: 6, ratio: 16, attack: 0.001)
  headroom = GainNode(context, gain: 0.75)
  limiter.connect(headroom)
  headroom.connect(context.destination)
  var rng = random.new(1)
  noise = AudioBuffer(length: 22050, sample_rate: 44100)
  noise.copy_to_channel(List.filled_by(22050, _ => F32(rng.float() * 2.0 - 1.0)), 0)
  Synth { context, output: limiter, noise }
}

// Times are in seconds, on the audio context's clock.
pub fn Synth.play(self, cue: Cue, at: F64) {
  for voice in voices_of(cue) {
    start = at + voice.after
    fade = @fade(voice.volume, start, voice.seconds)
    match voice.source {
      :tone(from, to) => @tone(from, to, start, fade)
      :hiss(pitch) => @hiss(pitch, start, fade)
    }
  }
}

// A way to the speakers that's open at `at`, and dies away until `end`.
data Fade { input: GainNode, end: F64 }

fn Synth.fade(self, volume: F64, at: F64, seconds: F64) -> Fade {
  input = GainNode(@context, gain: 0)
  input.gain.set_value_at_time(volume, at)
  input.gain.exponential_ramp_to_value_at_time(volume / 200.0, at + seconds)
  input.connect(@output)
  Fade { input, end: at + seconds }
}

fn Synth.tone(self, from: F64, to: F64, at: F64, fade: Fade) {
  source = OscillatorNode(@context, frequency: from, type: :triangle)
  source.frequency.set_value_at_time(from, at)
  source.frequency.exponential_ramp_to_value_at_time(to, (at + fade.end) / 2.0)
  source.connect(fade.input)
  source.start(at)
  source.stop(fade.end)
}

fn Synth.hiss(self, pitch: F64, at: F64, fade: Fade) {
  source = AudioBufferSourceNode(@context, buffer: @noise)
  filter = BiquadFilterNode(@context, type: :bandpass, frequency: pitch, q: 2)
  source.connect(filter)
  filter.connect(fade.input)
  source.start(at)
  source.stop(fade.end)
}
