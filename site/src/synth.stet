// Makes every sound from a few tones and bursts of noise.
import browser
import random
import ./rules/rhythm { Step }
import ./rules/world { Cue }

pub type Synth { pub readonly context: AudioContext, output: AudioNode, noise: AudioBuffer }

pub fn Synth.new() -> Synth {
  context = AudioContext()

  // Without this, ten pairs of shoes at once would clip.
  limiter = DynamicsCompressorNode(context, threshold: -12, knee: 6, ratio: 16, attack: 0.001)
  limiter.connect(context.destination)
  var rng = random.new(1)
  noise = AudioBuffer(length: 22050, sample_rate: 44100)
  noise.copy_to_channel(List.filled_by(22050, _ => F32(rng.float() * 2.0 - 1.0)), 0)
  Synth { context, output: limiter, noise }
}

// Times are in seconds, on the audio context's clock.
pub fn Synth.play(self, cue: Cue, at: F64) {
  match cue {
    :step(step) => @tap(step, at)
    :extra_beat => {
      @hiss(5200.0, at, @fade(0.5, at, 0.04))
      @tone(1500.0, 2500.0, at, @fade(0.3, at, 0.16))
    }
    :peel(pair) => @tone(180.0 + 20.0 * F64(pair), 900.0, at, @fade(0.1, at, 0.06))
    :twang => {
      for detune in [1.0, 1.09] {
        @tone(90.0 * detune, 260.0 * detune, at, @fade(0.25, at, 0.5))
      }
    }
    :idea => @tune([1047.0, 1568.0], at, 0.09)
    :whistle => @tune([1319.0, 1568.0, 1319.0, 1047.0, 1175.0], at, 0.17)
    :applause => @applaud(at)
  }
}

// Each pair has its own note of a pentatonic scale, so that the order of a landing can be heard.
fn Synth.tap(self, step: Step, at: F64) {
  note = [262.0, 294.0, 330.0, 392.0, 440.0, 523.0, 587.0, 659.0, 784.0, 880.0][step.pair]
  strength = step.strength()
  @hiss(2200.0 + 2.5 * note, at, @fade(0.9 * strength, at, 0.05))
  @tone(note, note, at, @fade(0.3 * strength, at, 0.15))
  @tone(140.0, 48.0, at, @fade(0.22 * strength * strength, at, 0.32))
}

fn Synth.tune(self, notes: [F64], start: F64, gap: F64) {
  for i, note in notes {
    at = start + F64(i) * gap
    @tone(note * 0.98, note, at, @fade(0.08, at, 0.35))
  }
}

fn Synth.applaud(self, start: F64) {
  var rng = random.new(2)
  for clap in 0..44 {
    at = start + 0.1 + F64(clap) * 0.022 + rng.float() * 0.08
    @hiss(900.0 + 1100.0 * rng.float(), at, @fade(0.2 - 0.004 * F64(clap), at, 0.08))
  }
}

// A way to the speakers that's open at `at`, and dies away until `end`.
data Fade { input: GainNode, end: F64 }

fn Synth.fade(self, volume: F64, at: F64, seconds: F64) -> Fade {
  input = GainNode(@context, gain: 0)
  input.gain.set_value_at_time(volume, at)
  input.gain.exponential_ramp_to_value_at_time(volume / 200.0, at + seconds)
  input.connect(@output)
  Fade { input, end: at + seconds }
}

fn Synth.tone(self, from: F64, to: F64, at: F64, fade: Fade) {
  source = OscillatorNode(@context, frequency: from, type: :triangle)
  source.frequency.set_value_at_time(from, at)
  source.frequency.exponential_ramp_to_value_at_time(to, (at + fade.end) / 2.0)
  source.connect(fade.input)
  source.start(at)
  source.stop(fade.end)
}

fn Synth.hiss(self, pitch: F64, at: F64, fade: Fade) {
  source = AudioBufferSourceNode(@context, buffer: @noise)
  filter = BiquadFilterNode(@context, type: :bandpass, frequency: pitch, q: 2)
  source.connect(filter)
  filter.connect(fade.input)
  source.start(at)
  source.stop(fade.end)
}
