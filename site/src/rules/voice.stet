// What each cue sounds like, as a few tones and bursts of noise.
import random
import ./rhythm { Step }
import ./world { Cue }

// Pitches are in hertz. A tone slides from one to the other.
pub type Source = tone(from: F64, to: F64) | hiss(pitch: F64)

// It starts at full volume, `after` seconds after its cue, and dies away over `seconds`.
pub data Voice { source: Source, volume: F64, seconds: F64, after: F64 = 0.0 }

pub fn voices_of(cue: Cue) -> List<Voice> {
  match cue {
    :step(step) => tap(step)
    :extra_beat => [
      Voice { source: :hiss(5200.0), volume: 0.5, seconds: 0.04 },
      Voice { source: :tone(1500.0, 2500.0), volume: 0.3, seconds: 0.16 },
    ]
    :peel(pair) => [
      Voice { source: :tone(180.0 + 20.0 * F64(pair), 900.0), volume: 0.1, seconds: 0.06 },
    ]
    :twang => [1.0, 1.09].map(detune => {
      Voice { source: :tone(90.0 * detune, 260.0 * detune), volume: 0.25, seconds: 0.5 }
    })
    :idea => tune([1047.0, 1568.0], 0.09)
    :whistle => tune([1319.0, 1568.0, 1319.0, 1047.0, 1175.0], 0.17)
    :applause => applause()
  }
}

// Each pair has its own note of a pentatonic scale, so that the order of a landing can be heard.
fn tap(step: Step) -> List<Voice> {
  note = [262.0, 294.0, 330.0, 392.0, 440.0, 523.0, 587.0, 659.0, 784.0, 880.0][step.pair]
  strength = step.strength()
  match step.surface {
    :floor => click(note, strength)
    :drum => boom(note / 2.0, strength)
    :stairs => knock(note * 1.5, strength)
  }
}

fn click(note: F64, strength: F64) -> List<Voice> {
  [
    Voice { source: :tone(note, note), volume: 0.3 * strength, seconds: 0.15 },
    Voice { source: :hiss(2200.0 + 2.5 * note), volume: 0.9 * strength, seconds: 0.05 },
    Voice { source: :tone(140.0, 48.0), volume: 0.22 * strength * strength, seconds: 0.32 },
  ]
}

fn boom(note: F64, strength: F64) -> List<Voice> {
  [
    Voice { source: :tone(note, note), volume: 0.45 * strength, seconds: 0.7 },
    Voice { source: :hiss(2.0 * note), volume: 0.8 * strength, seconds: 0.09 },
    Voice { source: :tone(0.75 * note, 42.0), volume: 0.3 * strength, seconds: 0.55 },
  ]
}

// A wood block is dry and hollow, with an overtone that's out of tune with its note.
fn knock(note: F64, strength: F64) -> List<Voice> {
  [
    Voice { source: :tone(note, note), volume: 0.7 * strength, seconds: 0.09 },
    Voice { source: :hiss(note), volume: 0.9 * strength, seconds: 0.03 },
    Voice { source: :tone(2.8 * note, 2.6 * note), volume: 0.25 * strength, seconds: 0.035 },
  ]
}

fn tune(notes: [F64], gap: F64) -> List<Voice> {
  List.filled_by(notes.size, i => {
    Voice {
      source: :tone(notes[i] * 0.98, notes[i]),
      volume: 0.08,
      seconds: 0.35,
      after: F64(i) * gap,
    }
  })
}

fn applause() -> List<Voice> {
  var rng = random.new(2)
  List.filled_by(44, clap => {
    after = 0.1 + F64(clap) * 0.022 + rng.float() * 0.08
    pitch = 900.0 + 1100.0 * rng.float()
    Voice { source: :hiss(pitch), volume: 0.2 - 0.004 * F64(clap), seconds: 0.08, after }
  })
}
