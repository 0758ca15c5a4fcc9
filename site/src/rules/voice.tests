import ./rhythm { Surface }

// The pitch of a tap's one steady tone.
fn note_of(step: Step) -> F64 {
  notes = voices_of(:step(step)).filter_map(voice => {
    if voice.source is :tone(from, to) and from == to { some(from) } else { none }
  })

  expect notes.size == 1
  notes[0]
}

test "each pair's note is over a semitone above the one in front, however hard they land" {
  surface = each(Surface.all)
  for pair in 1..10 {
    for force in 1..=100 {
      expect note_of(Step { pair, force, surface })
        > 1.06 * note_of(Step { pair: pair - 1, force: 101 - force, surface })
    }
  }
}

fn seconds_of(step: Step) -> F64 {
  voices_of(:step(step)).map(voice => voice.seconds).max() else panic("it's silent")
}

test "the drum is lower and longer than the floor, and the stairs higher and shorter" (step: Step) {
  [floor, drum, stairs] =
    Surface.all.map(surface => Step { ..step, surface }) else panic("not three")
  expect note_of(drum) < note_of(floor) < note_of(stairs)
  expect seconds_of(drum) > seconds_of(floor) > seconds_of(stairs)
}

test "all of a tap sounds at its cue, and a harder one is louder" (step: Step) {
  hardest = voices_of(:step(Step { ..step, force: 100 }))
  for i, voice in voices_of(:step(step)) {
    expect voice.after == 0.0 and voice.volume > 0.0
    expect (voice.volume < hardest[i].volume) == (step.force < 100)
  }
}

test "the red shoe's beat is on time, and squeaks above every real tap" {
  highest = note_of(Step { pair: 9, force: 100 })
  voices = voices_of(:extra_beat)
  expect voices.all(voice => voice.after == 0.0)
  expect voices.any(voice => voice.source is :tone(from, to) and min(from, to) > 1.5 * highest)
  expect note_of(Step { pair: 9, force: 100, surface: :stairs }) <= 1.5 * highest
}

// A browser throws if it's asked to fade from a volume of 0.
test "every cue makes a sound, which dies away within two seconds" {
  cues: List<Cue> = [:extra_beat, :peel(0), :peel(9), :twang, :whistle, :idea, :applause]
  for cue in cues {
    expect not voices_of(cue).is_empty()
    for voice in voices_of(cue) {
      expect 0.0 < voice.volume <= 1.0 and 0.0 <= voice.after < voice.after + voice.seconds < 2.0
    }
  }
}
