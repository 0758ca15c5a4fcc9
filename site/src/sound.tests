import test_tabs { becomes_true, css, wait }
import ./audience { grab, note, point, take_seat, teach }
import ./rules/rhythm { Tap }

type Ear {}

Ear is Speaker {
  fn play(self, _cue: Cue, _tick: Int) {}
}

with test_tabs, Speaker = Ear {}

// The taps since this many sounds had been played, timed from the first of them.
fn taps_since(sounds: Int) -> List<Tap> {
  var taps = List<Tap>()
  for call in Speaker.play.calls[sounds..] {
    if call.args.cue is :step(step) { taps.push(Tap { at: call.args.tick, step }) }
  }

  taps.map(tap => Tap { ..tap, at: tap.at - taps[0].at })
}

fn times_heard(cue: Cue) -> Int { Speaker.play.calls.count(call => call.args.cue == cue) }

test "the dance sounds just like the crash, with one beat more from the red shoe" {
  tab = take_seat()
  grab(tab, 230.0, 122.0)
  point(tab, 560.0, 200.0)
  wait(500ms)
  tab.pointer_up()
  expect becomes_true(10s, () => times_heard(:idea) == 1)
  crash = taps_since(0)
  so_far = Speaker.play.calls.size

  // Neither a new frame rate nor a new size of window may change the rhythm.
  tab.set_frame_rate(23)
  tab.resize(390, 800)
  expect becomes_true(10s, () => times_heard(:applause) == 1)
  expect crash.size >= 10 and taps_since(so_far) == crash
  expect times_heard(:twang) == 1 and times_heard(:extra_beat) == 1
}

test "a score shows what was heard" {
  tab = take_seat()
  teach(tab, "Twang her")
  crash = taps_since(0)
  ticks = F64(crash[crash.size - 1].at)
  expect tab.texts(css(".lesson small")) == ["{crash.size} taps in {(ticks / 200.0).to_fixed(1)} s"]
  (left, right) = (note(tab, 0, "cx"), note(tab, crash.size - 1, "cx"))
  expect 0.0 < left < right < 220.0
  for i, tap in crash {
    expect note(tab, i, "cx").is_near(left + (right - left) * F64(tap.at) / ticks, 0.01)
    expect note(tab, i, "cy") == F64(8 + 5 * tap.step.pair)
  }
}

test "the red shoe whistles and behaves while it's held, and then starts again" {
  tab = take_seat()
  grab(tab, -191.0, 2.0)
  wait(3s)
  expect tab.is_visible("The red shoe has no idea what you mean.")
  expect times_heard(:whistle) == 1 and times_heard(:extra_beat) == 0
  tab.pointer_up()
  wait(4s)
  expect times_heard(:extra_beat) == 1
}

test "the sound can be turned off, and stays off after a reload" {
  tab = take_seat()
  tab.click("Sound")
  teach(tab, "Twang her")
  expect Speaker.play.calls.is_empty()
  tab.reload()
  expect tab.attribute("Sound", "aria-pressed") == "false"
}
