import test_tabs { BrowserTab, becomes_true, css, wait }
import ./audience {
  cards, drag, glide, grab, has_drum_at, is_solid, life_size, note, open_page, point, reload, teach,
  titles,
}
import ./rules/helpers { from_the_first, taps_on }
import ./rules/rhythm { Tap }

// The test's clock stands in for the sound card's. It only moves once a wait is over, so `ahead` is
// the length of the wait that's under way. `delay` is how long the latest sound was held back.
shared type Ear { ahead: Duration = 0ms, delay: Int = 0 }

fn Ear.clock(self) -> Int { (Clock.now() + @ahead).ms() }

Ear is Speaker {
  fn now(self) -> Int? { @clock() }

  // No sound may be due in the past, or long after its picture.
  fn play(edit self, _cue: Cue, at: Int) {
    @delay = at - @clock()
    expect 0 <= @delay <= 180
  }
}

with test_tabs, Speaker = Ear {}

// The taps since this many sounds had been played, in milliseconds from the first of them.
fn taps_since(sounds: Int) -> List<Tap> {
  var taps = List<Tap>()
  for call in Speaker.play.calls[sounds..] {
    if call.args.cue is :step(step) { taps.push(Tap { at: call.args.at, step }) }
  }

  from_the_first(taps)
}

fn times_heard(cue: Cue) -> Int { Speaker.play.calls.count(call => call.args.cue == cue) }

// Waits in steps that keep the audio clock up with the page, as a rhythm needs. Each step ends with
// a frame, so no frame is longer than `step`, whatever the frame rate.
fn listen_until(step: Duration, condition: fn() -> Bool) {
  Speaker.ahead = step
  for _ in 0..150 {
    if condition() { break }
    wait(step)
  }

  Speaker.ahead = 0ms
  expect condition()
}

fn listen_to_the_crash() { listen_until(100ms, () => times_heard(:idea) == 1) }

test "the dance sounds just like the crash, with one beat more from the red shoe" {
  set_time_limit(120s)
  tab = open_page(life_size)
  grab(tab, 230.0, 122.0)
  point(tab, 560.0, 200.0)
  wait(500ms)
  tab.pointer_up()
  listen_to_the_crash()
  crash = taps_since(0)
  so_far = Speaker.play.calls.size

  // Neither a new frame rate nor a new size of window may change the rhythm.
  tab.set_frame_rate(23)
  tab.resize(390, 800)
  wait(700ms)
  listen_until(20ms, () => taps_since(so_far).size >= crash.size)
  expect becomes_true(10s, () => times_heard(:applause) == 1)
  expect crash.size >= 10 and taps_since(so_far) == crash
  expect times_heard(:twang) == 1 and times_heard(:extra_beat) == 1
}

test "a roll keeps its time when frames lengthen from 20 ms to 50 ms halfway through it" {
  set_time_limit(120s)
  tab = open_page(life_size)

  // A small window makes so many frames quicker to draw.
  tab.resize(320, 400)
  tab.click("Whip her tail")
  listen_to_the_crash()
  crash = taps_since(0)

  // By her second time through, the sound has forgotten that frames were ever slow.
  listen_until(100ms, () => times_heard(:extra_beat) == 1)
  tab.set_frame_rate(50)
  listen_until(100ms, () => times_heard(:applause) == 1)
  so_far = Speaker.play.calls.size
  wait(1300ms)

  // The rate changes at a whole tenth of a second, where both rates have a frame.
  start = Clock.now()
  listen_until(
    20ms,
    () => taps_since(so_far).size is 3..=5 and (Clock.now() - start).ms() % 100 == 0,
  )
  tab.set_frame_rate(20)
  listen_until(50ms, () => taps_since(so_far).size >= crash.size)
  expect crash.size == 10 and taps_since(so_far) == crash
  expect Speaker.delay <= 70
}

test "a score shows what was heard" {
  set_time_limit(120s)
  tab = open_page(life_size)
  tab.click("Twang her")
  listen_to_the_crash()
  crash = taps_since(0)
  length = F64(crash[crash.size - 1].at)
  expect tab.texts(css(".lesson small"))
    == ["{crash.size} taps in {(length / 1000.0).to_fixed(1)} s"]
  (left, right) = (note(tab, 0, "cx"), note(tab, crash.size - 1, "cx"))
  expect 0.0 < left < right < 220.0
  for i, tap in crash {
    expect note(tab, i, "cx").is_near(left + (right - left) * F64(tap.at) / length, 0.01)
    expect note(tab, i, "cy") == F64(8 + 5 * tap.step.pair)
  }
}

// The first two taps have no card, so this counts them by ear.
test "caught after two taps she keeps her four cards, and after three the oldest goes" {
  set_time_limit(120s)
  tab = open_page(life_size)
  for button in ["Whip her tail", "Drop her flat", "Drop her flat", "Drop her flat"] {
    teach(tab, button)
  }

  (before, so_far, taps) = (cards(tab), Speaker.play.calls.size, each(2, 3))
  grab(tab, -230.0, 80.0)
  glide(tab, -230.0, 80.0, 300.0, 150ms)
  tab.pointer_up()
  listen_until(50ms, () => {
    heard = taps_since(so_far).size
    expect (cards(tab) == before) == (heard < 3)
    heard == taps
  })

  grab(tab, 130.0, 80.0)
  wait(3s)
  expect tab.count(css(".held")) == 1
  if taps == 2 {
    expect cards(tab) == before
  } else {
    expect cards(tab)[..6] == before[2..] and cards(tab)[7].starts_with("3 taps")
  }
}

test "the red shoe whistles and behaves while it's held, and then starts again" {
  tab = open_page(life_size)
  grab(tab, -191.0, 2.0)
  wait(3s)
  expect tab.is_visible("The red shoe has no idea what you mean.")
  expect times_heard(:whistle) == 1 and times_heard(:extra_beat) == 0
  tab.pointer_up()
  wait(4s)
  expect times_heard(:extra_beat) == 1
}

test "the red shoe can be caught from the keyboard" {
  tab = open_page(life_size)
  tab.press_in("Catch the red shoe", "enter")
  wait(2200ms)
  expect tab.is_visible("The red shoe has no idea what you mean.")
  expect times_heard(:whistle) == 1 and times_heard(:extra_beat) == 0
}

test "the sound can be turned off, and stays off after a reload" {
  tab = open_page(life_size)
  tab.click("Sound")
  teach(tab, "Twang her")
  expect Speaker.play.calls.is_empty()
  tab.reload()
  expect tab.attribute("Sound", "aria-pressed") == "false"
}

test "a sound setting from before routines were kept still holds" {
  tab = open_page(life_size)
  tab.store(:local, "sound", "false")
  reload(tab)
  expect tab.attribute("Sound", "aria-pressed") == "false"
}

// The taps from now until this cue is next heard.
fn taps_until(cue: Cue) -> List<Tap> {
  (so_far, times) = (Speaker.play.calls.size, times_heard(cue))
  listen_until(100ms, () => times_heard(cue) > times)
  taps_since(so_far)
}

// She may still be dancing as the glove comes, so this listens from when it lets go.
fn crash_after(tab: BrowserTab, button: Str) -> List<Tap> {
  tab.click(button)
  listen_until(100ms, () => tab.is_visible("Listen to her land…"))
  taps_until(:idea)
}

test "after a reload on a phone, she dances the same taps, and goes on learning and forgetting" {
  set_time_limit(240s)
  tab = open_page(life_size)
  stomp = crash_after(tab, "Drop her flat")
  _ = crash_after(tab, "Whip her tail")
  twang = crash_after(tab, "Twang her")
  tab.click("Forget Rattling Roll, lesson 2")
  before = cards(tab)
  tab.resize(390, 800)
  reload(tab)
  expect before.size == 4 and before[0] == "Huge Stomp" and cards(tab) == before

  // The first time round, the red shoe's beat comes after each lesson's last tap.
  expect stomp.size == 10 and taps_until(:extra_beat) == stomp
  expect twang.size >= 10 and taps_until(:extra_beat) == twang

  for button in ["Whip her tail", "Drop her flat", "Whip her tail"] { teach(tab, button) }
  var left = cards(tab)
  expect left.size == 8 and left[..2] == before[2..]
  for (id, place) in [(5, 2), (3, 0), (6, 1), (4, 0)] {
    tab.click("Forget {left[2 * place]}, lesson {id}")
    left.remove_range(2 * place, 2 * place + 2)
    expect cards(tab) == left
    wait(1s)
  }
}

// The red shoe may strike in a pause, so this listens up to her bow.
fn debut() -> List<Tap> { taps_until(:applause) }

test "she dances a Drum Solo's booms on the bare floor, and a roll's taps on the drum" {
  set_time_limit(240s)
  tab = open_page(life_size)
  tab.click("Drum")
  solo = crash_after(tab, "Drop her flat")
  expect cards(tab) == ["Drum Solo", "25 taps in 1.7 s"] and solo.size == 25
  booms = taps_on(solo, :drum).filter(tap => tap.step.pair == 4)
  expect booms.size == 4
  for i in 1..4 { expect booms[i].step.force < booms[i - 1].step.force }
  for i in 2..4 {
    expect booms[i].at - booms[i - 1].at < booms[i - 1].at - booms[i - 2].at
  }

  tab.click("Drum")
  expect debut() == solo and not has_drum_at(tab, 0.0)

  roll = crash_after(tab, "Whip her tail")
  so_far = Speaker.play.calls.size
  listen_until(100ms, () => taps_since(so_far).size >= 3)
  tab.click("Drum")
  _ = debut()
  expect taps_since(so_far) == roll and taps_on(roll, :floor).size == 10
  expect is_solid(tab, 0.0, 135.0) and titles(tab) == ["Drum Solo", "Rattling Roll"]
}

test "a star that goes on, off and on in the middle of a Drum Solo changes no tap of it" {
  set_time_limit(240s)
  tab = open_page(life_size)
  tab.click("Drum")
  solo = crash_after(tab, "Drop her flat")
  (so_far, extra_beats) = (Speaker.play.calls.size, times_heard(:extra_beat))
  for (taps, is_on) in [(1, true), (6, false), (11, true)] {
    listen_until(100ms, () => taps_since(so_far).size >= taps)
    tab.click("Star Drum Solo, lesson 1")
    expect tab.attribute("Star Drum Solo, lesson 1", "aria-pressed") == "{is_on}"
    expect taps_since(so_far).size < solo.size
  }

  _ = debut()
  expect taps_since(so_far) == solo and times_heard(:extra_beat) == extra_beats + 1
}

test "towed off the stairs and back across them, she misses no step of her Stair Dance" {
  set_time_limit(240s)
  tab = open_page(life_size)
  tab.click("Stairs")
  crash = crash_after(tab, "Drop her flat")
  expect cards(tab) == ["Stair Dance", "10 taps in 0.3 s"]
  expect crash[0].step.pair == 4 and taps_on(crash, :floor).size == 3
  expect Set.of(crash.map(tap => tap.step.pair)).size == 10
  _ = debut()
  so_far = Speaker.play.calls.size
  grab(tab, 0.0, 170.0)
  var x = 0.0
  for goal in [-340.0, 300.0] {
    listen_until(100ms, () => {
      x += (goal - x).clamp(-10.0, 10.0)
      point(tab, x, 170.0)
      x == goal
    })

    expect not is_solid(tab, -goal.sign() * 120.0, 120.0) and tab.count(css(".held")) == 1
  }

  tab.pointer_up()
  listen_until(100ms, () => taps_since(so_far).size == 50)
  for round in taps_since(so_far).chunks(10) { expect from_the_first(round) == crash }

  expect cards(tab).size == 2
}

test "a drum at the curtain is missed, and one that's dragged under her in midair is heard" {
  set_time_limit(240s)
  tab = open_page(life_size)
  tab.click("Drum")
  wait(300ms)
  drag(tab, 0.0, 630.0)
  stomp = crash_after(tab, "Drop her flat")
  expect cards(tab) == ["Huge Stomp", "10 taps at once"] and taps_on(stomp, :floor) == stomp

  // Taking hold of the drum doesn't send the glove away.
  tab.click("Whip her tail")
  grab(tab, 490.0, -10.0)
  listen_until(100ms, () => tab.is_visible("Listen to her land…"))
  point(tab, 50.0, -10.0)
  tab.pointer_up()
  crash = taps_until(:idea)
  expect taps_on(crash, :drum).size >= 3 and debut() == crash
}

test "after a reload, every tap of a Drum Solo and a Stair Dance sounds as it did" {
  set_time_limit(240s)
  tab = open_page(life_size)
  tab.click("Drum")
  solo = crash_after(tab, "Drop her flat")
  drag(tab, 0.0, -420.0)
  tab.click("Stairs")
  dance = crash_after(tab, "Drop her flat")
  drag(tab, 0.0, 410.0)
  reload(tab)
  expect taps_until(:extra_beat) == solo and taps_until(:extra_beat) == dance
}
