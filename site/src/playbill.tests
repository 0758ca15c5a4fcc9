import json
import random
import test_tabs { BrowserTab, css, wait }
import ./audience {
  cards, cross, gallops, glide, grab, happens_soon, letters, life_size, note, open_page, phone,
  playbill, reload_with, shapes, star, teach, teach_lessons, titles, visit_with, watch,
}
import ./rules/rhythm { Rhythm, Step, Surface }
import ./rules/routine { Routine }

with test_tabs

test "a flat drop is scored as one column of ten taps" {
  tab = open_page(life_size)
  expect tab.count(css(".lesson")) == 0
  teach(tab, "Drop her flat")
  expect cards(tab) == ["Huge Stomp", "10 taps at once"]
  for i in 0..10 { expect note(tab, i, "cx") == 10.0 }
}

test "a tiny pat is a Little Stamp, and a drop from the top a Huge Stomp" {
  set_time_limit(120s)
  tab = open_page(life_size)
  grab(tab, 0.0, 80.0)
  glide(tab, 0.0, 80.0, 450.0, 500ms)
  glide(tab, 0.0, 450.0, 100.0, 2s)
  wait(500ms)
  tab.pointer_up()
  wait(1s)
  expect cards(tab) == ["Little Stamp", "10 taps at once"]
  wait(2s)
  teach(tab, "Drop her flat")
  expect cards(tab) == ["Little Stamp", "10 taps at once", "Huge Stomp", "10 taps at once"]
}

test "a whip is scored as a slope, which lights up as she dances it" {
  tab = open_page(life_size)
  teach(tab, "Whip her tail")
  expect titles(tab) == ["Rattling Roll"]
  for i in 1..10 {
    expect note(tab, i, "cx") > note(tab, i - 1, "cx")
    expect note(tab, i, "cy") == note(tab, i - 1, "cy") + 5.0
  }

  expect happens_soon(() => tab.count(css(".to-come")) == 10)
  expect tab.count(css(".extra")) == 0
  expect happens_soon(() => tab.count(css(".to-come")) is 1..=9)
  expect happens_soon(() => tab.count(css(".extra")) == 1)
  expect tab.count(css(".to-come")) == 0
}

test "cracking her tail like a rope teaches a Rattling Roll" {
  tab = open_page(life_size)
  grab(tab, -230.0, 80.0)
  glide(tab, -230.0, 80.0, 300.0, 150ms)
  glide(tab, -230.0, 300.0, 80.0, 150ms)
  tab.pointer_up()
  wait(4s)
  expect titles(tab) == ["Rattling Roll"]
  expect Set.of(List.filled_by(10, i => note(tab, i, "cy").to_int())).size == 10
}

test "she keeps four lessons, and any of them can be forgotten" {
  set_time_limit(120s)
  tab = open_page(life_size)
  teach(tab, "Whip her tail")
  for _ in 0..3 { teach(tab, "Drop her flat") }
  teach(tab, "Whip her tail")
  stomp = "Huge Stomp"
  expect titles(tab) == [stomp, stomp, stomp, "Rattling Roll"]
  for id in [3, 2, 4] {
    tab.click("Forget {stomp}, lesson {id}")
    wait(1s)
  }

  expect titles(tab) == ["Rattling Roll"]
  tab.click("Forget Rattling Roll, lesson 5")
  wait(300ms)
  expect tab.is_visible("Grab her anywhere, pull until she goes thin, and let fly.")
}

test "the card that's lit is the one that she's dancing" {
  set_time_limit(120s)
  tab = open_page(life_size)
  teach(tab, "Drop her flat")
  teach(tab, "Whip her tail")
  for title in ["Rattling Roll", "Huge Stomp", "Rattling Roll"] {
    expect happens_soon(() => titles(tab, among: "[aria-current=true]") == [title])
    expect happens_soon(() => titles(tab, among: "[aria-current=true]") != [title])
  }
}

test "floor, drum and stair taps each have their own shape, which lights up as she dances it" {
  var rhythm = Rhythm(), routine = Routine()
  for pair, surface in [Surface.floor, :drum, :stairs, :drum, :stairs, :stairs] {
    rhythm.hear([Step { pair, force: 60, surface }])
  }

  routine.learn(rhythm, none)
  tab = open_page(life_size)
  reload_with(tab, json.encode(routine))
  expect cards(tab) == ["Stair Dance", "6 taps at once"] and shapes(tab) == (1, 2, 3)
  expect tab.count(css(".to-come")) == 6
  expect happens_soon(() => tab.count(css(".to-come")) == 0)
}

test "a lesson that's forgotten as she gets up has no dance and no bow" {
  set_time_limit(240s)
  tab = open_page()
  teach_lessons(tab, 3)
  expect tab.is_visible("She has decided that this was choreography.")
  tab.click(cross("C"))
  expect tab.is_visible("Tug gently to tow her, yank for a new lesson, or catch that red shoe.")
  expect watch(tab, 4) == "A B - A"
}

fn tap_cross(tab: BrowserTab, place: Int) {
  tab.finger_down(css(".lesson:nth-child({place + 1}) .forget"), 13.0, 13.0)
  tab.finger_up()
}

test "a slow double tap on an × forgets one lesson, and spares the one that slides under it" {
  set_time_limit(240s)
  tab = open_page(phone)
  teach_lessons(tab, 4)
  tab.click(star("B"))
  for expected in ["B* C D", "B* C D", "B* C D", "C D"] {
    tap_cross(tab, 0)
    expect playbill(tab) == expected
    wait(400ms)
  }
}

test "however and whenever the ×s are pressed, they rest for just a second after each lesson goes" {
  set_time_limit(240s)
  tab = visit_with(gallops())
  tab.resize(390, 600)
  var rng = random.new(4), left = letters[..4].list(), rest_left = 0
  for _ in 0..50 {
    if left.size == 1 {
      tab.store(:local, "routine", gallops())
      left = letters[..4].list()
    }

    for letter in left { expect tab.is_disabled(cross(letter)) == (rest_left > 0) }
    place = rng.below(left.size)
    match rng.below(3) {
      0 => tap_cross(tab, place)
      1 => {
        tab.point_at(cross(left[place]), 13.0, 13.0)
        tab.pointer_down()
        tab.pointer_up()
      }
      else => tab.press_in(cross(left[place]), "enter")
    }

    if rest_left <= 0 {
      _ = left.remove(place)
      rest_left = 1000
    }

    expect playbill(tab) == left.join(" ")
    pause = [10, 330, 660, 990][rng.below(4)]
    wait(Duration.from_ms(pause))
    rest_left -= pause
  }
}
