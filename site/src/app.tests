import test_tabs { BrowserTab, css, wait }
import ./audience {
  Screen, canvas, color, grab, happens_soon, is_solid, life_size, open_page, phone, point, resize,
  slide, teach, titles, touch,
}

with test_tabs

test "she starts on a stage with a blue sky and a tan floor" {
  tab = open_page(life_size)
  sky = color(tab, 0.0, 226.0, layer: "#scenery")
  floor = color(tab, 0.0, 6.0, layer: "#scenery")
  expect sky.b > sky.r and floor.r > floor.b
  expect is_solid(tab, 0.0, 80.0) and not is_solid(tab, -400.0, 80.0)
}

test "a pulled tail follows the pointer, and she stays in one piece" {
  tab = open_page(life_size)
  grab(tab, -230.0, 80.0)
  point(tab, -560.0, 80.0)
  wait(1s)
  for x in -560..200 by 20 { expect is_solid(tab, F64(x), 78.0) }
  tab.pointer_up()
  wait(300ms)
  expect not is_solid(tab, -560.0, 78.0)
}

test "a second finger can't steal her, and an interrupted touch lets go" {
  tab = open_page(life_size)
  touch(tab, -230.0, 80.0)
  slide(tab, -500.0, 80.0)
  touch(tab, 230.0, 122.0, finger: 2)
  slide(tab, 260.0, 356.0, finger: 2)
  tab.finger_up(finger: 2)
  wait(1s)
  expect is_solid(tab, -500.0, 78.0) and tab.count(css(".held")) == 1
  tab.cancel_touch()
  wait(300ms)
  expect not is_solid(tab, -500.0, 78.0) and tab.count(css(".held")) == 0
}

test "leaving the window lets go of her, every time" {
  tab = open_page(life_size)
  for _ in 0..2 {
    grab(tab, -230.0, 80.0)
    point(tab, -280.0, 80.0)
    wait(500ms)
    expect is_solid(tab, -290.0, 78.0) and tab.count(css(".held")) == 1
    tab.hide()
    tab.show()
    wait(500ms)
    expect not is_solid(tab, -290.0, 78.0) and tab.count(css(".held")) == 0
    tab.pointer_up()
  }
}

test "leaving the window doesn't make the glove let go" {
  tab = open_page(life_size)
  tab.click("Drop her flat")
  wait(700ms)
  tab.hide()
  tab.show()
  wait(1100ms)
  expect is_solid(tab, -184.0, 430.0)
}

test "the glove lifts her, and gives way to a real hand" {
  tab = open_page(life_size)
  tab.click("Drop her flat")
  wait(1800ms)
  expect is_solid(tab, -184.0, 430.0) and not is_solid(tab, 0.0, 80.0)
  expect tab.is_disabled("Twang her")
  grab(tab, 0.0, 430.0)
  wait(2s)
  expect is_solid(tab, -184.0, 430.0) and tab.is_enabled("Twang her")
}

test "the one red shoe is near the back" {
  tab = open_page(life_size)
  for pair in 0..10 {
    heel = color(tab, 167.0 - 46.0 * F64(pair), 2.0)
    expect (heel.r > 150 and heel.g < 70) == (pair == 8)
  }
}

test "she leaps for a stomp, which shakes the stage and leaves dents" {
  tab = open_page(life_size)
  teach(tab, "Drop her flat")
  expect tab.count(css(".shaking")) == 0 and not is_solid(tab, -184.0, 170.0)
  expect happens_soon(() => is_solid(tab, -184.0, 170.0) and is_solid(tab, 92.0, 170.0))
  expect happens_soon(() => tab.count(css(".shaking")) == 1)
  tab.click("Drop her flat")
  wait(1800ms)
  expect is_solid(tab, 0.0, -12.0) and not is_solid(tab, 400.0, -12.0)
}

test "a button that's pressed twice, or while she's held, doesn't throw her again" {
  tab = open_page(life_size)
  grab(tab, 0.0, 80.0)
  tab.press_in("Twang her", "enter")
  wait(2s)
  tab.pointer_up()
  expect is_solid(tab, -230.0, 80.0)
  tab.press_in("Drop her flat", "enter")
  wait(1s)
  tab.press_in("Whip her tail", "enter")
  wait(6s)
  expect titles(tab) == ["Huge Stomp"]
}

test "she can be tugged along from the keyboard as she dances" {
  set_time_limit(120s)
  tab = open_page(life_size)
  teach(tab, "Drop her flat")
  wait(2s)
  expect is_solid(tab, -235.0, 70.0) and not is_solid(tab, 270.0, 65.0)
  tab.press_in("Tug her along", "enter")
  expect happens_soon(() => is_solid(tab, 270.0, 65.0) and not is_solid(tab, -235.0, 70.0))
  wait(2s)
  expect titles(tab) == ["Huge Stomp"]
}

test "a crash waits while the tab is hidden" {
  tab = open_page(life_size)
  tab.click("Drop her flat")
  wait(2300ms)
  tab.hide()
  wait(1m)
  tab.show()
  wait(100ms)
  expect tab.is_visible("Listen to her land…")
  wait(2s)
  expect titles(tab) == ["Huge Stomp"]
}

test "the page fits a small phone, either way up, and the stage keeps its size" {
  set_time_limit(120s)
  tab = open_page(life_size)
  (width, height) = each((320, 568), (667, 375))
  tab.resize(width, height)
  stage = tab.bounding_box(canvas())
  teach(tab, "Twang her")
  expect not tab.overflows_horizontally(css("html, .controls, .controls button, .lesson"))
  expect tab.bounding_box(canvas()) == stage
  expect stage.height + tab.bounding_box(css("footer")).height <= F64(height)
}

test "on a phone, she can't be dragged out of sight" {
  tab = open_page(phone)
  grab(tab, 230.0, 122.0)
  point(tab, 388.0, 122.0)
  wait(1s)
  expect is_solid(tab, 310.0, 122.0) and color(tab, 380.0, 122.0).a == 0
}

test "on a phone, pulling her tail to the edge of the screen twangs her" {
  tab = open_page(phone)
  touch(tab, -230.0, 80.0)
  slide(tab, -388.0, 80.0)
  wait(500ms)
  tab.finger_up()
  expect happens_soon(() => tab.count(css(".lesson")) == 1)
}

// A stage unit is two pixels here, so a press has only ten units of slack.
const double_size = Screen.stage(1560, 1320)

test "in a tall window, she can be grabbed by the tip of an antenna" {
  set_time_limit(120s)
  tab = open_page(double_size)

  // Her antennae sway, and this is when a tip is there.
  wait(300ms)
  expect is_solid(tab, 290.0, 203.0)
  grab(tab, 290.0, 203.0)
  expect tab.count(css(".held")) == 1
}

test "her front end is within reach wherever it's drawn" {
  set_time_limit(120s)
  tab = open_page(double_size)
  wait(300ms)
  tab.set_frame_rate(1)
  var tried = 0

  // This covers her head and her first pair. Her speech bubble is just to the left.
  for x in 178..310 by 14 {
    for height in -7..=217 by 14 {
      if not is_solid(tab, F64(x), F64(height)) { continue }
      point(tab, F64(x), F64(height))
      expect tab.count(css(".within-reach")) == 1
      tried += 1
    }
  }

  expect tried > 50
}

test "random use doesn't break the page" {
  set_time_limit(120s)
  open_page(life_size).run_random_steps(25)
}
