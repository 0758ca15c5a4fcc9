import test_tabs { BrowserTab, css, wait }
import ./audience { canvas, color, grab, is_solid, point, happens_soon, take_seat, teach }

with test_tabs

test "she starts on a stage with a blue sky and a tan floor" {
  tab = take_seat()
  sky = tab.color_at(css("#scenery"), 640.0, 330.0)
  floor = tab.color_at(css("#scenery"), 640.0, 550.0)
  expect sky.b > sky.r and floor.r > floor.b
  expect is_solid(tab, 0.0, 80.0) and not is_solid(tab, -400.0, 80.0)
}

test "a pulled tail follows the pointer, and she stays in one piece" {
  tab = take_seat()
  grab(tab, -230.0, 80.0)
  point(tab, -560.0, 80.0)
  wait(1s)
  for x in -560..200 by 20 { expect is_solid(tab, F64(x), 78.0) }
  tab.pointer_up()
  wait(300ms)
  expect not is_solid(tab, -560.0, 78.0)
}

test "a second finger can't steal her, and an interrupted touch lets go" {
  tab = take_seat()
  tab.finger_down(canvas(), 410.0, 476.0)
  tab.finger_move(canvas(), 140.0, 476.0)
  tab.finger_down(canvas(), 870.0, 434.0, finger: 2)
  tab.finger_move(canvas(), 900.0, 200.0, finger: 2)
  tab.finger_up(finger: 2)
  wait(1s)
  expect is_solid(tab, -500.0, 78.0) and tab.count(css(".held")) == 1
  tab.cancel_touch()
  wait(300ms)
  expect not is_solid(tab, -500.0, 78.0) and tab.count(css(".held")) == 0
}

test "leaving the window lets go of her, every time" {
  tab = take_seat()
  for _ in 0..2 {
    grab(tab, -230.0, 80.0)
    point(tab, -280.0, 80.0)
    wait(500ms)
    expect is_solid(tab, -290.0, 78.0) and tab.count(css(".held")) == 1
    tab.hide()
    tab.show()
    wait(500ms)
    expect not is_solid(tab, -290.0, 78.0) and tab.count(css(".held")) == 0
    tab.pointer_up()
  }
}

test "leaving the window doesn't make the glove let go" {
  tab = take_seat()
  tab.click("Drop her flat")
  wait(700ms)
  tab.hide()
  tab.show()
  wait(1100ms)
  expect is_solid(tab, -184.0, 430.0)
}

test "the glove lifts her, and gives way to a real hand" {
  tab = take_seat()
  tab.click("Drop her flat")
  wait(1800ms)
  expect is_solid(tab, -184.0, 430.0) and not is_solid(tab, 0.0, 80.0)
  expect tab.is_disabled("Twang her")
  grab(tab, 0.0, 430.0)
  wait(2s)
  expect is_solid(tab, -184.0, 430.0) and tab.is_enabled("Twang her")
}

test "the one red shoe is near the back" {
  tab = take_seat()
  for pair in 0..10 {
    heel = color(tab, 167.0 - 46.0 * F64(pair), 2.0)
    expect (heel.r > 150 and heel.g < 70) == (pair == 8)
  }
}

test "she leaps for a stomp, which shakes the stage and leaves dents" {
  tab = take_seat()
  teach(tab, "Drop her flat")
  expect tab.count(css(".shaking")) == 0 and not is_solid(tab, -184.0, 170.0)
  expect happens_soon(() => is_solid(tab, -184.0, 170.0) and is_solid(tab, 92.0, 170.0))
  expect happens_soon(() => tab.count(css(".shaking")) == 1)
  tab.click("Drop her flat")
  wait(1800ms)
  expect is_solid(tab, 0.0, -12.0) and not is_solid(tab, 400.0, -12.0)
}

test "a button that's pressed twice, or while she's held, doesn't throw her again" {
  tab = take_seat()
  grab(tab, 0.0, 80.0)
  tab.press_in("Twang her", "enter")
  wait(2s)
  tab.pointer_up()
  expect is_solid(tab, -230.0, 80.0)
  tab.press_in("Drop her flat", "enter")
  wait(1s)
  tab.press_in("Whip her tail", "enter")
  wait(6s)
  expect tab.texts(css("h2")) == ["Huge Stomp"]
}

test "she can be tugged along from the keyboard as she dances" {
  set_time_limit(120s)
  tab = take_seat()
  teach(tab, "Drop her flat")
  wait(2s)
  expect is_solid(tab, -235.0, 70.0) and not is_solid(tab, 270.0, 65.0)
  tab.press_in("Tug her along", "enter")
  expect happens_soon(() => is_solid(tab, 270.0, 65.0) and not is_solid(tab, -235.0, 70.0))
  wait(2s)
  expect tab.texts(css("h2")) == ["Huge Stomp"]
}

test "a crash waits while the tab is hidden" {
  tab = take_seat()
  tab.click("Drop her flat")
  wait(2300ms)
  tab.hide()
  wait(1m)
  tab.show()
  wait(100ms)
  expect tab.is_visible("Listen to her land…")
  wait(2s)
  expect tab.texts(css("h2")) == ["Huge Stomp"]
}

test "the page fits a small phone, either way up, and the stage keeps its size" {
  set_time_limit(120s)
  tab = take_seat()
  (width, height) = each((320, 568), (667, 375))
  tab.resize(width, height)
  stage = tab.bounding_box(canvas())
  teach(tab, "Twang her")
  expect not tab.overflows_horizontally(css("html, .controls, .controls button, .lesson"))
  expect tab.bounding_box(canvas()) == stage
  expect stage.height + tab.bounding_box(css("footer")).height <= F64(height)
}

test "on a phone, she can't be dragged out of sight" {
  tab = take_seat()
  tab.resize(390, 800)
  wait(300ms)

  // A stage unit is now half a pixel, so the curtain is 365 pixels from the left.
  floor = tab.bounding_box(canvas()).height - 52.0
  tab.point_at(canvas(), 310.0, floor - 61.0)
  tab.pointer_down()
  tab.point_at(canvas(), 389.0, floor - 61.0)
  wait(1s)
  expect tab.color_at(canvas(), 350.0, floor - 61.0).a == 255
  expect tab.color_at(canvas(), 385.0, floor - 61.0).a == 0
}

test "on a phone, pulling her tail to the edge of the screen twangs her" {
  tab = take_seat()
  tab.resize(390, 800)
  wait(300ms)
  floor = tab.bounding_box(canvas()).height - 52.0
  tab.finger_down(canvas(), 80.0, floor - 40.0)
  tab.finger_move(canvas(), 1.0, floor - 40.0)
  wait(500ms)
  tab.finger_up()
  expect happens_soon(() => tab.count(css(".lesson")) == 1)
}

// A stage unit is two pixels here, so a press has only ten units of slack.
fn take_front_seat() -> BrowserTab {
  tab = take_seat()
  tab.resize(1560, 1320 + tab.bounding_box(css("footer")).height.round().to_int_clamped())
  wait(300ms)
  tab
}

test "in a tall window, she can be grabbed by the tip of an antenna" {
  set_time_limit(120s)
  tab = take_front_seat()
  expect tab.color_at(canvas(), 1360.0, 706.0).a == 255
  tab.point_at(canvas(), 1360.0, 706.0)
  tab.pointer_down()
  expect tab.count(css(".held")) == 1
}

test "her front end is within reach wherever it's drawn" {
  set_time_limit(120s)
  tab = take_front_seat()
  tab.set_frame_rate(1)
  var tried = 0

  // This covers her head and her first pair. Her speech bubble is just to the left.
  for x in 1136..1400 by 28 {
    for y in 678..1150 by 28 {
      if tab.color_at(canvas(), F64(x), F64(y)).a < 255 { continue }
      tab.point_at(canvas(), F64(x), F64(y))
      expect tab.count(css(".within-reach")) == 1
      tried += 1
    }
  }

  expect tried > 50
}

test "random use doesn't break the page" {
  set_time_limit(120s)
  take_seat().run_random_steps(25)
}
