import test_tabs { css, wait }
import ./audience { canvas, grab, is_solid, point, take_seat }

with test_tabs

test "she starts on a stage with a blue sky and a tan floor" {
  tab = take_seat()
  sky = tab.color_at(css("#scenery"), 640.0, 330.0)
  floor = tab.color_at(css("#scenery"), 640.0, 550.0)
  expect sky.b > sky.r and floor.r > floor.b
  expect is_solid(tab, 0.0, 80.0) and not is_solid(tab, -400.0, 80.0)
}

test "a pulled tail follows the pointer, and she stays in one piece" {
  tab = take_seat()
  grab(tab, -230.0, 80.0)
  point(tab, -560.0, 80.0)
  wait(1s)
  for x in -560..200 by 20 { expect is_solid(tab, F64(x), 78.0) }
  tab.pointer_up()
  wait(300ms)
  expect not is_solid(tab, -560.0, 78.0)
}

test "a second finger can't steal her, and an interrupted touch lets go" {
  tab = take_seat()
  tab.finger_down(canvas(), 410.0, 476.0)
  tab.finger_move(canvas(), 140.0, 476.0)
  tab.finger_down(canvas(), 870.0, 434.0, finger: 2)
  tab.finger_move(canvas(), 900.0, 200.0, finger: 2)
  tab.finger_up(finger: 2)
  wait(1s)
  expect is_solid(tab, -500.0, 78.0) and tab.count(css(".held")) == 1
  tab.cancel_touch()
  wait(300ms)
  expect not is_solid(tab, -500.0, 78.0) and tab.count(css(".held")) == 0
}

test "the glove lifts her, and gives way to a real hand" {
  tab = take_seat()
  tab.click("Drop her flat")
  wait(1800ms)
  expect is_solid(tab, -184.0, 430.0) and not is_solid(tab, 0.0, 80.0)
  expect tab.is_disabled("Twang her")
  grab(tab, 0.0, 430.0)
  wait(2s)
  expect is_solid(tab, -184.0, 430.0) and tab.is_enabled("Twang her")
}
