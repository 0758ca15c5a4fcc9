// A press on her that goes nowhere.
import test_tabs { BrowserTab, becomes_true, css, wait }
import ./audience { canvas, cards, happens_soon, reload, teach }
import ./lettered { first_visit, gallops, is_lit, playbill, star, teach_lessons, visit_with }

with test_tabs

// Where a place is on the canvas, in a window of any size.
pub fn spot(tab: BrowserTab, x: F64, height: F64) -> (F64, F64) {
  box = tab.bounding_box(canvas())
  zoom = min(box.width / 780.0, box.height / 660.0)
  (box.width / 2.0 + x * zoom, box.height - (104.0 + height) * zoom)
}

fn point_at(tab: BrowserTab, x: F64, height: F64) {
  (across, down) = spot(tab, x, height)
  tab.point_at(canvas(), across, down)
}

// Stars three of her four lessons, and teaches E. It returns 250 ms after she begins to get up.
fn catch_her_getting_up(tab: BrowserTab, button: Str) {
  for letter in ["A", "B", "C"] { tab.click(star(letter)) }
  tab.click(button)
  expect becomes_true(10s, () => playbill(tab) == "A* B* C* E")
  while not tab.is_visible("She has decided that this was choreography.") { wait(25ms) }
  wait(250ms)
}

fn expect_the_same_cards(tab: BrowserTab, before: [Text]) {
  wait(1s)
  expect playbill(tab) == "A* B* C* E" and cards(tab) == before
  reload(tab)
  expect playbill(tab) == "A* B* C* E" and cards(tab) == before
}

test "a click as she gets up teaches nothing, and she dances her new roll" {
  set_time_limit(240s)
  tab = first_visit()
  teach_lessons(tab, 4)
  catch_her_getting_up(tab, "Whip her tail")
  before = cards(tab)
  point_at(tab, 0.0, 80.0)
  tab.pointer_down()
  expect tab.count(css(".held")) == 1 and before[6] == "Rattling Roll"
  tab.pointer_up()
  expect happens_soon(() => is_lit(tab, "E"))
  expect_the_same_cards(tab, before)
}

test "nor does a finger on a phone, even if it slips by 4 pixels or stays for two seconds" {
  set_time_limit(240s)
  tab = visit_with(gallops())
  tab.resize(390, 800)
  catch_her_getting_up(tab, "Drop her flat")
  before = cards(tab)
  (x, y) = spot(tab, 0.0, 80.0)
  tab.finger_down(canvas(), x, y)
  expect tab.count(css(".held")) == 1
  is_held = each(false, true)
  if not is_held {
    tab.finger_move(canvas(), x, y - 4.0)
    tab.finger_up()
  }

  wait(1200ms)
  expect is_lit(tab, "E")
  wait(800ms)
  if is_held { tab.finger_up() }
  expect_the_same_cards(tab, before)
}

test "grabbed as she gets up, lifted and dropped, she learns a stomp" {
  set_time_limit(240s)
  tab = visit_with(gallops())
  catch_her_getting_up(tab, "Whip her tail")
  point_at(tab, 0.0, 80.0)
  tab.pointer_down()
  for height in 130..=450 by 40 {
    wait(50ms)
    point_at(tab, 0.0, F64(height))
  }

  wait(1s)
  tab.pointer_up()
  expect becomes_true(5s, () => playbill(tab) == "A* B* C* F")
  expect cards(tab)[6] == "Huge Stomp"
}
