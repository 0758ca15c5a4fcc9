// A press on her that goes nowhere.
import test_tabs { BrowserTab, becomes_true, css, wait }
import ./audience {
  canvas, cards, gallops, grab, happens_soon, is_lit, open_page, pixel_of, playbill, point, reload,
  star, teach_lessons, visit_with,
}

with test_tabs

// Stars three of her four lessons, and teaches E. It returns 250 ms after she begins to get up.
fn catch_her_getting_up(tab: BrowserTab, button: Str) {
  for letter in ["A", "B", "C"] { tab.click(star(letter)) }
  tab.click(button)
  expect becomes_true(10s, () => playbill(tab) == "A* B* C* E")
  while not tab.is_visible("She has decided that this was choreography.") { wait(25ms) }
  wait(250ms)
}

fn expect_the_same_cards(tab: BrowserTab, before: [Text]) {
  wait(1s)
  expect playbill(tab) == "A* B* C* E" and cards(tab) == before
  reload(tab)
  expect playbill(tab) == "A* B* C* E" and cards(tab) == before
}

test "a click as she gets up teaches nothing, and she dances her new roll" {
  set_time_limit(240s)
  tab = open_page()
  teach_lessons(tab, 4)
  catch_her_getting_up(tab, "Whip her tail")
  before = cards(tab)
  grab(tab, 0.0, 80.0)
  expect tab.count(css(".held")) == 1 and before[6] == "Rattling Roll"
  tab.pointer_up()
  expect happens_soon(() => is_lit(tab, "E"))
  expect_the_same_cards(tab, before)
}

test "nor does a finger on a phone, even if it slips by 4 pixels or stays for two seconds" {
  set_time_limit(240s)
  tab = visit_with(gallops())
  tab.resize(390, 800)
  catch_her_getting_up(tab, "Drop her flat")
  before = cards(tab)
  (x, y) = pixel_of(tab, 0.0, 80.0)
  tab.finger_down(canvas(), x, y)
  expect tab.count(css(".held")) == 1
  is_held = each(false, true)
  if not is_held {
    tab.finger_move(canvas(), x, y - 4.0)
    tab.finger_up()
  }

  wait(1200ms)
  expect is_lit(tab, "E")
  wait(800ms)
  if is_held { tab.finger_up() }
  expect_the_same_cards(tab, before)
}

test "grabbed as she gets up, lifted and dropped, she learns a stomp" {
  set_time_limit(240s)
  tab = visit_with(gallops())
  catch_her_getting_up(tab, "Whip her tail")
  grab(tab, 0.0, 80.0)
  for height in 130..=450 by 40 {
    wait(50ms)
    point(tab, 0.0, F64(height))
  }

  wait(1s)
  tab.pointer_up()
  expect becomes_true(5s, () => playbill(tab) == "A* B* C* F")
  expect cards(tab)[6] == "Huge Stomp"
}
