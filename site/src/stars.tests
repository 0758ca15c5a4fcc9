import test_tabs { BoundingBox, BrowserTab, becomes_true, css, open_blank_tab, wait }
import ./audience {
  cards, cross, gallops, happens_soon, letters, open_page, playbill, reload, reload_with, shapes,
  star, teach_lessons, visit_with, watch,
}

with test_tabs

test "the oldest card without a star makes way for a crash, and she loops through the rest" {
  set_time_limit(240s)
  tab = open_page()
  teach_lessons(tab, 4)
  tab.click(star("A"))
  expect playbill(tab) == "A* B C D"
  tab.click("Whip her tail")
  expect happens_soon(() => tab.is_visible("Crash!"))
  expect playbill(tab) == "A* C D Crash!"
  expect becomes_true(5s, () => tab.is_visible("Rattling Roll"))
  expect playbill(tab) == "A* C D E"
  expect watch(tab, 9) == "- E - A C D E - A"
}

test "two stars outlast two accidents, and a lesson whose star is taken off goes next" {
  set_time_limit(240s)
  tab = open_page()
  teach_lessons(tab, 4)
  for letter in ["A", "C"] { tab.click(star(letter)) }
  teach_lessons(tab, 1)
  expect playbill(tab) == "A* C* D E"
  teach_lessons(tab, 1)
  expect playbill(tab) == "A* C* E F"
  tab.click(star("A"))
  teach_lessons(tab, 1)
  expect playbill(tab) == "C* E F G"
}

test "a starred lesson is forgotten at once, and its star goes with it" {
  set_time_limit(240s)
  tab = open_page()
  teach_lessons(tab, 2)
  tab.click(star("A"))
  teach_lessons(tab, 2)
  expect playbill(tab) == "A* B C D"
  tab.click(cross("A"))
  expect playbill(tab) == "B C D"
  teach_lessons(tab, 1)
  expect playbill(tab) == "B C D E"
}

test "taking a star off during a crash moves no card" {
  set_time_limit(240s)
  tab = open_page()
  teach_lessons(tab, 4)
  tab.click(star("A"))
  tab.click("Whip her tail")
  expect happens_soon(() => tab.is_visible("Crash!"))
  tab.click(star("A"))
  expect playbill(tab) == "A C D Crash!"
  expect becomes_true(5s, () => tab.is_visible("Rattling Roll"))
  expect playbill(tab) == "A C D E"
}

test "a reload keeps a star, which still saves its lesson" {
  set_time_limit(240s)
  tab = open_page()
  teach_lessons(tab, 4)
  before = cards(tab)
  tab.click(star("A"))
  reload(tab)
  expect playbill(tab) == "A* B C D" and cards(tab) == before
  teach_lessons(tab, 1)
  expect playbill(tab) == "A* C D E"
}

// This is the form in which the page kept a routine before there were stars.
const starless = `{"lessons":[{"id":2,"rhythm":{"taps":[`
  + `{"at":0,"step":{"pair":4,"force":90,"surface":"drum"}},`
  + `{"at":60,"step":{"pair":5,"force":40,"surface":"stairs"}}],"ticks_heard":110}},`
  + `{"id":3,"rhythm":{"taps":[{"at":0,"step":{"pair":9,"force":20,"surface":"floor"}}],`
  + `"ticks_heard":50}}],"taught":3}`

test "a routine from before there were stars comes back whole, with none" {
  set_time_limit(120s)
  tab = visit_with(starless)
  expect playbill(tab) == "B C" and shapes(tab) == (1, 1, 1)
  expect cards(tab) == ["Quick Shuffle", "2 taps in 0.3 s", "Little Stamp", "1 tap"]
  for _ in 0..2 { tab.click(star("B")) }
  expect tab.stored(:local, "routine")?.replace(`,"is_starred":false`, "") == starless
}

test "a star that's put back as it was when the page opened is kept that way" {
  set_time_limit(120s)
  tab = visit_with(starless)
  for (presses, kept) in [(2, "B C"), (1, "B* C"), (2, "B* C"), (1, "B C")] {
    for _ in 0..presses { tab.click(star("B")) }
    reload(tab)
    expect playbill(tab) == kept
  }
}

test "a fourth star is refused, the caption says why, and she goes on learning" {
  set_time_limit(240s)
  refusal = "Three stars at most: she needs one card for her next accident."
  tab = open_page()
  teach_lessons(tab, 4)
  for letter in ["A", "B", "D"] { tab.click(star(letter)) }
  expect tab.is_disabled(star("C")) and tab.is_enabled(star("D")) and not tab.is_visible(refusal)
  tab.point_at(star("C"), 14.0, 14.0)
  tab.pointer_down()
  tab.pointer_up()
  wait(4800ms)
  expect playbill(tab) == "A* B* C D*" and tab.texts(css("[role=status].caption")) == [refusal]
  wait(400ms)
  expect not tab.is_visible(refusal)

  teach_lessons(tab, 1)
  expect playbill(tab) == "A* B* D* E"
  tab.press_in(star("E"), "enter")
  expect tab.is_visible(refusal) and tab.is_focused(star("E"))
  for letter in ["B", "E"] { tab.click(star(letter)) }
  expect playbill(tab) == "A* B D* E*" and not tab.is_visible(refusal)
}

fn grown(box: BoundingBox, by: F64) -> BoundingBox {
  BoundingBox {
    x: box.x - by,
    y: box.y - by,
    width: box.width + 2.0 * by,
    height: box.height + 2.0 * by,
  }
}

test "on a touch screen, each star is clear of its title and its ×, and takes a finger" {
  set_time_limit(240s)
  tab = open_blank_tab()
  tab.add_touch_screen()
  tab.visit("/")
  reload_with(tab, gallops())
  tab.set_frame_rate(2)
  for (width, height) in [(390, 800), (320, 568), (667, 375), (721, 900), (1001, 700)] {
    tab.resize(width, height)
    (footer, places) = (tab.bounding_box(css("footer")), tab.bounding_boxes(css(".lesson")))
    expect footer.y + footer.height <= F64(height)
    expect not tab.overflows_horizontally(css("html, .lesson"))
    for place, letter in letters[..4] {
      box = tab.bounding_box(star(letter))
      expect box.width >= 36.0 and box.height >= 32.0
      expect not box.overlaps(tab.bounding_boxes(css(".lesson h2"))[place])
      expect tab.bounding_boxes(css(".forget")).all(other => not grown(box, 7.0).overlaps(other))
      tab.tap(star(letter))
      expect playbill(tab) == "A B C D".replace(letter, "{letter}*")
      expect tab.bounding_boxes(css(".lesson")) == places

      // On a phone, there's an × above the star, and in the top row another below it. These
      // keep just inside the edges, since a button shrinks by a pixel while it's pressed.
      for (y, mark) in [(3.0, ""), (box.height - 3.0, "*"), (box.height / 2.0, "")] {
        tab.finger_down(star(letter), box.width / 2.0, y)
        tab.finger_up()
        expect playbill(tab) == "A B C D".replace(letter, letter + mark)
      }
    }
  }
}

test "the keyboard puts a star on and takes it off, and the focus stays on it" {
  set_time_limit(120s)
  tab = visit_with(gallops())
  (width, height) = each((390, 800), (320, 568))
  tab.resize(width, height)
  tab.focus("Sound")
  for _ in 0..3 { tab.press("tab") }
  for (key, expected) in [("enter", "A B* C D"), ("space", "A B C D")] {
    tab.press(key)
    wait(2s)
    expect playbill(tab) == expected and tab.is_focused(star("B"))
  }
}
