import test_tabs { BrowserTab, becomes_true, css, open_tab, wait }
import ./audience { cards, happens_soon, reload, shapes, teach }

with test_tabs

// Lessons are lettered in the order in which they're taught.
const letters: List<Text> = ["A", "B", "C", "D", "E", "F", "G"]

fn first_visit() -> BrowserTab {
  tab = open_tab("/")
  tab.resize(1280, 800)
  tab.set_frame_rate(10)
  tab
}

fn teach_lessons(tab: BrowserTab, count: Int) {
  for _ in 0..count { teach(tab, "Drop her flat") }
}

// The button of a lettered lesson, among those that `selector` finds.
fn button(selector: Str, letter: Str) -> Text {
  index = letters.find_where(other => other == letter) else panic("there's no such letter")
  css("{selector}[aria-label$='lesson {index + 1}']")
}

fn star(letter: Str) -> Text { button(".star", letter) }

fn is_lit(tab: BrowserTab, letter: Str) -> Bool {
  tab.count(button("[aria-current=true] .star", letter)) == 1
}

// The cards as a screen reader finds them, as in "A* C Crash!", where A has a star.
fn playbill(tab: BrowserTab) -> Text {
  var found = List<Text>()
  for place, title in tab.texts(css(".lesson h2")) {
    card = ".lesson:nth-child({place + 1})"
    if tab.count(css("{card} button")) == 0 {
      found.push(title)
      continue
    }

    id = tab.name_of(css("{card} .star")).strip_prefix("Star {title}, lesson ")?.to_int()
    is_starred = tab.attribute(css("{card} .star"), "aria-pressed") == "true"
    expect tab.count(css("{card}.starred")) == if is_starred { 1 } else { 0 }
    found.push(
      letters[(id else panic("a star is misnamed")) - 1] + if is_starred { "*" } else { "" }
    )
  }

  found.join(" ")
}

// The next cards that light up, with a dash each time that none is lit, as when she bows.
fn watch(tab: BrowserTab, count: Int) -> Text {
  var seen = List<Text>()
  while seen.size < count {
    lit = letters.first_where(letter => is_lit(tab, letter)) else "-"
    if seen.last() != lit { seen.push(lit) }
    wait(300ms)
  }

  seen.join(" ")
}

test "the oldest card without a star makes way for a crash, and she loops through the rest" {
  set_time_limit(240s)
  tab = first_visit()
  teach_lessons(tab, 4)
  tab.click(star("A"))
  expect playbill(tab) == "A* B C D"
  tab.click("Whip her tail")
  expect happens_soon(() => tab.is_visible("Crash!"))
  expect playbill(tab) == "A* C D Crash!"
  expect becomes_true(5s, () => tab.is_visible("Rattling Roll"))
  expect playbill(tab) == "A* C D E"
  expect watch(tab, 9) == "- E - A C D E - A"
}

test "two stars outlast two accidents, and a lesson whose star is taken off goes next" {
  set_time_limit(240s)
  tab = first_visit()
  teach_lessons(tab, 4)
  for letter in ["A", "C"] { tab.click(star(letter)) }
  teach_lessons(tab, 1)
  expect playbill(tab) == "A* C* D E"
  teach_lessons(tab, 1)
  expect playbill(tab) == "A* C* E F"
  tab.click(star("A"))
  teach_lessons(tab, 1)
  expect playbill(tab) == "C* E F G"
}

test "a starred lesson is forgotten at once, and its star goes with it" {
  set_time_limit(240s)
  tab = first_visit()
  teach_lessons(tab, 2)
  tab.click(star("A"))
  teach_lessons(tab, 2)
  expect playbill(tab) == "A* B C D"
  tab.click(button(".forget", "A"))
  expect playbill(tab) == "B C D"
  teach_lessons(tab, 1)
  expect playbill(tab) == "B C D E"
}

test "taking a star off during a crash moves no card" {
  set_time_limit(240s)
  tab = first_visit()
  teach_lessons(tab, 4)
  tab.click(star("A"))
  tab.click("Whip her tail")
  expect happens_soon(() => tab.is_visible("Crash!"))
  tab.click(star("A"))
  expect playbill(tab) == "A C D Crash!"
  expect becomes_true(5s, () => tab.is_visible("Rattling Roll"))
  expect playbill(tab) == "A C D E"
}

test "a reload keeps a star, which still saves its lesson" {
  set_time_limit(240s)
  tab = first_visit()
  teach_lessons(tab, 4)
  before = cards(tab)
  tab.click(star("A"))
  reload(tab)
  expect playbill(tab) == "A* B C D" and cards(tab) == before
  teach_lessons(tab, 1)
  expect playbill(tab) == "A* C D E"
}

// This is the form in which the page kept a routine before there were stars.
const starless = `{"lessons":[{"id":2,"rhythm":{"taps":[`
  + `{"at":0,"step":{"pair":4,"force":90,"surface":"drum"}},`
  + `{"at":60,"step":{"pair":5,"force":40,"surface":"stairs"}}],"ticks_heard":110}},`
  + `{"id":3,"rhythm":{"taps":[{"at":0,"step":{"pair":9,"force":20,"surface":"floor"}}],`
  + `"ticks_heard":50}}],"taught":3}`

fn visit_with(routine: Str) -> BrowserTab {
  tab = first_visit()
  tab.store(:local, "routine", routine)
  reload(tab)
  tab
}

test "a routine from before there were stars comes back whole, with none" {
  tab = visit_with(starless)
  expect playbill(tab) == "B C" and shapes(tab) == (1, 1, 1)
  expect cards(tab) == ["Quick Shuffle", "2 taps in 0.3 s", "Little Stamp", "1 tap"]
  for _ in 0..2 { tab.click(star("B")) }
  expect tab.stored(:local, "routine")?.replace(`,"is_starred":false`, "") == starless
}

test "a star that's put back as it was when the page opened is kept that way" {
  set_time_limit(120s)
  tab = visit_with(starless)
  for (presses, kept) in [(2, "B C"), (1, "B* C"), (2, "B* C"), (1, "B C")] {
    for _ in 0..presses { tab.click(star("B")) }
    reload(tab)
    expect playbill(tab) == kept
  }
}

test "a fourth star is refused, the caption says why, and she goes on learning" {
  set_time_limit(240s)
  refusal = "Three stars at most: she needs one card for her next accident."
  tab = first_visit()
  teach_lessons(tab, 4)
  for letter in ["A", "B", "D"] { tab.click(star(letter)) }
  expect tab.is_disabled(star("C")) and tab.is_enabled(star("D")) and not tab.is_visible(refusal)
  tab.point_at(star("C"), 14.0, 14.0)
  tab.pointer_down()
  tab.pointer_up()
  wait(4800ms)
  expect playbill(tab) == "A* B* C D*" and tab.texts(css("[role=status].caption")) == [refusal]
  wait(400ms)
  expect not tab.is_visible(refusal)

  teach_lessons(tab, 1)
  expect playbill(tab) == "A* B* D* E"
  tab.press_in(star("E"), "enter")
  expect tab.is_visible(refusal) and tab.is_focused(star("E"))
  for letter in ["B", "E"] { tab.click(star(letter)) }
  expect playbill(tab) == "A* B D* E*" and not tab.is_visible(refusal)
}
