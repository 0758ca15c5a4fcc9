// Helpers for the page tests that follow lessons from card to card.
import json
import test_tabs { BrowserTab, css, open_tab, wait }
import ./audience { reload, teach }
import ./rules/helpers { rhythm_of }
import ./rules/routine { Routine }

// Lessons are lettered in the order in which they're taught.
pub const letters: List<Text> =
  "A B C D E F G H I J K L M N O P Q R S T U V W X Y Z".words().list().map(word => "{word}")

pub fn first_visit() -> BrowserTab {
  tab = open_tab("/")
  tab.resize(1280, 800)
  tab.set_frame_rate(10)
  tab
}

pub fn teach_lessons(tab: BrowserTab, count: Int) {
  for _ in 0..count { teach(tab, "Drop her flat") }
}

// The button of a lettered lesson, among those that `selector` finds.
fn button(selector: Str, letter: Str) -> Text {
  index = letters.find_where(other => other == letter) else panic("there's no such letter")
  css("{selector}[aria-label$='lesson {index + 1}']")
}

pub fn star(letter: Str) -> Text { button(".star", letter) }

pub fn cross(letter: Str) -> Text { button(".forget", letter) }

pub fn is_lit(tab: BrowserTab, letter: Str) -> Bool {
  tab.count(button("[aria-current=true] .star", letter)) == 1
}

// The cards as a screen reader finds them, as in "A* C Crash!", where A has a star.
pub fn playbill(tab: BrowserTab) -> Text {
  var found = List<Text>()
  for place, title in tab.texts(css(".lesson h2")) {
    card = ".lesson:nth-child({place + 1})"
    if tab.count(css("{card} button")) == 0 {
      found.push(title)
      continue
    }

    id = tab.name_of(css("{card} .star")).strip_prefix("Star {title}, lesson ")?.to_int()
    is_starred = tab.attribute(css("{card} .star"), "aria-pressed") == "true"
    expect tab.count(css("{card}.starred")) == if is_starred { 1 } else { 0 }
    found.push(
      letters[(id else panic("a star is misnamed")) - 1] + if is_starred { "*" } else { "" }
    )
  }

  found.join(" ")
}

// The next cards that light up, with a dash each time that none is lit, as when she bows.
pub fn watch(tab: BrowserTab, count: Int) -> Text {
  var seen = List<Text>()
  while seen.size < count {
    lit = letters.first_where(letter => is_lit(tab, letter)) else "-"
    if seen.last() != lit { seen.push(lit) }
    wait(300ms)
  }

  seen.join(" ")
}

pub fn visit_with(routine: Str) -> BrowserTab {
  tab = first_visit()
  tab.store(:local, "routine", routine)
  reload(tab)
  tab
}

// Four Runaway Gallops, which have the longest title.
pub fn gallops() -> Text {
  var routine = Routine()
  for _ in 0..4 {
    routine.learn(rhythm_of(List.filled_by(20, i => (i * 15, i % 10))), none)
  }

  json.encode(routine)
}
