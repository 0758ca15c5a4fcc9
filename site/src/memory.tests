import test_tabs { BrowserTab, css, wait }
import ./audience {
  cards, drag, grab, happens_soon, has_drum_at, has_stairs_at, is_solid, life_size, open_page,
  reload, reload_with, resize, shapes, teach, titles,
}

with test_tabs

const stomp = "Huge Stomp"
const roll = "Rattling Roll"

fn is_waiting(tab: BrowserTab) -> Bool {
  titles(tab).is_empty()
    and tab.is_visible("Grab her anywhere, pull until she goes thin, and let fly.")
}

// Has the glove whip her, and waits until that landing is under way.
fn start_a_roll(tab: BrowserTab) {
  tab.click("Whip her tail")
  expect happens_soon(() => titles(tab).has("Crash!"))
}

test "a reload loses a landing that's under way, and a forgotten lesson stays forgotten" {
  set_time_limit(120s)
  tab = open_page(life_size)
  teach(tab, "Drop her flat")
  start_a_roll(tab)
  reload(tab)
  expect cards(tab) == [stomp, "10 taps at once"]
  tab.click("Forget {stomp}, lesson 1")
  reload(tab)
  expect is_waiting(tab)
}

test "a lesson that a catch teaches is kept at once, and she comes back at center stage" {
  set_time_limit(120s)
  tab = open_page(life_size)
  start_a_roll(tab)
  grab(tab, 130.0, 80.0)
  before = cards(tab)
  reload(tab)
  expect before.size == 2 and cards(tab) == before
  expect tab.count(css("[aria-current=true]")) == 1
  expect is_solid(tab, -230.0, 80.0) and not is_solid(tab, -300.0, 80.0)
}

test "if what was kept is damaged, she starts with no lessons, and keeps the next" {
  set_time_limit(120s)
  tab = open_page(life_size)
  teach(tab, "Whip her tail")
  text = tab.stored(:local, storage_key) else panic("nothing was kept")
  for damaged in ["nonsense", text.replace(`"pair":9`, `"pair":10`)] {
    reload_with(tab, damaged)
    expect is_waiting(tab)
    teach(tab, "Drop her flat")
    reload(tab)
    expect titles(tab) == [stomp]
  }
}

test "if the browser keeps nothing, she learns as usual and says nothing of it" {
  set_time_limit(120s)
  tab = open_page(life_size)
  tab.set_storage_full(true)
  teach(tab, "Drop her flat")
  expect titles(tab) == [stomp] and not tab.screen().contains("saved")
  reload(tab)
  expect is_waiting(tab)
}

test "if the browser fills up, what it has is still kept, but a forgotten lesson isn't" {
  set_time_limit(120s)
  tab = open_page(life_size)
  teach(tab, "Drop her flat")
  tab.set_storage_full(true)
  teach(tab, "Whip her tail")
  reload(tab)
  expect titles(tab) == [stomp]
  tab.set_storage_full(true)
  tab.click("Forget {stomp}, lesson 1")
  reload(tab)
  expect is_waiting(tab)
}

test "a tab whose save has failed still builds on what another keeps" {
  set_time_limit(120s)
  (first, second) = (open_page(life_size), open_page(life_size))
  first.set_storage_full(true)
  teach(first, "Drop her flat")
  first.set_storage_full(false)
  teach(second, "Whip her tail")
  second.click("Star {roll}, lesson 1")
  teach(first, "Drop her flat")
  reload(second)
  expect titles(second) == [roll, stomp] and titles(second, among: ".starred") == [roll]
}

test "an open page keeps its lessons if what was kept is damaged or erased" {
  set_time_limit(120s)
  tab = open_page(life_size)
  teach(tab, "Drop her flat")
  for text in [some("nonsense"), none] {
    tab.store(:local, storage_key, text)
    wait(300ms)
    expect titles(tab) == [stomp]
  }
}

fn is_bare(tab: BrowserTab) -> Bool {
  ["Drum", "Stairs"].all(button => tab.attribute(button, "aria-pressed") == "false")
}

test "a reload keeps the props and the taps on them, and damaged places cost only the props" {
  set_time_limit(240s)
  tab = open_page(life_size)
  tab.click("Drum")
  teach(tab, "Drop her flat")
  drag(tab, 0.0, -420.0)
  tab.click("Stairs")
  teach(tab, "Drop her flat")
  drag(tab, 0.0, 410.0)
  (before, scores) = (cards(tab), shapes(tab))
  expect titles(tab) == ["Drum Solo", "Stair Dance"]
  reload(tab)
  expect has_drum_at(tab, -420.0) and has_stairs_at(tab, 410.0)
  expect cards(tab) == before and shapes(tab) == scores
  for damaged in [
    "nonsense",
    `{"drum":0,"stairs":249}`,
    `{"drum":901}`,
    `{"drum":0,"stairs":"x"}`,
  ] {
    tab.store(:local, "props", damaged)
    reload(tab)
    expect is_bare(tab) and cards(tab) == before and shapes(tab) == scores
  }
}

test "a prop that's put away stays away, and damage to her routine spares the props" {
  set_time_limit(120s)
  tab = open_page(life_size)
  for _ in 0..2 { tab.click("Drum") }
  reload(tab)
  expect is_bare(tab)
  tab.click("Drum")
  reload_with(tab, "nonsense")
  expect has_drum_at(tab, 0.0)
}

test "a prop comes back as far out as the window allows" {
  set_time_limit(120s)
  tab = open_page(life_size)
  tab.store(:local, "props", `{"drum":800}`)
  reload(tab)
  expect has_drum_at(tab, 490.0)
  resize(tab, :stage(2000, 660))
  reload(tab)
  expect has_drum_at(tab, 800.0)
}

test "a routine from before there were props comes back whole, as floor taps" {
  tab = open_page(life_size)
  taps = List.filled_by(10, pair => `{"at":0,"step":{"pair":` + "{pair}" + `,"force":98}}`)
  rhythm = `{"taps":[` + taps.join(",") + `],"ticks_heard":50}`
  reload_with(tab, `{"lessons":[{"id":1,"rhythm":` + rhythm + `}],"taught":1}`)
  expect cards(tab) == [stomp, "10 taps at once"] and shapes(tab) == (10, 0, 0) and is_bare(tab)
}
