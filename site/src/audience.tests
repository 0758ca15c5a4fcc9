// What the page tests share: opening the page, working the stage, and reading the cards.
import json
import test_tabs { BrowserTab, TestColor, becomes_true, css, open_tab, wait }
import ./rules/helpers { rhythm_of }
import ./rules/routine { Routine }

// The width and the height in pixels, either of the whole window or of just the stage in it.
pub type Screen = window(Int, Int) | stage(Int, Int)

// Here a stage unit is one pixel, and the curtains are 590 from center stage.
pub const life_size = Screen.stage(1280, 660)

// Here it's half a pixel, and they're 340 from it.
pub const phone = Screen.window(390, 800)

pub fn open_page(screen: Screen = :window(1280, 800)) -> BrowserTab {
  tab = open_tab("/")
  tab.set_frame_rate(10)
  resize(tab, screen)
  tab
}

// Returns once the stage has fitted itself to the new size.
pub fn resize(tab: BrowserTab, screen: Screen) {
  match screen {
    :window(width, height) => tab.resize(width, height)
    :stage(width, height) => {
      footer = tab.bounding_box(css("footer")).height
      tab.resize(width, height + footer.round().to_int_clamped())
    }
  }

  wait(300ms)
}

pub fn reload(tab: BrowserTab) {
  tab.reload()
  wait(100ms)
}

// Reloads the page, with this text as the routine that was kept.
pub fn reload_with(tab: BrowserTab, routine: Str) {
  tab.store(:local, "routine", routine)
  reload(tab)
}

// Opens the page in a browser that has kept this routine.
pub fn visit_with(routine: Str) -> BrowserTab {
  tab = open_page()
  reload_with(tab, routine)
  tab
}

// Four Runaway Gallops, which have the longest title.
pub fn gallops() -> Text {
  var routine = Routine()
  for _ in 0..4 {
    routine.learn(rhythm_of(List.filled_by(20, i => (i * 15, i % 10))), none)
  }

  json.encode(routine)
}

pub fn canvas() -> Text { css("#show") }

// Where a place is on the canvas, in a window of any size. A place is given by how far it's to the
// right of center stage, and how far above the floor. This doesn't ask the page's own camera, so
// that it checks it.
pub fn pixel_of(tab: BrowserTab, x: F64, height: F64) -> (F64, F64) {
  box = tab.bounding_box(canvas())
  (right, bottom) = (box.width.round(), box.height.round())
  zoom = min(right / 780.0, bottom / 660.0)
  (right / 2.0 + x * zoom, bottom - (104.0 + height) * zoom)
}

pub fn point(tab: BrowserTab, x: F64, height: F64) {
  (across, down) = pixel_of(tab, x, height)
  tab.point_at(canvas(), across, down)
}

pub fn touch(tab: BrowserTab, x: F64, height: F64, finger: Int = 1) {
  (across, down) = pixel_of(tab, x, height)
  tab.finger_down(canvas(), across, down, finger: finger)
}

// Moves a finger that's touching the stage.
pub fn slide(tab: BrowserTab, x: F64, height: F64, finger: Int = 1) {
  (across, down) = pixel_of(tab, x, height)
  tab.finger_move(canvas(), across, down, finger: finger)
}

pub fn color(tab: BrowserTab, x: F64, height: F64, layer: Str = "#show") -> TestColor {
  (across, down) = pixel_of(tab, x, height)
  tab.color_at(css(layer), across, down)
}

pub fn is_solid(tab: BrowserTab, x: F64, height: F64) -> Bool { color(tab, x, height).a == 255 }

pub fn grab(tab: BrowserTab, x: F64, height: F64) {
  point(tab, x, height)
  tab.pointer_down()
}

// Moves the pointer straight up or down, a little every 50 ms.
pub fn glide(tab: BrowserTab, x: F64, from: F64, to: F64, time: Duration) {
  moves = time.ms() / 50
  for move in 1..=moves {
    wait(50ms)
    point(tab, x, from + (to - from) * F64(move) / F64(moves))
  }
}

// Presses one of the stagehand's buttons, and waits for the crash to be over.
pub fn teach(tab: BrowserTab, button: Str) {
  tab.click(button)
  expect becomes_true(5s, () => tab.is_visible("Listen to her land…"))
  expect becomes_true(10s, () => tab.is_visible("She has decided that this was choreography."))
}

pub fn teach_lessons(tab: BrowserTab, count: Int) {
  for _ in 0..count { teach(tab, "Drop her flat") }
}

// This looks at every frame for three seconds, since `becomes_true` can miss something brief.
pub fn happens_soon(condition: fn() -> Bool) -> Bool {
  for _ in 0..30 {
    if condition() { return true }
    wait(100ms)
  }

  false
}

// Drags whatever is at the foot of a prop, from one place along the stage to another.
pub fn drag(tab: BrowserTab, from: F64, to: F64) {
  grab(tab, from, -10.0)
  point(tab, to, -10.0)
  tab.pointer_up()
  wait(300ms)
}

// Whether the drum's blue shell is drawn with its middle here.
pub fn has_drum_at(tab: BrowserTab, x: F64) -> Bool {
  [x - 65.0, x + 65.0].all(near => is_blue(color(tab, near, 2.0)))
}

pub fn is_blue(color: TestColor) -> Bool { color.a == 255 and color.b > 130 and color.r < 100 }

pub fn is_wooden(color: TestColor) -> Bool {
  color.a == 255 and color.r > 130 and color.b < 90 and color.g < 130
}

// Whether the stairs are drawn with their middle here.
pub fn has_stairs_at(tab: BrowserTab, x: F64) -> Bool {
  [x - 140.0, x + 140.0].all(near => is_wooden(color(tab, near, 2.0)))
}

// The title of each card, or of just those that a narrower selector finds.
pub fn titles(tab: BrowserTab, among: Str = ".lesson") -> List<Text> {
  tab.texts(css("{among} h2"))
}

// The title and the summary of each card.
pub fn cards(tab: BrowserTab) -> List<Text> { tab.texts(css(".lesson h2, .lesson small")) }

// How many floor, drum and stair taps the scores show.
pub fn shapes(tab: BrowserTab) -> (Int, Int, Int) {
  (tab.count(css("circle.tap")), tab.count(css("path.tap")), tab.count(css("rect.tap")))
}

// An attribute of one of the notes in the only score.
pub fn note(tab: BrowserTab, index: Int, attribute: Str) -> F64 {
  text = tab.attribute(css(".tap:nth-of-type({index + 1})"), attribute)
  text?.to_float() else panic("the note has no {attribute}")
}

// Lessons are lettered in the order in which they're taught.
pub const letters: List<Text> =
  "A B C D E F G H I J K L M N O P Q R S T U V W X Y Z".words().list().map(word => "{word}")

// The button of a lettered lesson, among those that `selector` finds.
fn button(selector: Str, letter: Str) -> Text {
  index = letters.find_where(other => other == letter) else panic("there's no such letter")
  css("{selector}[aria-label$='lesson {index + 1}']")
}

pub fn star(letter: Str) -> Text { button(".star", letter) }

pub fn cross(letter: Str) -> Text { button(".forget", letter) }

pub fn is_lit(tab: BrowserTab, letter: Str) -> Bool {
  tab.count(button("[aria-current=true] .star", letter)) == 1
}

// The cards as a screen reader finds them, as in "A* C Crash!", where A has a star.
pub fn playbill(tab: BrowserTab) -> Text {
  var found = List<Text>()
  for place, title in titles(tab) {
    card = ".lesson:nth-child({place + 1})"
    if tab.count(css("{card} button")) == 0 {
      found.push(title)
      continue
    }

    id = tab.name_of(css("{card} .star")).strip_prefix("Star {title}, lesson ")?.to_int()
    is_starred = tab.attribute(css("{card} .star"), "aria-pressed") == "true"
    expect tab.count(css("{card}.starred")) == if is_starred { 1 } else { 0 }
    found.push(
      letters[(id else panic("a star is misnamed")) - 1] + if is_starred { "*" } else { "" }
    )
  }

  found.join(" ")
}

// The next cards that light up, with a dash each time that none is lit, as when she bows.
pub fn watch(tab: BrowserTab, count: Int) -> Text {
  var seen = List<Text>()
  while seen.size < count {
    lit = letters.first_where(letter => is_lit(tab, letter)) else "-"
    if seen.last() != lit { seen.push(lit) }
    wait(300ms)
  }

  seen.join(" ")
}
