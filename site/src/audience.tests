// Helpers for the page tests. In their window, a stage unit is one pixel.
import test_tabs { BrowserTab, TestColor, becomes_true, css, open_tab, wait }

pub fn canvas() -> Text { css("#show") }

pub fn take_seat() -> BrowserTab {
  tab = open_tab("/")
  footer = tab.bounding_box(css("footer")).height
  tab.resize(1280, 660 + footer.round().to_int_clamped())
  tab.set_frame_rate(10)
  wait(300ms)
  tab
}

pub fn reload(tab: BrowserTab) {
  tab.reload()
  wait(100ms)
}

// A place is given by how far it's to the right of center stage, and how far above the floor.
pub fn point(tab: BrowserTab, x: F64, height: F64) {
  tab.point_at(canvas(), 640.0 + x, 556.0 - height)
}

pub fn color(tab: BrowserTab, x: F64, height: F64) -> TestColor {
  tab.color_at(canvas(), 640.0 + x, 556.0 - height)
}

pub fn is_solid(tab: BrowserTab, x: F64, height: F64) -> Bool { color(tab, x, height).a == 255 }

pub fn grab(tab: BrowserTab, x: F64, height: F64) {
  point(tab, x, height)
  tab.pointer_down()
}

// Moves the pointer straight up or down, a little every 50 ms.
pub fn glide(tab: BrowserTab, x: F64, from: F64, to: F64, time: Duration) {
  moves = time.ms() / 50
  for move in 1..=moves {
    wait(50ms)
    point(tab, x, from + (to - from) * F64(move) / F64(moves))
  }
}

// The title and the summary of each card.
pub fn cards(tab: BrowserTab) -> List<Text> { tab.texts(css(".lesson h2, .lesson small")) }

// Presses one of the stagehand's buttons, and waits for the crash to be over.
pub fn teach(tab: BrowserTab, button: Str) {
  tab.click(button)
  expect becomes_true(5s, () => tab.is_visible("Listen to her land…"))
  expect becomes_true(10s, () => tab.is_visible("She has decided that this was choreography."))
}

// This looks at every frame for three seconds, since `becomes_true` can miss something brief.
pub fn happens_soon(condition: fn() -> Bool) -> Bool {
  for _ in 0..30 {
    if condition() { return true }
    wait(100ms)
  }

  false
}

// How many floor, drum and stair taps the scores show.
pub fn shapes(tab: BrowserTab) -> (Int, Int, Int) {
  (tab.count(css("circle.tap")), tab.count(css("path.tap")), tab.count(css("rect.tap")))
}

// An attribute of one of the notes in the only score.
pub fn note(tab: BrowserTab, index: Int, attribute: Str) -> F64 {
  text = tab.attribute(css(".tap:nth-of-type({index + 1})"), attribute)
  text?.to_float() else panic("the note has no {attribute}")
}

// Drags whatever is at the foot of a prop, from one place along the stage to another.
pub fn drag(tab: BrowserTab, from: F64, to: F64) {
  grab(tab, from, -10.0)
  point(tab, to, -10.0)
  tab.pointer_up()
  wait(300ms)
}

// Whether the drum's blue shell is drawn with its middle here.
pub fn has_drum_at(tab: BrowserTab, x: F64) -> Bool {
  [x - 65.0, x + 65.0].all(near => is_blue(color(tab, near, 2.0)))
}

pub fn is_blue(color: TestColor) -> Bool { color.a == 255 and color.b > 130 and color.r < 100 }

pub fn is_wooden(color: TestColor) -> Bool {
  color.a == 255 and color.r > 130 and color.b < 90 and color.g < 130
}

// Whether the stairs are drawn with their middle here.
pub fn has_stairs_at(tab: BrowserTab, x: F64) -> Bool {
  [x - 140.0, x + 140.0].all(near => is_wooden(color(tab, near, 2.0)))
}
