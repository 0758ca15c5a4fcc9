// Helpers for the page tests. In their window, a stage unit is one pixel.
import test_tabs { BrowserTab, TestColor, css, open_tab, wait }

pub fn canvas() -> Text { css("#show") }

pub fn take_seat() -> BrowserTab {
  tab = open_tab("/")
  tab.set_frame_rate(10)
  wait(300ms)
  tab
}

// A place is given by how far it's to the right of center stage, and how far above the floor.
pub fn point(tab: BrowserTab, x: F64, height: F64) {
  tab.point_at(canvas(), 640.0 + x, 556.0 - height)
}

pub fn color(tab: BrowserTab, x: F64, height: F64) -> TestColor {
  tab.color_at(canvas(), 640.0 + x, 556.0 - height)
}

pub fn is_solid(tab: BrowserTab, x: F64, height: F64) -> Bool { color(tab, x, height).a == 255 }

pub fn grab(tab: BrowserTab, x: F64, height: F64) {
  point(tab, x, height)
  tab.pointer_down()
}
