// The drum and the stairs, as they're seen and handled on the page.
import test_tabs { BrowserTab, css, wait }
import ./audience {
  cards, color, drag, grab, happens_soon, has_drum_at, has_stairs_at, is_blue, is_solid, is_wooden,
  life_size, open_page, phone, point, reload, resize, shapes, slide, teach, touch,
}

with test_tabs

test "each button brings its prop out beneath her, shows that it's out, and puts it away" {
  set_time_limit(120s)
  tab = open_page(life_size)
  (button, x) = each(("Drum", 70.0), ("Stairs", 120.0))
  for is_out in [false, true, false] {
    expect tab.attribute(button, "aria-pressed") == "{is_out}"
    expect is_solid(tab, -92.0, 128.0) == is_out
    if is_out { expect is_solid(tab, x, 10.0) and is_solid(tab, -x, 10.0) }
    tab.click(button)
    wait(500ms)
  }

  expect cards(tab).is_empty()
}

test "props that meet at center stage teach a Grand Finale, and push each other to the curtain" {
  set_time_limit(120s)
  tab = open_page(life_size)
  tab.click("Drum")
  tab.click("Stairs")
  wait(300ms)
  expect has_drum_at(tab, -125.0) and has_stairs_at(tab, 125.0)
  drag(tab, -125.0, -100.0)
  expect has_drum_at(tab, -100.0) and has_stairs_at(tab, 150.0)
  teach(tab, "Drop her flat")
  (floor, drum, stairs) = shapes(tab)
  expect cards(tab)[0] == "Grand Finale" and floor == 1 and drum >= 5 and stairs == 4
  drag(tab, -100.0, 630.0)
  expect has_drum_at(tab, 190.0) and has_stairs_at(tab, 440.0)

  // The curtain is now at 340, and the props meet at 40.
  resize(tab, phone)
  expect [-124.0, 4.0].all(x => is_blue(color(tab, x, 2.0)))
  expect [50.0, 330.0].all(x => is_wooden(color(tab, x, 2.0)))
  expect not is_solid(tab, 346.0, 2.0) and cards(tab).size == 2
}

test "a press on her grabs her, while a second finger drags the drum from under her" {
  tab = open_page(life_size)
  tab.click("Drum")
  wait(500ms)
  expect tab.is_visible("Drag the drum, or press ← or → on its button.")
  touch(tab, -7.0, 50.0)
  expect tab.count(css(".held")) == 1
  touch(tab, 0.0, 0.0, finger: 2)
  slide(tab, 400.0, 56.0, finger: 2)
  wait(500ms)
  expect has_drum_at(tab, 400.0) and tab.count(css(".held")) == 1
  tab.finger_up()
  slide(tab, 460.0, 56.0, finger: 2)
  wait(2s)
  expect has_drum_at(tab, 460.0) and is_solid(tab, 0.0, 80.0) and cards(tab).is_empty()
}

test "leaving the window lets go of a prop" {
  tab = open_page(life_size)
  tab.click("Drum")
  wait(300ms)
  grab(tab, 0.0, -10.0)
  point(tab, 400.0, -10.0)
  tab.hide()
  tab.show()
  point(tab, -400.0, -10.0)
  wait(300ms)
  expect has_drum_at(tab, 400.0)
}

test "the keyboard brings out each prop, moves it to either curtain, and puts it away" {
  set_time_limit(120s)
  tab = open_page(life_size)
  (button, limit) = each(("Drum", 490.0), ("Stairs", 440.0))
  tab.press_in(button, "enter")
  for (key, presses, x) in [("left", 21, -limit), ("right", 41, limit)] {
    for _ in 0..presses { tab.press(key) }
    wait(300ms)
    expect if button == "Drum" { has_drum_at(tab, x) } else { has_stairs_at(tab, x) }
  }

  tab.press("enter")
  wait(300ms)
  expect not is_solid(tab, limit, 2.0) and cards(tab).is_empty()
}

test "on a phone, every button and card fits, and a finger drags the drum from under her" {
  set_time_limit(120s)
  tab = open_page(phone)
  tab.click("Drum")
  for _ in 0..4 { teach(tab, "Drop her flat") }
  expect tab.count(css(".lesson")) == 4
  for name in ["Drop her flat", "Whip her tail", "Twang her", "Drum", "Stairs", "Sound"] {
    box = tab.bounding_box(name)
    expect box.x >= 0.0 and box.x + box.width <= 390.0 and box.width >= 40.0
  }

  expect not tab.overflows_horizontally(css("html, .controls, .controls button, .lesson"))
  last = tab.bounding_box(css(".lesson:last-child"))
  expect last.y + last.height <= 800.0
  wait(1s)
  touch(tab, 0.0, 24.0)
  slide(tab, 388.0, 24.0)
  tab.finger_up()
  wait(300ms)
  expect is_blue(color(tab, 304.0, 2.0)) and not is_blue(color(tab, -64.0, 2.0))
}

test "when its prop has gone, a tiny one shows under the shoes that dance its taps" {
  set_time_limit(120s)
  tab = open_page(life_size)
  button = each("Drum", "Stairs")
  tab.click(button)
  teach(tab, "Drop her flat")
  tab.click(button)
  wait(500ms)
  expect not is_solid(tab, -7.0, -33.0)
  expect happens_soon(() => {
    under = List.filled_by(6, i => color(tab, 3.0 * F64(i) - 14.0, -33.0))
    under.any(it => if button == "Drum" { is_blue(it) } else { is_wooden(it) })
  })
}

test "a whip onto the props is named for them, and scored with each one's shape" {
  set_time_limit(120s)
  (buttons, title, summary, notes) = each(
    ("Drum", "Drum Solo", "13 taps in 2.1 s", (6, 7, 0)),
    ("Stairs", "Stair Dance", "11 taps in 1.4 s", (4, 0, 7)),
    ("Drum Stairs", "Grand Finale", "11 taps in 1.6 s", (2, 4, 5)),
  )
  tab = open_page()
  for button in buttons.words() { tab.click(button) }
  wait(3s)
  teach(tab, "Whip her tail")
  expect cards(tab) == [title, summary] and shapes(tab) == notes
}

// This finds its right edge too, so it can tell two places that are an arrow key apart.
fn has_drum_just_at(tab: BrowserTab, x: F64) -> Bool {
  has_drum_at(tab, x) and is_solid(tab, x + 92.0, 2.0) and not is_solid(tab, x + 108.0, 2.0)
}

test "a drum that a narrow window pushes in goes back when it grows, unless it has been moved" {
  set_time_limit(120s)
  tab = open_page()
  for _ in 0..3 { tab.press_in("Drum", "right") }
  wait(300ms)
  expect tab.attribute("Drum", "aria-pressed") == "false"
  expect not has_drum_just_at(tab, 0.0) and not has_drum_just_at(tab, 75.0)
  tab.press("enter")
  wait(300ms)
  expect has_drum_just_at(tab, 0.0)
  for _ in 0..16 { tab.press("right") }
  for (width, x) in [(1280, 400.0), (390, 240.0), (1280, 400.0), (390, 240.0)] {
    resize(tab, :window(width, 800))
    expect has_drum_just_at(tab, x)
  }

  tab.press("left")
  resize(tab, :window(1280, 800))
  expect has_drum_just_at(tab, 215.0)
}

// The props whose buttons are pressed, which must be those that are drawn at center stage.
fn props_out(tab: BrowserTab) -> List<Text> {
  wait(300ms)
  out = tab.texts(css(".prop[aria-pressed=true]"))
  expect has_drum_just_at(tab, 0.0) == out.has("Drum")
  expect has_stairs_at(tab, 0.0) == out.has("Stairs")
  out
}

test "each tab has its own props, and a reload brings those that changed last" {
  set_time_limit(120s)
  (first, second) = (open_page(), open_page())
  first.click("Drum")
  second.click("Stairs")
  expect props_out(first) == ["Drum"] and props_out(second) == ["Stairs"]
  reload(first)
  expect props_out(first) == ["Stairs"]
}

test "the drum's hint gives way to an accident, and comes back for the rest of its ten seconds" {
  set_time_limit(120s)
  hint = "Drag the drum, or press ← or → on its button."
  tab = open_page()
  tab.click("Drum")
  tab.click("Drop her flat")

  // Each caption, and when it was first seen, in tenths of a second.
  var seen = List<(Text, Int)>(), first_danced: Int? = none
  for time in 0..105 {
    caption = tab.texts(css(".caption"))[0]
    if seen.last()?.0 != caption { seen.push((caption, time)) }
    if first_danced is none and tab.count(css("[aria-current=true]")) == 1 { first_danced = time }
    wait(100ms)
  }

  expect seen[..4].map(it => it.0)
    == [hint, "Listen to her land…", "She has decided that this was choreography.", hint]

  // The glove lets go after 2.1 seconds, and either time may show a frame late.
  expect seen[1].1 is 21..=22 and first_danced == seen[3].1
  expect seen[4].1 is 100..=101
}
