// The drum and the stairs, as they're seen and handled on the page.
import test_tabs { css, wait }
import ./audience { cards, is_solid, shapes, take_seat, teach }

with test_tabs

test "each button brings its prop out beneath her, shows that it's out, and puts it away" {
  tab = take_seat()
  (button, x) = each(("Drum", 70.0), ("Stairs", 120.0))
  for is_out in [false, true, false] {
    expect tab.attribute(button, "aria-pressed") == "{is_out}"
    expect is_solid(tab, -92.0, 128.0) == is_out
    if is_out { expect is_solid(tab, x, 10.0) and is_solid(tab, -x, 10.0) }
    tab.click(button)
    wait(500ms)
  }

  expect cards(tab).is_empty()
}

test "dropped flat across both props, she learns a Grand Finale" {
  tab = take_seat()
  tab.click("Drum")
  tab.click("Stairs")
  teach(tab, "Drop her flat")
  (floor, drum, stairs) = shapes(tab)
  expect cards(tab)[0] == "Grand Finale" and floor == 1 and drum >= 4 and stairs == 5
}
