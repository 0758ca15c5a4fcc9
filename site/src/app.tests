import test_tabs { css, open_tab }

test "the stage has a blue sky over a tan floor" with test_tabs {
  tab = open_tab("/")
  bottom = tab.bounding_box(css("#scenery")).height
  sky = tab.color_at(css("#scenery"), 640.0, bottom / 2.0)
  floor = tab.color_at(css("#scenery"), 640.0, bottom - 110.0)
  expect sky.b > sky.r and floor.r > floor.b
}
