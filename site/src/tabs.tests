// Her one routine, as several pages share it.
import test_tabs { becomes_true, wait }
import ./audience { happens_soon, reload, teach }
import ./lettered { cross, first_visit, gallops, playbill, star, teach_lessons, visit_with }

with test_tabs

test "what's starred, taught or forgotten in one tab is so in the other, and after a reload" {
  set_time_limit(240s)
  first = first_visit()
  teach_lessons(first, 4)
  second = first_visit()
  second.hide()
  first.click(star("A"))
  first.hide()
  second.show()
  teach(second, "Whip her tail")
  first.show()
  for tab in [first, second] { expect playbill(tab) == "A* C D E" }
  first.click(cross("C"))
  second.click(star("E"))
  for tab in [first, second] {
    reload(tab)
    expect playbill(tab) == "A* D E*"
  }
}

test "a crash spares a lesson that another window stars after its card has made way" {
  set_time_limit(240s)
  (first, second) = (visit_with(gallops()), first_visit())
  second.click("Whip her tail")
  expect happens_soon(() => second.is_visible("Crash!"))
  expect playbill(second) == "B C D Crash!"
  first.click(star("A"))
  wait(100ms)
  expect playbill(second) == "A* C D Crash!"
  expect becomes_true(5s, () => second.is_visible("Rattling Roll"))
  for tab in [first, second] { expect playbill(tab) == "A* C D E" }
}
