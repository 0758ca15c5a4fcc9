import json
import ./helpers { step }
import ./routine { read_routine }

// Throws her, and has her land with these footfalls, a list for each tick.
fn crash(edit show: Show, ticks: [List<Step>]) {
  show.throw()
  for footfalls in ticks { show.tick(footfalls, false) }
  show.tick([], true)
}

// A show whose lessons are one tap each, by pair 0, then pair 1, and so on.
fn show_of(lessons: Int) -> Show {
  var show = Show()
  for pair in 0..lessons { crash(edit show, [[step(pair)]]) }
  show
}

// The next things that she does, with a number for each tap.
fn watch(edit show: Show, count: Int) -> Text {
  var seen = List<Text>()
  while seen.size < count {
    show.tick([], true)
    for danced in show.steps() { seen.push("{danced.pair}") }
    if show.act == :bowing and show.clock == 0 { seen.push("bow") }
  }

  seen.join(" ")
}

test "she dances any crash back tick for tick" (first: Step, rest: List<List<Step>>) {
  var show = Show(), ticks: List<List<Step>> = [[first]]
  ticks.extend(rest)
  crash(edit show, ticks)
  while show.steps().is_empty() { show.tick([], true) }
  for footfalls in ticks {
    expect show.steps() == footfalls
    show.tick([step(3)], true)
  }
}

test "the newest lesson comes by itself, and then the whole routine loops" {
  var show = show_of(3)
  expect watch(edit show, 10) == "2 bow 0 1 2 bow 0 1 2 bow"
}

test "catching her before she lands teaches nothing" {
  var show = Show()
  show.throw()
  show.catch_her()
  expect show.act == :waiting
  show = show_of(2)
  show.throw()
  show.catch_her()
  expect watch(edit show, 3) == "0 1 bow"
}

// Throws her, and catches her after this many taps.
fn fumble(edit show: Show, taps: Int) {
  show.throw()
  for pair in 0..taps { show.tick([step(7 + pair)], false) }
  show.catch_her()
}

test "catching her after three taps teaches those three" {
  var show = Show()
  fumble(edit show, 3)
  expect watch(edit show, 4) == "7 8 9 bow"
}

test "catching her after one or two taps is like catching her in midair" {
  taps = each(1, 2)
  var show = Show()
  fumble(edit show, taps)
  expect show.act == :waiting
  show = show_of(4)
  fumble(edit show, taps)
  expect watch(edit show, 5) == "0 1 2 3 bow"
}

test "one or two taps are learned if nobody interrupts them" {
  var show = Show()
  crash(edit show, [[step(7)]])
  crash(edit show, [[step(8)], [step(9)]])
  show.catch_her()
  expect watch(edit show, 7) == "8 9 bow 7 8 9 bow"
}

test "she carries on when a lesson is forgotten in the middle of the routine" {
  (id, expected) = each((1, "2 bow 1 2"), (2, "2 bow 0 2"), (3, "bow 0 1 bow"), (9, "2 bow 0 1"))
  var show = show_of(3)
  expect watch(edit show, 4) == "2 bow 0 1"
  show.forget(id)
  expect watch(edit show, 4) == expected
}

test "forgetting her only lesson leaves her waiting" {
  var show = show_of(1)
  show.forget(1)
  expect show.act == :waiting
}

test "a show that opens with a routine dances it from the top" {
  var show = Show(show_of(3).routine)
  expect watch(edit show, 8) == "0 1 2 bow 0 1 2 bow"
}

test "a crash that runs out its ten seconds is learned, and can be kept" {
  var show = Show()
  show.throw()
  while show.act == :tumbling { show.tick([step(0)], false) }
  expect show.routine.lessons[0].rhythm.taps.size == 2000
  expect read_routine(json.encode(show.routine)) == show.routine
}

fn ids(show: Show) -> List<Int> { show.routine.lessons.map(lesson => lesson.id) }

// She has four lessons with a star on the first, and is this many taps into a crash.
fn mid_crash(taps: Int) -> Show {
  var show = show_of(4)
  show.toggle_star(1)
  show.throw()
  for pair in 0..taps { show.tick([step(pair)], false) }
  show
}

test "a star that changes in a crash counts until a card has made way" {
  (taps, id, kept) = each(
    (2, 1, [2, 3, 4, 5]),
    (2, 2, [1, 2, 4, 5]),
    (3, 1, [1, 3, 4, 5]),
    (3, 3, [1, 3, 4, 5]),
    // The lesson that has made way has no button, but even a late star saves it.
    (3, 2, [1, 2, 4, 5]),
  )
  var show = mid_crash(taps)
  show.toggle_star(id)
  show.tick([], true)
  expect ids(show) == kept
}

test "forgetting a lesson in a crash spares the one that had made way" {
  var show = mid_crash(3)
  show.forget(1)
  show.catch_her()
  expect ids(show) == [2, 3, 4, 5]
}

test "stars that go on and off at any tick change no tap of her dance" (presses: List<(u8, u8)>) {
  var plain = show_of(4), starred = show_of(4)
  for (id, ticks) in presses {
    starred.toggle_star(1 + id % 4)
    for _ in 0..ticks {
      plain.tick([], true)
      starred.tick([], true)
      expect (starred.act, starred.steps()) == (plain.act, plain.steps())
    }
  }
}

// Another page makes a change to her routine, and this show hears of it.
fn elsewhere(edit show: Show, change: fn(edit Show)) {
  var other = Show(show.routine)
  change(edit other)
  show.adopt(other.routine)
}

test "after a change from elsewhere she carries on, unless the lesson that she's on has gone" {
  (id, expected) = each((1, "2 bow 1 2"), (2, "0 2 bow 0"), (3, "bow 0 1 bow"))
  var show = show_of(3)
  expect watch(edit show, 4) == "2 bow 0 1"
  elsewhere(edit show, other => other.forget(id))
  expect watch(edit show, 4) == expected
}

test "a crash is learned after a lesson that another page learns meanwhile" {
  var show = mid_crash(each(2, 3))
  elsewhere(edit show, other => crash(edit other, [[step(9)]]))
  show.tick([], true)
  expect ids(show) == [1, 4, 5, 6] and show.routine.lessons[3].rhythm == show.landing
}

test "a star from elsewhere changes which card makes way just as one from here does" {
  var here = mid_crash(each(2, 3))
  var there = copy here
  id = each(1, 2, 3)
  here.toggle_star(id)
  elsewhere(edit there, other => other.toggle_star(id))
  expect there == here
}
