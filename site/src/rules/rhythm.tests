import ./helpers { rhythm_of, step }

test "a rhythm starts at its first tap, and keeps the gaps and the order" {
  heard = rhythm_of([(30, 9), (42, 2), (42, 1), (100, 9)])
  expect heard.taps.map(tap => tap.at) == [0, 12, 12, 70]
  expect heard.steps_at(12) == [step(2), step(1)]
  expect heard.steps_at(13).is_empty()
  expect heard.length() == 70
}

test "silence has no taps and no length" {
  expect rhythm_of([]).taps.is_empty()
  expect rhythm_of([]).length() == 0
}
