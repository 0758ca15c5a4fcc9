import ./helpers { rhythm_of }

fn summary_of(taps: [(Int, Int)]) -> Text {
  Score { id: 1, title: "", rhythm: rhythm_of(taps), is_learned: true }.summary()
}

test "a summary counts the taps, and gives their time if there are several" {
  expect summary_of([(0, 3)]) == "1 tap"
  expect summary_of([(0, 3), (0, 4)]) == "2 taps at once"
  expect summary_of([(0, 3), (60, 4)]) == "2 taps in 0.3 s"
}
