import ./helpers { rhythm_of }
import ./rhythm { Force, Pair, Step }

test "a fifth accident pushes out the first" {
  var routine = Routine()
  for pair in 0..5 { routine.learn(rhythm_of([(0, pair)])) }
  expect routine.lessons.map(lesson => lesson.id) == [2, 3, 4, 5]
  expect routine.lessons[0].rhythm == rhythm_of([(0, 1)])
  routine.forget(1)
  expect routine.lessons.map(lesson => lesson.id) == [2, 4, 5]
}

fn style_of(count: Int, tap: fn(Int) -> (Int, Int)) -> Style {
  Lesson { id: 1, rhythm: rhythm_of(List.filled_by(count, i => tap(i))) }.style()
}

test "a lesson is named for how it sounds" {
  expect style_of(10, i => (i, i)) == :stomp
  expect style_of(10, i => (i * 4, i)) == :shuffle
  expect style_of(10, i => (i * 15, i)) == :roll
  expect style_of(10, i => (i * 15, 9 - i)) == :roll
  expect style_of(10, i => (i * 15, i * 3 % 10)) == :stagger
  expect style_of(20, i => (i * 15, i % 10)) == :gallop
}

test "taps at once are a Huge Stomp just if all ten pairs land, and land hard" (
  force: Force,
  absent: Pair?,
) {
  // An absent pair's neighbor lands twice, so that there are still ten taps.
  pairs = List.filled_by(10, pair => if absent == pair { (pair + 1) % 10 } else { pair })
  var rhythm = Rhythm()
  for pair in pairs { rhythm.hear([Step { pair, force }]) }
  is_huge = absent is none and force >= 60
  expect Lesson { id: 1, rhythm }.style().title
    == if is_huge { "Huge Stomp" } else { "Little Stamp" }
}
