import ./helpers { rhythm_of }

test "a fifth accident pushes out the first" {
  var routine = Routine()
  for pair in 0..5 { routine.learn(rhythm_of([(0, pair)])) }
  expect routine.lessons.map(lesson => lesson.id) == [2, 3, 4, 5]
  expect routine.lessons[0].rhythm == rhythm_of([(0, 1)])
  routine.forget(1)
  expect routine.lessons.map(lesson => lesson.id) == [2, 4, 5]
}

fn style_of(count: Int, tap: fn(Int) -> (Int, Int)) -> Style {
  Lesson { id: 1, rhythm: rhythm_of(List.filled_by(count, i => tap(i))) }.style()
}

test "a lesson is named for how it sounds" {
  expect style_of(10, i => (i, i)) == :stomp
  expect style_of(10, i => (i * 4, i)) == :shuffle
  expect style_of(10, i => (i * 15, i)) == :roll
  expect style_of(10, i => (i * 15, 9 - i)) == :roll
  expect style_of(10, i => (i * 15, i * 3 % 10)) == :stagger
  expect style_of(20, i => (i * 15, i % 10)) == :gallop
}
