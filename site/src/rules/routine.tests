import ./helpers { rhythm_of }
import ./rhythm { Force, Pair, Step, Surface }

test "a fifth accident pushes out the first" {
  var routine = Routine()
  for pair in 0..5 { routine.learn(rhythm_of([(0, pair)]), routine.next_to_go()) }
  expect routine.lessons.map(lesson => lesson.id) == [2, 3, 4, 5]
  expect routine.lessons[0].rhythm == rhythm_of([(0, 1)])
  routine.forget(1)
  expect routine.lessons.map(lesson => lesson.id) == [2, 4, 5]
}

fn teach(edit routine: Routine, lessons: Int) {
  for _ in 0..lessons { routine.learn(rhythm_of([(0, 0)]), routine.next_to_go()) }
}

fn listing(routine: Routine) -> Text {
  routine.lessons.map(lesson => "{lesson.id}{if lesson.is_starred { "*" } else { "" }}").join(" ")
}

test "she gives up her oldest lesson that has no star" {
  var routine = Routine()
  teach(edit routine, 4)
  for id in [1, 3] { routine.toggle_star(id) }
  teach(edit routine, 1)
  expect listing(routine) == "1* 3* 4 5"
  teach(edit routine, 1)
  expect listing(routine) == "1* 3* 5 6"
  routine.toggle_star(1)
  teach(edit routine, 1)
  expect listing(routine) == "3* 5 6 7"
}

test "a fourth star is refused until another comes off, so she can always learn" {
  var routine = Routine()
  teach(edit routine, 4)
  for id in 1..=4 { routine.toggle_star(id) }
  expect listing(routine) == "1* 2* 3* 4"
  teach(edit routine, 2)
  expect listing(routine) == "1* 2* 3* 6"
  for id in [2, 6] { routine.toggle_star(id) }
  expect listing(routine) == "1* 2 3* 6*"
}

fn style_of(count: Int, tap: fn(Int) -> (Int, Int)) -> Style {
  Lesson { id: 1, rhythm: rhythm_of(List.filled_by(count, i => tap(i))) }.style()
}

test "a lesson is named for how it sounds" {
  expect style_of(10, i => (i, i)) == :stomp
  expect style_of(10, i => (i * 4, i)) == :shuffle
  expect style_of(10, i => (i * 15, i)) == :roll
  expect style_of(10, i => (i * 15, 9 - i)) == :roll
  expect style_of(10, i => (i * 15, i * 3 % 10)) == :stagger
  expect style_of(20, i => (i * 15, i % 10)) == :gallop
}

test "taps at once are a Huge Stomp just if all ten pairs land, and land hard" (
  force: Force,
  absent: Pair?,
) {
  // An absent pair's neighbor lands twice, so that there are still ten taps.
  pairs = List.filled_by(10, pair => if absent == pair { (pair + 1) % 10 } else { pair })
  var rhythm = Rhythm()
  for pair in pairs { rhythm.hear([Step { pair, force }]) }
  is_huge = absent is none and force >= 60
  expect Lesson { id: 1, rhythm }.style().title
    == if is_huge { "Huge Stomp" } else { "Little Stamp" }
}

test "three taps on a prop name a lesson for it, even if all ten come at once" {
  (booms, knocks, title) = each(
    (2, 2, "Huge Stomp"),
    (3, 2, "Drum Solo"),
    (10, 0, "Drum Solo"),
    (2, 3, "Stair Dance"),
    (3, 3, "Grand Finale"),
  )
  var rhythm = Rhythm()
  for pair in 0..10 {
    surface: Surface = if pair < booms {
      :drum
    } else if pair < booms + knocks {
      :stairs
    } else {
      :floor
    }

    rhythm.hear([Step { pair, force: 80, surface }])
  }

  expect Lesson { id: 1, rhythm }.style().title == title
}

// This is the form that's in people's browsers, so it has to go on being read.
const kept = `{"lessons":[{"id":2,"rhythm":{"taps":[{"at":0,"step":{"pair":9,"force":80}},`
  + `{"at":30,"step":{"pair":4,"force":80}}],"ticks_heard":31}}],"taught":3}`

test "a routine that was kept is read, and its next lesson gets a new id" {
  var routine = read_routine(kept) else panic("it wasn't read")
  expect routine.lessons == [Lesson { id: 2, rhythm: rhythm_of([(0, 9), (30, 4)]) }]
  expect routine.lessons[0].rhythm.taps_on(:floor) == 2
  routine.learn(rhythm_of([(0, 0)]), routine.next_to_go())
  expect routine.lessons.map(lesson => lesson.id) == [2, 4]
}

test "a routine with a damaged part isn't read" {
  (sound, damaged) = each(
    (`"pair":9`, `"pair":10`),
    (`"pair":9`, `"pair":-1`),
    (`"force":80`, `"force":101`),
    (`"force":80`, `"force":80,"surface":"gong"`),
    (`"at":0`, `"at":1`),
    (`"at":30`, `"at":-30`),
    (`"at":30`, `"at":31`),
    (`}}],"ticks`, `}},{"at":29,"step":{"pair":0,"force":80}}],"ticks`),
    (`"ticks_heard":31`, `"ticks_heard":2001`),
    (`[{"id"`, `[{"id":1,"rhythm":{"taps":[],"ticks_heard":0}},{"id"`),
    (`"id":2`, `"id":2,"is_starred":"yes"`),
    (`"taught":3`, `"taught":1`),
    (`"taught":3`, `"taught":9007199254740991`),
    (`,"taught":3`, ""),
  )
  expect read_routine(kept.replace(sound, damaged)) is none
}

test "a routine that's cut short isn't read" {
  for size in 0..kept.size { expect read_routine(kept.first_bytes(size)) is none }
}

fn is_readable(ids: [Int]) -> Bool {
  lessons = ids.map(id => Lesson { id, rhythm: rhythm_of([(0, 0)]) })
  read_routine(json.fill(`{"lessons":?,"taught":9}`, lessons)) is not none
}

test "a routine isn't read if it has five lessons, or two with one id" {
  expect is_readable([1, 2, 3, 4])
  expect not is_readable([1, 2, 3, 4, 5]) and not is_readable([1, 2, 2])
}

test "a routine is read with three stars, but not with four" {
  stars = each(3, 4)
  lessons =
    List.filled_by(4, id => Lesson { id, rhythm: rhythm_of([(0, 0)]), is_starred: id < stars })
  routine = read_routine(json.fill(`{"lessons":?,"taught":9}`, lessons))
  expect routine?.lessons == if stars == 3 { some(lessons) } else { none }
}
