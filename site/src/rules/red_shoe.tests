import ./helpers { rhythm_of, step }

test "the extra beat goes after the end or into a long pause, by turns" {
  rhythm = rhythm_of([(0, 0), (10, 1), (110, 2), (150, 3)])
  expect List.filled_by(4, round => extra_beat(rhythm, round)) == [214, 246, 60, 214]
}

test "the shoe adds one beat to a lesson, unless it's held" {
  is_held = each(false, true)
  var show = Show(), shoe = RedShoe(), beats = 0
  show.throw()
  show.tick([step(0)], true)
  while show.act != :bowing {
    show.tick([], true)
    shoe.tick(is_held)
    if shoe.countdown(show) == 0 { beats += 1 }
  }

  expect beats == if is_held { 0 } else { 1 }
}

test "its innocence wears off" {
  var shoe = RedShoe()
  shoe.tick(true)
  for _ in 0..499 { shoe.tick(false) }
  expect shoe.is_acting_innocent()
  shoe.tick(false)
  expect not shoe.is_acting_innocent()
}
