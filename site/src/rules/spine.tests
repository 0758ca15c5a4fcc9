const room = Room { half_width: 400.0, height: 600.0 }

test "a bead that's flung away is pulled back to its neighbor" {
  var proposed = List.filled(bead_count, xy(0.0, -100.0))
  proposed[10] = xy(F64.infinity(), 5000.0)
  expect Spine(room, proposed).beads[10] == xy(190.0, 0.0)
}

test "she survives physics that has blown up" {
  spine = Spine(room, List.filled(bead_count, xy(F64.nan(), F64.nan())))
  expect spine.beads.all(bead => bead == xy(-400.0, -600.0))
}
