import ./helpers { phone }

// Its curtains are between two whole units.
const uneven = Room { half_width: 640.5, height: 580.0 }

test "a prop comes out at center stage, and the two shuffle apart if they'd overlap" {
  expect Props().toggled(:drum) == Props { drum: 0 }
  expect Props { drum: 0 }.toggled(:stairs) == Props { drum: -125, stairs: 125 }
  expect Props { stairs: 0 }.toggled(:drum) == Props { drum: -125, stairs: 125 }
  expect Props { drum: 150 }.toggled(:stairs) == Props { drum: 200, stairs: -50 }
  expect Props { drum: 250 }.toggled(:stairs) == Props { drum: 250, stairs: 0 }
  expect Props { drum: -125, stairs: 125 }.toggled(:drum) == Props { stairs: 125 }
}

test "one prop pushes the other as far as the curtain, and leaves it there" {
  props = Props { drum: -300, stairs: 100 }
  expect props.moved(:drum, -200, uneven) == Props { drum: -200, stairs: 100 }
  expect props.moved(:drum, 0, uneven) == Props { drum: 0, stairs: 250 }
  expect props.moved(:drum, 5000, uneven) == Props { drum: 240, stairs: 490 }
  expect props.moved(:stairs, -5000, uneven) == Props { drum: -540, stairs: -290 }
  expect props.moved(:drum, 5000, uneven).moved(:drum, -5000, uneven)
    == Props { drum: -540, stairs: 490 }
}

test "the curtains of a narrow stage push the props in" {
  expect Props { drum: 240, stairs: 490 }.fitted(phone) == Props { drum: -60, stairs: 190 }
  expect Props { drum: 900, stairs: -850 }.fitted(phone) == Props { drum: 240, stairs: -190 }
  expect Props { drum: -900, stairs: -600 }.fitted(phone) == Props { drum: -240, stairs: 10 }
}

test "the drum is 200 by 50, and the stairs go up and down in treads of 60" {
  props = Props { drum: -100, stairs: 150 }
  heights = [0.0, 50.0, 50.0, 30.0, 60.0, 90.0, 60.0, 30.0, 0.0]
  for i, edge in [-200.0, -100.0, 0.0, 60.0, 120.0, 180.0, 240.0, 300.0] {
    expect props.ground_at(edge - 0.001).height == heights[i]
    expect props.ground_at(edge).height == heights[i + 1]
  }

  expect [-201.0, -1.0, 0.0, 300.0].map(x => props.ground_at(x).surface)
    == [Surface.floor, :drum, :stairs, :floor]
}
