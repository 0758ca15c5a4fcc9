// The little clay theater. It's painted once for each size of window.
import browser
import ../rules/camera { Camera, apron }
import ../rules/geometry { xy }
import ./clay { Clay, hand_cut, lump, plank, star, wobble }
import ./lettering { paint_title }
import ./pen { cream, glow, gold, hsl, ink }

const back_of_floor = -62.0
const front_of_floor = 62.0
const night = hsl(200.0, 48.0, 27.0)

// These go from back to front.
pub type Layer =
  | sky
  | hills
  | bushes
  | floor
  | spotlight
  | left_curtain
  | right_curtain
  | valance
  | footlights

pub fn Layer.paint(self, clay: Clay, camera: Camera) {
  (right, top) = (camera.right(), camera.top())
  match self {
    :sky => paint_sky(clay, right, top)
    :hills => paint_hills(clay, right)
    :bushes => paint_bushes(clay, right)
    :floor => paint_floor(clay, right)
    :spotlight => {
      glow(clay.pen, xy(0.0, -130.0), 620.0, 340.0, hsl(60.0, 80.0, 80.0), 0.13)
      glow(clay.pen, xy(0.0, 4.0), 560.0, 66.0, cream, 0.3)
    }
    :left_curtain => paint_curtain(clay, camera, -1.0)
    :right_curtain => paint_curtain(clay, camera, 1.0)
    :valance => paint_valance(clay, right, top)
    :footlights => paint_footlights(clay, right)
  }
}

// Evenly spaced places that cover the stage's width, with one at the center.
fn across(right: F64, gap: F64) -> List<F64> {
  each_side = (right / gap).to_int_clamped(0, 200) + 1
  List.filled_by(2 * each_side + 1, i => F64(i - each_side) * gap)
}

fn paint_sky(clay: Clay, right: F64, top: F64) {
  pen = clay.pen
  pen.fill_style = night.css()
  pen.fill_rect(-right, top, 2.0 * right, apron - top)
  pen.fill_style = clay.grain
  pen.fill_rect(-right, top, 2.0 * right, apron - top)
  for row in 0..((-top - 250.0) / 125.0).to_int_clamped(1, 20) {
    for x in across(right, 150.0) {
      seed = x + F64(row) * 7.0
      center = xy(x + 50.0 * wobble(seed), -295.0 - 120.0 * F64(row) + 34.0 * wobble(seed + 1.0))
      clay.slab(star(center, 13.0 + 5.0 * wobble(seed + 2.0)), hsl(46.0, 55.0, 62.0), 3.0)
      clay.ball(center + xy(66.0, 50.0 * wobble(seed + 3.0)), 3.0, hsl(190.0, 35.0, 58.0))
    }
  }
}

fn paint_hills(clay: Clay, right: F64) {
  for x in across(right, 370.0) {
    hill = lump(xy(x + 110.0, -60.0), 260.0, 125.0 + 30.0 * wobble(x))
    clay.slab(hill, hsl(188.0, 42.0, 25.0), 10.0)
  }
}

fn paint_bushes(clay: Clay, right: F64) {
  for x in across(right, 210.0) {
    bush = lump(xy(x, -50.0), 135.0, 58.0 + 18.0 * wobble(x + 3.0))
    clay.slab(bush, hsl(174.0, 38.0, 27.0), 9.0)
  }
}

fn paint_floor(clay: Clay, right: F64) {
  pen = clay.pen
  pen.fill_style = hsl(22.0, 45.0, 28.0).css()
  pen.fill_rect(-right, back_of_floor + 3.0, 2.0 * right, apron - back_of_floor)
  for x in across(right, 104.0) {
    (from, to) = (x - 51.5, x + 51.5)
    board = hand_cut([
      xy(from, back_of_floor),
      xy(to, back_of_floor),
      xy(to * 1.3, front_of_floor + 8.0),
      xy(from * 1.3, front_of_floor + 8.0),
    ])
    clay.slab(board, hsl(30.0 + 3.0 * wobble(x), 56.0, 59.0 + 3.0 * wobble(x + 1.0)), 3.0)
  }

  glow(pen, xy(0.0, back_of_floor), right * 2.0, 36.0, ink, 0.22)
}

// Each fold is a sausage of clay, which is pinched where the cord goes round it.
fn paint_curtain(clay: Clay, camera: Camera, side: F64) {
  (edge, top) = (camera.room().half_width, camera.top())
  folds = ((camera.right() - edge) / 15.0).to_int_clamped(0, 80) + 2
  flare = edge * 0.14
  for fold in 0..folds {
    head = side * (edge - flare + F64(fold) * 34.0)
    waist = side * (edge + 6.0 + F64(fold) * 15.0)
    hem = side * (edge - 22.0 + F64(fold) * 24.0)
    outline = "M{head} {top} C{head} -330 {waist} -260 {waist} -180 Q{hem} -90 {hem} 14"
      + " q{side * 16.0} 24 {side * 38.0} 0 L{waist + side * 30.0} -180"
      + " C{waist + side * 34.0} -260 {head + side * 50.0} -330 {head + side * 50.0} {top} Z"
    clay.slab(Path2D(outline), hsl(305.0, 36.0, 35.0 + 2.0 * wobble(F64(fold))), 11.0)
  }

  knot = xy(side * (edge + 6.0), -176.0)
  clay.snake(Path2D("M{knot.x} {knot.y} q{side * 30.0} 8 {side * 70.0} -16"), gold, 11.0)
  for strand in [-7.0, 7.0, 0.0] {
    clay.snake(Path2D("M{knot.x} {knot.y} l{strand} 42"), gold, 7.0)
  }

  clay.ball(knot, 11.0, gold)
}

fn paint_valance(clay: Clay, right: F64, top: F64) {
  for x in across(right, 124.0) {
    clay.slab(lump(xy(x, top + 60.0), 70.0, 36.0), hsl(305.0, 36.0, 37.0), 11.0)
  }

  clay.slab(plank(-right - 30.0, top - 30.0, right + 30.0, top + 66.0), hsl(296.0, 34.0, 26.0), 8.0)
  for x in across(right, 15.0) { clay.snake(Path2D("M{x} {top + 69.0} l12 -5"), gold, 8.0) }
  paint_title(clay, xy(0.0, top + 32.0))
}

fn paint_footlights(clay: Clay, right: F64) {
  lip = plank(-right - 30.0, front_of_floor, right + 30.0, apron + 30.0)
  clay.slab(lip, hsl(296.0, 34.0, 26.0), 8.0)
  for x in across(right, 110.0) {
    center = xy(x, front_of_floor + 22.0)
    clay.ball(center, 12.0, hsl(36.0, 70.0, 48.0))
    clay.ball(center, 8.0, hsl(50.0, 100.0, 86.0))
    glow(clay.pen, center, 36.0, 32.0, gold, 0.25)
  }
}
