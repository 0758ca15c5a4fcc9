// The drum and the stairs. Each is modeled with its origin on the floor, under its middle.
import browser
import ../rules/geometry { Vector, xy }
import ../rules/props { Prop, drum_height, half_depth, tread_heights, tread_width }
import ./clay { Clay, hand_cut, plank, press_thumb }
import ./pen { cream, glow, gold, hsl, ink }

pub const drum_blue = hsl(214.0, 66.0, 52.0)
pub const wood = hsl(16.0, 56.0, 50.0)

pub fn model_drum(clay: Clay) {
  (half, top) = (F64(Prop.drum.half_width) - 3.0, -drum_height)
  glow(clay.pen, xy(6.0, 8.0), half + 22.0, 26.0, ink, 0.5)

  // These go from left to right round the front of the drum, and back again.
  bulge = half_depth * 4.0 / 3.0
  rightward = "c0 {bulge} {2.0 * half} {bulge} {2.0 * half} 0"
  leftward = "c0 {bulge} {-2.0 * half} {bulge} {-2.0 * half} 0"
  behind = "c0 {-bulge} {-2.0 * half} {-bulge} {-2.0 * half} 0"
  clay.slab(Path2D("M{-half} {top} H{half} V0 {leftward} Z"), drum_blue, 9.0, casts_shadow: false)
  for x in [-62.0, 0.0, 62.0] { press_thumb(clay.pen, xy(x, -10.0), drum_blue) }
  lacing = "M-93 -38 L-78 6 L-47 -30 L-31 14 L0 -28 L31 14 L47 -30 L78 6 L93 -38"
  clay.snake(Path2D(lacing), cream, 4.5)
  clay.snake(Path2D("M{-half} -2 {rightward}"), gold, 8.0)
  skin = Path2D("M{-half} {top} {rightward} {behind} Z")
  clay.slab(skin, hsl(42.0, 62.0, 82.0), 3.0, casts_shadow: false)
  press_thumb(clay.pen, xy(-34.0, top), hsl(42.0, 62.0, 78.0))
  clay.snake(skin, gold, 7.0)
}

pub fn model_stairs(clay: Clay) {
  half = F64(Prop.stairs.half_width)
  glow(clay.pen, xy(6.0, 12.0), half + 18.0, 22.0, ink, 0.5)
  var corners: List<Vector> = [xy(half, half_depth), xy(-half, half_depth)]
  for i, height in tread_heights {
    left = tread_width * F64(i) - half
    corners.extend([xy(left, -height), xy(left + tread_width, -height)])
  }

  clay.slab(hand_cut(corners), wood, 7.0, casts_shadow: false)
  for i, height in tread_heights {
    left = tread_width * F64(i) - half
    if height > 30.0 { press_thumb(clay.pen, xy(left + 30.0, 38.0 - height), wood) }
    tread = plank(left, -height - 13.0, left + tread_width, 13.0 - height)
    clay.slab(tread, hsl(27.0, 70.0, 70.0), 4.0)
  }
}
