// The title, in letters that are rolled from clay.
import browser
import ../rules/geometry { Vector, xy }
import ./clay { Clay, wobble }
import ./pen { cream, gold, placed }

const title = "TAP LESSONS for a CENTIPEDE"

// Each letter's width, and its strokes as an SVG path. A capital is 30 high.
table glyph(letter: Char) -> (F64, Str) {
  'A'  => (29.0, "M0 30 L10 0 L21 30 M4 21 H17")
  'C'  => (29.0, "M20 4 C-6 -12 -6 42 20 26")
  'D'  => (30.0, "M1 0 V30 C28 31 28 -1 1 0")
  'E'  => (27.0, "M17 0 H1 V30 H17 M1 15 H13")
  'I'  => (15.0, "M3 0 V30")
  'L'  => (26.0, "M1 0 V30 H17")
  'N'  => (31.0, "M1 30 V0 L20 30 V0")
  'O'  => (33.0, "M11 0 C-4 0 -4 30 11 30 C27 30 27 0 11 0")
  'P'  => (28.0, "M1 30 V0 C25 -2 25 20 1 18")
  'S'  => (28.0, "M17 3 C2 -7 -7 10 9 15 C26 20 15 38 0 27")
  'T'  => (28.0, "M0 0 H21 M10 0 V30")
  'a'  => (21.0, "M13 16 C-4 6 -4 38 13 26 M13 14 V30")
  'f'  => (17.0, "M13 3 Q4 0 4 12 V30 M0 15 H11")
  'o'  => (22.0, "M7 14 C-2 14 -2 30 7 30 C17 30 17 14 7 14")
  'r'  => (15.0, "M1 14 V30 M1 22 Q4 12 11 15")
  else => (17.0, "")
}

pub fn paint_title(clay: Clay, center: Vector) {
  var width = 0.0
  for letter in title.chars { width += glyph(letter).0 }
  var x = center.x - width / 2.0
  for letter in title.chars {
    (advance, strokes) = glyph(letter)
    (color, thickness) = if letter is 'A'..='Z' { (cream, 8.0) } else { (gold, 5.5) }
    placed(clay.pen, xy(x + 4.0, center.y - 15.0 + 2.0 * wobble(x)), 0.07 * wobble(x + 1.0), () => {
      clay.snake(Path2D(strokes), color, thickness)
    })

    x += advance
  }
}
