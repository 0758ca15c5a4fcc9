// The pieces that move. Each is modeled once, on a small canvas, and then stamped in every frame.
import browser
import ../rules/body { bead_radius, head_radius }
import ../rules/geometry { Vector, xy }
import ../rules/rhythm { pair_count }
import ./clay { Clay, lump, prepare, press_thumb, star, wobble }
import ./pen { Color, Pen, cream, fill_oval, glow, gold, hsl, ink }
import ./props { model_drum, model_stairs }

pub const skin = hsl(76.0, 62.0, 60.0)
pub const red = hsl(358.0, 92.0, 51.0)

// Each pair has its own color, so that the order of a landing can be seen. None of them is red.
pub fn pair_color(pair: Int) -> Color {
  hues = [44.0, 58.0, 96.0, 142.0, 170.0, 192.0, 214.0, 246.0, 276.0, 312.0]
  hsl(hues[pair], if pair < 2 { 82.0 } else { 60.0 }, 56.0 + F64(pair * pair) / 5.5)
}

// A picture that reaches `reach` units each way from its origin.
pub type Sprite { canvas: HTMLCanvasElement, reach: F64 }

pub fn Sprite.stamp(self, pen: Pen) {
  pen.draw_image(@canvas, -@reach, -@reach, 2.0 * @reach, 2.0 * @reach)
}

// `pens` has the pen of each sprite that's been modeled on it.
pub data Workbench { tile: HTMLCanvasElement, density: F64, pens: List<Pen> = [] }

fn Workbench.model(edit self, reach: F64, shape: fn(Clay)) -> Sprite {
  canvas = document.create_element("canvas")
  pen = prepare(canvas, xy(-reach, -reach), xy(reach, reach) * 2.0, @density)
  shape(Clay(pen, @density, @tile))
  @pens.push(pen)
  Sprite { canvas, reach }
}

pub data Sprites {
  beads: List<Sprite>,
  head: Sprite,
  hat: Sprite,
  shoe: Sprite,
  red_shoe: Sprite,
  shadow: Sprite,
  dent: Sprite,
  star: Sprite,
  glove: Sprite,
  drum: Sprite,
  stairs: Sprite,
}

pub fn Sprites.new(edit bench: Workbench) -> Sprites {
  Sprites {
    beads: List.filled_by(pair_count, pair => bench.model(40.0, clay => model_bead(clay, pair))),
    head: bench.model(56.0, model_head),
    hat: bench.model(56.0, model_hat),
    shoe: bench.model(34.0, clay => model_shoe(clay, hsl(250.0, 16.0, 22.0), cream)),
    red_shoe: bench.model(34.0, clay => model_shoe(clay, red, red)),
    shadow: bench.model(60.0, clay => glow(clay.pen, xy(0.0, 0.0), 60.0, 27.0, ink, 0.22)),
    dent: bench.model(28.0, model_dent),
    star: bench.model(20.0, clay => clay.slab(star(xy(0.0, 0.0), 13.0), gold, 3.0)),
    glove: bench.model(130.0, model_glove),
    drum: bench.model(130.0, model_drum),
    stairs: bench.model(176.0, model_stairs),
  }
}

fn model_bead(clay: Clay, pair: Int) {
  seed = F64(pair) * 17.0
  outline = lump(xy(0.0, 0.0), bead_radius, bead_radius + 2.0, seed: seed)
  clay.slab(outline, pair_color(pair), 12.0, casts_shadow: false)
  press_thumb(clay.pen, xy(3.0 * wobble(seed), 6.0 * wobble(seed + 1.0) - 2.0), pair_color(pair))
}

fn model_head(clay: Clay) {
  clay.slab(lump(xy(0.0, 0.0), head_radius + 2.0, head_radius), skin, 15.0, casts_shadow: false)
}

fn model_hat(clay: Clay) {
  felt = Color { ..ink, lightness: 24.0 }
  clay.slab(Path2D("M-14 0 L-18 -32 Q0 -40 18 -32 L14 0 Z"), felt, 5.0, casts_shadow: false)
  clay.snake(Path2D("M-12 -9 Q0 -6 12 -9"), gold, 8.0)
  clay.snake(Path2D("M-23 -3 Q0 4 23 -3"), felt, 8.0)
}

// The origin is between the finger and the thumb.
fn model_glove(clay: Clay) {
  for finger in ["M24 -70 Q58 -70 62 -50", "M20 -60 Q44 -52 42 -30", "M8 -58 Q28 -32 13 -8"] {
    clay.snake(Path2D(finger), cream, 19.0)
  }

  clay.snake(Path2D("M-10 -60 Q-32 -34 -14 -10"), cream, 21.0)
  clay.slab(lump(xy(4.0, -68.0), 30.0, 27.0), cream, 6.0, casts_shadow: false)
  clay.snake(Path2D("M-17 -96 Q3 -93 22 -98"), gold, 17.0)
}

// A hollow is dark where a bump would be lit. It's opaque, so that dents don't darken each other.
fn model_dent(clay: Clay) {
  floor = hsl(31.0, 52.0, 60.0)
  glow(clay.pen, xy(0.0, 3.0), 28.0, 11.0, cream, 0.8)
  fill_oval(clay.pen, xy(0.0, 0.0), 21.0, 7.5, floor.css(lighter: -15.0))
  glow(clay.pen, xy(2.0, 3.5), 23.0, 9.0, floor, 1.0)
}

// A shoe points right, with its origin under the middle of its sole.
fn model_shoe(clay: Clay, leather: Color, spat: Color) {
  upper = "M-15 -3 Q-19 -14 -14 -22 L-1 -22 Q1 -17 8 -17 C22 -17 23 -3 17 -3 Z"
  clay.slab(Path2D(upper), leather, 4.0, casts_shadow: false)
  clay.slab(
    Path2D("M-15 -13 Q-17 -26 -7 -25 Q1 -26 4 -14 Q-4 -7 -15 -13"),
    spat,
    2.5,
    casts_shadow: false,
  )
  clay.snake(Path2D("M-14 -2 h7 M3 -2 h14"), hsl(210.0, 12.0, 76.0), 4.0)
  fill_oval(clay.pen, xy(11.0, -13.0), 4.0, 1.7, cream.css(alpha: 0.6))
}
