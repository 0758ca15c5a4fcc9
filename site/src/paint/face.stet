// Her face, her antennae and her hat. In the helpers, the origin is the middle of her head.
import browser
import math { pi }
import ../rules/figure { Antenna, Figure, bow_depth }
import ../rules/geometry { Vector, arch, heading, limited, xy }
import ../rules/mood { Mood, Mouth, mood_of }
import ../rules/world { World }
import ./pen { Pen, cream, fill_oval, hsl, ink, pellet, placed, stroke_curve, stroke_path }
import ./sprites { Sprites, skin }

const lipstick = hsl(335.0, 62.0, 42.0)
const blush = hsl(345.0, 85.0, 74.0)
const eye_radius = 15.0

pub fn draw_head(pen: Pen, sprites: Sprites, world: World, figure: Figure, pointer: Vector?) {
  mood = mood_of(world)
  target = if mood == :suspicious { figure.red_shoe() } else { pointer else figure.head }
  gaze = limited((target - figure.head) * 0.04, 6.5)
  turn = figure.turn
  placed(pen, figure.head, figure.nod, () => {
    for antenna in figure.antennae { draw_antenna(pen, antenna) }
    sprites.head.stamp(pen)
    draw_hat(pen, sprites, world, turn)
    pen.translate(turn * (if mood == :suspicious { -6.0 } else { 8.0 }), 0)
    for side in [-1.0, 1.0] {
      fill_oval(pen, xy(side * 26.0, 13.0), 8.5, 6.5, blush.css(alpha: 0.85))
      rolling = heading(world.seconds() * 13.0 * side) * 6.0
      placed(pen, xy(side * 15.5, -10.0), 0.0, () => {
        pen.scale(side, 1)
        draw_eye(pen, mood, xy(side, 1.0) * (if mood == :dizzy { rolling } else { gaze }))
      })
    }

    placed(pen, xy(0.0, 20.0), 0.0, () => draw_mouth(pen, mood.mouth))
  })
}

fn draw_antenna(pen: Pen, antenna: Antenna) {
  Antenna { root, bend, tip } = antenna
  stroke_curve(pen, root, bend, tip, 7.0, skin.css(lighter: -18.0))
  stroke_curve(pen, root - 0.9, bend - 0.9, tip - 0.9, 3.6, skin.css())
  pellet(pen, tip, 9.5, blush)
}

// Her hat lags behind when she falls, pops up when she has her idea, and is raised for a bow.
fn draw_hat(pen: Pen, sprites: Sprites, world: World, turn: F64) {
  idea = if world.show.act == :inspired { arch(world.show.progress(), 0.0, 0.6) } else { 0.0 }
  bow = bow_depth(world.show)
  lift = (world.body.velocities[0].y * 0.04).clamp(0.0, 40.0) + 40.0 * idea + 36.0 * bow
  placed(
    pen,
    xy(-3.0 * turn, -40.0 - lift),
    turn * (0.6 * bow - 0.12),
    () => sprites.hat.stamp(pen),
  )
}

// This is the right eye, with its lashes on the outside. The left is its mirror image.
fn draw_eye(pen: Pen, mood: Mood, gaze: Vector) {
  if mood.eyelids == 1.0 {
    return stroke_path(pen, "M-10 4 Q0 -9 11 4 M11 4 l6 -3 M7 0 l5 -6", 3.2, ink.css())
  }

  stroke_path(pen, "M11 -9 l8 -4 M7 -12 l6 -7", 2.6, ink.css())
  pellet(pen, xy(0.0, 0.0), eye_radius, hsl(50.0, 30.0, 94.0))
  radius = if mood is :alarmed | :dizzy { 4.2 } else { 7.0 }
  pupil = gaze + xy(0.0, 7.0 * mood.eyelids)
  fill_oval(pen, pupil, radius, radius, ink.css())
  fill_oval(pen, pupil - radius * 0.35, radius * 0.33, radius * 0.33, "white")
  if mood.eyelids == 0.0 { return }
  spread = (1.0 - 2.0 * mood.eyelids).acos()
  pen.begin_path()
  pen.arc(0, 0, eye_radius + 0.6, -pi / 2.0 - spread, -pi / 2.0 + spread)
  pen.fill_style = hsl(278.0, 46.0, 64.0).css()
  pen.fill()
}

fn draw_mouth(pen: Pen, mouth: Mouth) {
  match mouth {
    :smile => stroke_path(pen, "M-14 -3 Q0 13 14 -3", 5.0, lipstick.css())
    :wobble => stroke_path(pen, "M-14 3 q5 -7 9 0 t9 0 t9 0", 4.5, lipstick.css())
    :pout => stroke_path(pen, "M-8 4 Q0 -1 9 2", 5.0, lipstick.css())
    :gasp => draw_lips(pen, "M0 -7 C12 -7 12 15 0 15 C-12 15 -12 -7 0 -7", ink.css())
    :grin => {
      draw_lips(pen, "M-16 -5 Q0 -1 16 -5 C14 20 -14 20 -16 -5", ink.css())
      fill_oval(pen, xy(0.0, 8.5), 7.0, 3.8, blush.css())
    }
    :grimace => {
      draw_lips(pen, "M-12 -5 H12 C21 -5 21 10 12 10 H-12 C-21 10 -21 -5 -12 -5", cream.css())
      stroke_path(pen, "M-8 -3 v11 M0 -3 v11 M8 -3 v11", 1.3, ink.css(alpha: 0.6))
    }
  }
}

fn draw_lips(pen: Pen, outline: Str, inside: Str) {
  pen.fill_style = inside
  pen.fill(Path2D(outline))
  stroke_path(pen, outline, 3.6, lipstick.css())
}
