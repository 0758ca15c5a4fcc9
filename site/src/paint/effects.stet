// What goes on round her: dents, props, sparks, stars, speech, and the red shoe's show of
// innocence.
import browser
import math { tau }
import ../rules/figure { Figure, drum_sag, give_of, track }
import ../rules/geometry { Vector, heading, ramp, xy }
import ../rules/mood { her_line }
import ../rules/props { drum_height }
import ../rules/red_shoe { red_pair }
import ../rules/spine { Room }
import ../rules/world { World }
import ./clay { wobble }
import ./pen {
  Color, Pen, cream, fill_oval, glow, gold, hsl, ink, pellet, placed, stroke_curve, stroke_path,
}
import ./sprites { Sprite, Sprites, pair_color, red }

// The clay floor slowly smooths itself out again.
pub fn draw_dents(pen: Pen, sprites: Sprites, world: World) {
  for dent in world.dents {
    depth = ramp(F64(world.now - dent.made_at), 5000.0, 1000.0)
    if depth == 0.0 or dent.x.abs() > world.room.half_width { continue }
    size = 0.7 + 0.5 * dent.strength
    for side in [-1.0, 1.0] {
      placed(pen, xy(dent.x, side * (track + 2.0) + 7.0 * wobble(dent.x)), 0.0, () => {
        pen.global_alpha = depth
        pen.scale(size, size)
        sprites.dent.stamp(pen)
      })
    }
  }
}

pub fn draw_props(pen: Pen, sprites: Sprites, world: World) {
  props = world.props()
  if props.stairs is some(x) {
    placed(pen, xy(F64(x), 0.0), 0.0, () => sprites.stairs.stamp(pen))
  }

  if props.drum is some(x) { draw_drum(pen, sprites, world, F64(x)) }
}

// A beat squashes the whole drum, and leaves a hollow in its skin where the shoes were.
fn draw_drum(pen: Pen, sprites: Sprites, world: World, middle: F64) {
  placed(pen, xy(middle, 0.0), 0.0, () => {
    pen.scale(1, 1.0 - drum_sag(world) / drum_height)
    sprites.drum.stamp(pen)
    for dent in world.drum_dents {
      give = give_of(dent, world.now)
      if give == 0.0 { continue }
      hollow = xy((dent.x - middle).clamp(-55.0, 55.0), 2.0 - drum_height)
      glow(pen, hollow, 40.0, 13.0, hsl(28.0, 50.0, 30.0), 0.7 * give)
    }
  })
}

pub fn draw_effects(pen: Pen, sprites: Sprites, world: World, figure: Figure) {
  for pair, latest in world.latest_taps {
    tap = latest else continue
    (sole, age) = (figure.segments[pair].near.sole, world.now - tap.at)
    draw_sparks(pen, sole, age, pair_color(pair))
    if not world.show.is_performing() { continue }
    match tap.step.surface {
      :floor => {}
      :drum => draw_token(pen, sprites.drum, 0.24, sole, age)
      :stairs => draw_token(pen, sprites.stairs, 0.19, sole, age)
    }
  }

  draw_rascal(pen, world, figure)
  if world.show.act == :dazed {
    for i in 0..4 {
      angle = world.seconds() * 7.0 + F64(i) * tau / 4.0
      orbit = heading(angle) * xy(62.0, 15.0) - xy(0.0, 62.0)
      placed(pen, figure.head + orbit, angle, () => sprites.star.stamp(pen))
    }
  }

  if her_line(world) is some(line) {
    draw_speech(pen, world.room, line, figure.head - xy(figure.turn * 92.0, 36.0), -figure.turn)
  }
}

// Crumbs of clay fly from under a shoe that tapped `age` ticks ago.
fn draw_sparks(pen: Pen, sole: Vector, age: Int, color: Color) {
  if age is not 0..50 { return }
  spread = (F64(age) / 50.0).sqrt()
  for i in 0..5 {
    ray = heading(0.25 + F64(i) * 0.66) * xy(1.0, 0.7)
    (from, to) = (sole + ray * (14.0 + 34.0 * spread), sole + ray * (28.0 + 22.0 * spread))
    stroke_curve(pen, from, from, to, 7.0 - 5.0 * spread, color.css())
  }
}

// When she dances a tap that she learned on a prop, a tiny one pops up under that pair's shoe.
fn draw_token(pen: Pen, sprite: Sprite, size: F64, sole: Vector, age: Int) {
  if age is not 0..70 { return }
  pop = 1.0 + 0.35 * ramp(F64(age), 14.0, 0.0)
  placed(pen, sole + xy(0.0, 27.0), 0.0, () => {
    pen.global_alpha = ramp(F64(age), 70.0, 45.0)
    pen.scale(size * pop, 1.5 * size * pop)
    sprite.stamp(pen)
  })
}

// The red shoe has shifty eyes. When it's caught it looks to heaven, and whistles.
fn draw_rascal(pen: Pen, world: World, figure: Figure) {
  shoe = figure.segments[red_pair].near
  is_innocent = world.red_shoe.is_acting_innocent()
  glance = if is_innocent {
    xy(-0.8, -2.4)
  } else {
    xy(2.4 * (world.seconds() * 1.9).sin().sign(), 0.4)
  }

  placed(pen, shoe.sole, 0.0, () => {
    pen.scale(world.body.facing, 1)
    pen.rotate(shoe.tilt)
    for eye in [xy(7.0, -22.0), xy(18.0, -20.0)] {
      pellet(pen, eye, 6.0, cream)
      fill_oval(pen, eye + glance, 2.8, 2.8, ink.css())
    }

    if is_innocent {
      stroke_path(pen, "M-6 -44 a17 5 0 1 0 34 0 a17 5 0 1 0 -34 0", 4.0, gold.css(lighter: 10.0))
    }
  })

  if world.latest_extra_beat is some(at) { draw_sparks(pen, shoe.sole, world.now - at, red) }

  if is_innocent {
    draw_whistling(pen, shoe.sole, world)
    draw_speech(
      pen,
      world.room,
      "Who, me?",
      shoe.sole - xy(world.body.facing * 26.0, 30.0),
      -world.body.facing,
    )
  }
}

fn draw_whistling(pen: Pen, sole: Vector, world: World) {
  for i in 0..2 {
    age = (world.seconds() * 0.7 + F64(i) / 2.0).floor_mod(1.0)
    drift = xy(world.body.facing * (36.0 + 44.0 * age), -14.0 - 50.0 * age)
    placed(pen, sole + drift, 0.3 * (age * 9.0).sin(), () => {
      pen.global_alpha = ramp(age, 1.0, 0.6)
      stroke_path(pen, "M4 0 V-20 q3 6 9 8", 3.0, cream.css())
      pellet(pen, xy(0.0, 0.0), 5.5, cream)
    })
  }
}

// A bubble whose tail ends at `tip`. It leans to one side, as far as the curtains allow.
fn draw_speech(pen: Pen, room: Room, words: Str, tip: Vector, lean: F64) {
  pen.font = "700 24px ui-rounded, 'Arial Rounded MT Bold', 'Trebuchet MS', system-ui, sans-serif"
  half = pen.measure_text(words).width / 2.0
  limit = room.half_width - half
  center = xy((tip.x + lean * half).clamp(-limit, limit), max(tip.y - 46.0, 30.0 - room.height))
  root = (tip.x + lean * 22.0).clamp(center.x - half + 12.0, center.x + half - 12.0)
  for (drop, color) in [(5.0, cream.css(lighter: -26.0)), (0.0, cream.css())] {
    y = center.y + drop
    stroke_path(pen, "M{center.x - half} {y} H{center.x + half}", 48.0, color)
    pen.fill_style = color
    pen.fill(Path2D("M{root - 18.0} {y} h36 L{tip.x} {tip.y + drop} Z"))
  }

  pen.fill_style = ink.css()
  pen.fill_text(words, center.x - half, center.y + 8.0)
}
