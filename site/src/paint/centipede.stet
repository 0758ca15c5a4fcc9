// Draws her body, from the far legs to the near ones.
import browser
import ../rules/body { bead_radius }
import ../rules/figure { Figure, Segment, Shoe }
import ../rules/geometry { Vector, angle_of, heading, ramp, xy }
import ../rules/props { Props }
import ../rules/red_shoe { red_pair }
import ./pen { Color, Pen, placed, stroke_curve }
import ./sprites { Sprites, Sprite, pair_color, skin }

pub fn draw_centipede(pen: Pen, sprites: Sprites, figure: Figure, props: Props, facing: F64) {
  segments = figure.segments
  for segment in segments { draw_shadow(pen, segment.center, props, sprites.shadow) }
  draw_shadow(pen, figure.head, props, sprites.shadow)
  for pair, segment in reverse segments {
    in_shade = Color { ..pair_color(pair), lightness: 38.0, saturation: 35.0 }
    draw_leg(pen, segment.center, segment.far, in_shade, sprites.shoe, facing * 0.9)
  }

  draw_neck(pen, segments[0].center, figure.head, pair_color(0), skin)
  for pair in 1..segments.size {
    (behind, ahead) = (segments[pair].center, segments[pair - 1].center)
    draw_neck(pen, behind, ahead, pair_color(pair), pair_color(pair - 1))
  }

  for pair, segment in reverse segments { draw_bead(pen, segment, sprites.beads[pair]) }
  for pair, segment in segments {
    if pair != red_pair {
      draw_leg(pen, hip(segment), segment.near, pair_color(pair), sprites.shoe, facing)
    }
  }

  rascal = segments[red_pair]
  draw_leg(pen, hip(rascal), rascal.near, pair_color(red_pair), sprites.red_shoe, facing * 1.25)
}

fn hip(segment: Segment) -> Vector {
  segment.center
    + (segment.near.sole - segment.center).normalize_or_zero() * 24.0 * girth(segment.stretch)
}

// Plasticine gets thinner as it gets longer.
fn girth(stretch: F64) -> F64 { stretch.pow(-1.15) }

fn draw_shadow(pen: Pen, caster: Vector, props: Props, sprite: Sprite) {
  ground = props.ground_at(caster.x)
  placed(pen, xy(caster.x + 6.0, 3.0 - ground.height), 0.0, () => {
    // A whole shadow would hang over the edge of a prop.
    if ground.surface != :floor { pen.scale(0.5, 0.5) }
    pen.global_alpha = 1.0 - 0.75 * ramp(-caster.y, 60.0, 620.0)
    sprite.stamp(pen)
  })
}

// The bead is stretched along her spine but not turned, so that its light stays at the top left.
fn draw_bead(pen: Pen, segment: Segment, sprite: Sprite) {
  placed(pen, segment.center, 0.0, () => {
    pen.scale(1.0 + 0.42 * segment.squash, 1.0 - 0.45 * segment.squash)
    pen.rotate(segment.angle)
    pen.scale(segment.stretch.pow(0.45), min(girth(segment.stretch), 1.15))
    pen.rotate(-segment.angle)
    sprite.stamp(pen)
  })
}

// The strand between two beads shows when she's stretched, with their colors smeared along it.
fn draw_neck(pen: Pen, from: Vector, to: Vector, from_color: Color, to_color: Color) {
  length = max((to - from).length(), 1.0)
  half_width = max(bead_radius * 0.62 * girth(max(length / 50.0, 1.0)), 5.0)
  placed(pen, from, angle_of(to - from), () => {
    for (size, lighter) in [(1.0, -14.0), (0.55, 0.0)] {
      smear = pen.create_linear_gradient(length * 0.3, 0, length * 0.7, 0)
      smear.add_color_stop(0, from_color.css(lighter: lighter))
      smear.add_color_stop(1, to_color.css(lighter: lighter))
      end = half_width * size
      pen.fill_style = smear
      pen.begin_path()
      pen.move_to(0, -end)
      pen.quadratic_curve_to(length / 2.0, -0.3 * end, length, -end)
      pen.line_to(length, end)
      pen.quadratic_curve_to(length / 2.0, 0.3 * end, 0, end)
      pen.fill()
    }
  })
}

// `size` scales the shoe, and is negative if it points left.
fn draw_leg(pen: Pen, from: Vector, shoe: Shoe, color: Color, sprite: Sprite, size: F64) {
  scale = xy(size, size.abs())
  ankle = shoe.sole + xy(-7.0, -21.0).rotate(heading(shoe.tilt)) * scale
  slack = max(50.0 - (ankle - from).length(), 0.0)
  knee = from.mix(ankle, 0.5) + xy(size.sign() * (4.0 + slack * 0.55), 0.0)
  stroke_curve(pen, from, knee, ankle, 10.0, color.css(lighter: -16.0))
  stroke_curve(pen, from - 1.2, knee - 1.2, ankle - 1.2, 5.5, color.css(lighter: -3.0))
  placed(pen, shoe.sole, 0.0, () => {
    pen.scale(scale.x, scale.y)
    pen.rotate(shoe.tilt)
    sprite.stamp(pen)
  })
}
