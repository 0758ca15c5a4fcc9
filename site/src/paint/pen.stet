// Colors, and short ways to draw plain shapes.
import browser
import math { tau }
import ../rules/geometry { Vector, xy }

pub type Pen = CanvasRenderingContext2D

pub data Color { hue: F64, saturation: F64, lightness: F64 }

pub fn hsl(hue: F64, saturation: F64, lightness: F64) -> Color {
  Color { hue, saturation, lightness }
}

pub fn Color.css(self, lighter: F64 = 0.0, alpha: F64 = 1.0) -> Text {
  "hsl({@hue} {@saturation}% {@lightness + lighter}% / {alpha.to_fixed(3)})"
}

pub const cream = hsl(42.0, 80.0, 90.0)
pub const gold = hsl(42.0, 88.0, 60.0)
pub const ink = hsl(280.0, 28.0, 15.0)

pub fn fill_oval(pen: Pen, center: Vector, across: F64, down: F64, color: Str) {
  pen.fill_style = color
  pen.begin_path()
  pen.ellipse(center.x, center.y, across, down, 0, 0, tau)
  pen.fill()
}

pub fn stroke_curve(pen: Pen, from: Vector, bend: Vector, to: Vector, width: F64, color: Str) {
  pen.stroke_style = color
  pen.line_width = width
  pen.begin_path()
  pen.move_to(from.x, from.y)
  pen.quadratic_curve_to(bend.x, bend.y, to.x, to.y)
  pen.stroke()
}

// A soft pool of color that fades to nothing at its edge.
pub fn glow(pen: Pen, center: Vector, across: F64, down: F64, color: Color, alpha: F64) {
  placed(pen, center, 0.0, () => {
    pen.scale(across, down)
    light = pen.create_radial_gradient(0, 0, 0.3, 0, 0, 1)
    light.add_color_stop(0, color.css(alpha: alpha))
    light.add_color_stop(1, color.css(alpha: 0.0))
    pen.fill_style = light
    pen.fill_rect(-1, -1, 2, 2)
  })
}

// Draws with the origin moved and turned, and then puts the pen back as it was.
pub fn placed(pen: Pen, origin: Vector, angle: F64, draw: fn()) {
  pen.save()
  pen.translate(origin.x, origin.y)
  pen.rotate(angle)
  draw()
  pen.restore()
}

// `path` is written as in SVG.
pub fn stroke_path(pen: Pen, path: Str, width: F64, color: Str) {
  pen.stroke_style = color
  pen.line_width = width
  pen.stroke(Path2D(path))
}

// A small ball of clay that's quick enough to draw in every frame.
pub fn pellet(pen: Pen, center: Vector, radius: F64, color: Color) {
  for (size, lighter) in [(1.0, -17.0), (0.86, -3.0), (0.5, 4.0)] {
    middle = center - xy(0.4, 0.6) * radius * (1.0 - size)
    fill_oval(pen, middle, radius * size, radius * size, color.css(lighter: lighter))
  }
}
