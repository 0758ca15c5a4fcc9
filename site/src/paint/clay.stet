// Makes shapes look like plasticine. This is slow, so it's for pictures that are painted once.
import browser
import math { tau }
import ../rules/geometry { Vector, heading, xy }
import ./pen { Color, Pen, ink, placed }
import ./texture { tile_size }

// `density` is how many of the canvas's pixels there are to a stage unit.
pub data Clay { pen: Pen, density: F64, grain: CanvasPattern }

pub fn Clay.new(pen: Pen, density: F64, tile: HTMLCanvasElement) -> Clay {
  grain = pen.create_pattern(tile, "repeat") else panic("the tile has no pixels")
  grain.set_transform(a: 0.8, d: 0.8)
  Clay { pen, density, grain }
}

// Wipes a canvas, and sets it up to show the part of the stage that starts at `corner`.
pub fn prepare(canvas: HTMLCanvasElement, corner: Vector, size: Vector, density: F64) -> Pen {
  canvas.width = (size.x * density).ceil()
  canvas.height = (size.y * density).ceil()
  pen = canvas.get_context("2d") else panic("this browser can't draw on a canvas")
  pen.scale(density, density)
  pen.translate(-corner.x, -corner.y)
  pen.line_cap = :round
  pen.line_join = :round
  pen
}

// A browser that restarts its graphics wipes a canvas, and with it all that `prepare` set up. This
// can be asked at any time afterward, even of a canvas that isn't in the document.
pub fn is_wiped(pen: Pen) -> Bool { pen.line_cap != :round }

// These are slow to work out, and unlike a canvas they outlast the browser's graphics.
pub fn grain_pixels() -> ImageData { ImageData(Uint8ClampedArray(texture.pixels()), tile_size) }

pub fn grain_tile(pixels: ImageData) -> HTMLCanvasElement {
  canvas = document.create_element("canvas")
  pen = prepare(canvas, xy(0.0, 0.0), xy(F64(tile_size), F64(tile_size)), 1.0)
  pen.put_image_data(pixels, 0, 0)
  canvas
}

// A flat piece with rounded edges. Its outline mustn't cross itself.
pub fn Clay.slab(self, outline: Path2D, color: Color, thickness: F64, casts_shadow: Bool = true) {
  pen = @pen
  pen.save()
  if casts_shadow {
    @shade(ink.css(alpha: 0.5), thickness * 0.7, thickness * 1.3)
  }

  pen.fill_style = color.css()
  pen.fill(outline)

  // The edges are rounded by having all that's outside the outline cast light and shade into it.
  pen.clip(outline)
  outside = Path2D(outline)
  outside.rect(-9000, -9000, 18000, 18000)
  @shade(color.css(lighter: -24.0, alpha: 0.85), -thickness * 0.7, thickness * 1.2)
  pen.fill(outside, :evenodd)
  @shade(color.css(lighter: 20.0, alpha: 0.75), thickness * 0.5, thickness * 0.8)
  pen.fill(outside, :evenodd)
  pen.restore()
  pen.fill_style = @grain
  pen.fill(outline)
}

pub fn Clay.ball(self, center: Vector, radius: F64, color: Color) {
  @slab(lump(center, radius, radius), color, radius * 0.4)
}

// A rolled sausage of clay, laid along a line.
pub fn Clay.snake(self, line: Path2D, color: Color, width: F64) {
  pen = @pen
  for layer in 0..6 {
    height = F64(layer) / 5.0
    placed(pen, xy(-0.1, -0.17) * width * height, 0.0, () => {
      if layer == 0 { @shade(ink.css(alpha: 0.6), width * 0.35, width * 0.5) }
      pen.line_width = width * (1.0 - 0.76 * height)
      pen.stroke_style = color.css(lighter: 27.0 * height.sqrt() - 20.0)
      pen.stroke(line)
    })
  }

  pen.line_width = width
  pen.stroke_style = @grain
  pen.stroke(line)
}

// A canvas measures shadows in its own pixels, however it has been scaled.
fn Clay.shade(self, color: Str, offset: F64, blur: F64) {
  pen = @pen
  pen.shadow_color = color
  pen.shadow_offset_x = offset * 0.6 * @density
  pen.shadow_offset_y = offset * @density
  pen.shadow_blur = blur * @density
}

// A number from -1 to 1 that looks random, and is always the same for a seed.
pub fn wobble(seed: F64) -> F64 {
  ((seed * 12.9898 + 1.0).sin() * 43758.5453).floor_mod(2.0) - 1.0
}

// An oval that was rolled by hand.
pub fn lump(center: Vector, across: F64, down: F64, seed: F64 = 0.0) -> Path2D {
  rounded(List.filled_by(11, i => {
    bulge = 1.04 + 0.04 * wobble(seed + center.x + center.y + F64(i))
    center + heading(F64(i) * tau / 11.0) * xy(across, down) * bulge
  }))
}

// A closed outline that curves past each of these corners.
pub fn rounded(corners: [Vector]) -> Path2D {
  outline = Path2D()
  start = corners[corners.size - 1].mix(corners[0], 0.5)
  outline.move_to(start.x, start.y)
  for i, corner in corners {
    end = corner.mix(corners[(i + 1) % corners.size], 0.5)
    outline.quadratic_curve_to(corner.x, corner.y, end.x, end.y)
  }

  outline.close_path()
  outline
}

// An outline with these corners, whose sides were cut by an unsteady hand.
pub fn hand_cut(corners: [Vector]) -> Path2D {
  var points = List<Vector>()
  for i, corner in corners {
    next = corners[(i + 1) % corners.size]
    pieces = ((next - corner).length() / 26.0).to_int_clamped(3, 200)
    for piece in 0..pieces {
      point = corner.mix(next, F64(piece) / F64(pieces))
      points.push(point + xy(wobble(point.x + point.y), wobble(point.x - point.y)) * 1.2)
    }
  }

  rounded(points)
}

pub fn plank(left: F64, top: F64, right: F64, bottom: F64) -> Path2D {
  hand_cut([xy(left, top), xy(right, top), xy(right, bottom), xy(left, bottom)])
}

pub fn star(center: Vector, radius: F64) -> Path2D {
  hand_cut(List.filled_by(10, i => {
    center
      + heading(F64(i) * tau / 10.0 + center.x) * radius * (if i % 2 == 0 { 1.15 } else { 0.52 })
  }))
}

// A thumbprint is rings of broken grooves, each with a lit edge.
pub fn press_thumb(pen: Pen, center: Vector, color: Color) {
  pen.line_width = 1.0
  for ring in 1..=7 {
    radius = F64(ring) * 2.9
    start = 3.0 * wobble(color.hue + radius)
    for (shift, lighter) in [(0.8, 22.0), (0.0, -22.0)] {
      pen.stroke_style = color.css(lighter: lighter, alpha: 0.62 - 0.05 * F64(ring))
      pen.begin_path()
      at = center + shift
      pen.ellipse(at.x, at.y, radius, radius * 0.78, color.hue, start, start + 5.2)
      pen.stroke()
    }
  }
}
