// The surface of well handled clay, as a tile of light and shade that can lie over any color.
import math { tau }
import random { Rng }

pub const tile_size = 512

// Returns the tile's red, green, blue and opacity, a pixel at a time.
pub fn pixels() -> List<u8> {
  heights = relief()
  var bytes = List<u8>()
  for y in 0..tile_size {
    for x in 0..tile_size {
      // The light comes from the top left.
      slope = heights[cell(x + 1, y + 1)] - heights[cell(x, y)]
      tone: u8 = if slope > 0.0 { 255 } else { 0 }
      bytes.extend([tone, tone, tone, u8((slope.abs() * 42.0).to_int_clamped(0, 60))])
    }
  }

  bytes
}

fn relief() -> List<F64> {
  var rng = random.new(7)
  var heights = List.filled(tile_size * tile_size, 0.0)
  for _ in 0..46 { press(edit heights, edit rng, 62.0, 9.0, 0.0) }
  for _ in 0..15 { press(edit heights, edit rng, 46.0, 6.0, 0.3) }
  for _ in 0..900 { press(edit heights, edit rng, 4.0, 0.3, 0.0) }
  heights
}

// Presses an oval hollow somewhere. If it has ridges, it's a thumbprint.
fn press(edit heights: List<F64>, edit rng: Rng, size: F64, depth: F64, ridges: F64) {
  (left, top) = (rng.below(tile_size), rng.below(tile_size))
  angle = rng.float() * tau
  (cos, sin) = (angle.cos(), angle.sin())
  radius = size * (0.7 + 0.5 * rng.float())
  span = radius.to_int_clamped(1, tile_size)
  for y in -span..=span {
    for x in -span..=span {
      along = F64(x) * cos + F64(y) * sin
      across = (F64(y) * cos - F64(x) * sin) * 1.4
      distance = (along * along + across * across).sqrt()
      if distance >= radius { continue }
      bowl = 1.0 - (distance / radius).powi(2)
      whorl = (distance * 1.15 + (along * 0.13).sin() * 1.5).sin()
      heights[cell(left + x, top + y)] += whorl * ridges * bowl - depth * bowl * bowl
    }
  }
}

// The tile wraps round, so that it has no seams.
fn cell(x: Int, y: Int) -> Int { y.floor_mod(tile_size) * tile_size + x.floor_mod(tile_size) }
