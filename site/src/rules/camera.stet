// Fits the stage to a window of any shape. A wide one gets a wide stage, and a phone a tall one.
import ./geometry { Vector, xy }
import ./spine { Room }

// How much of the stage shows below the line that she stands on.
pub const apron = 104.0

// The size of the canvas, in CSS pixels.
pub data Camera { width: F64, height: F64 } where width >= 1.0 and height >= 1.0

// Pixels to a stage unit.
pub fn Camera.zoom(self) -> F64 { min(@width / 780.0, @height / 660.0) }

pub fn Camera.right(self) -> F64 { @width / @zoom() / 2.0 }

pub fn Camera.top(self) -> F64 { apron - @height / @zoom() }

pub fn Camera.room(self) -> Room {
  Room {
    half_width: (@right() - 50.0).max_ignoring_nan(340.0).min_ignoring_nan(1000.0),
    height: (-@top()).max_ignoring_nan(500.0).min_ignoring_nan(1400.0),
  }
}

pub fn Camera.to_stage(self, x: F64, y: F64) -> Vector {
  xy(x, y) / @zoom() + xy(-@right(), @top())
}

expect Camera { width: 1280.0, height: 660.0 }.to_stage(640.0, 556.0) == xy(0.0, 0.0)
expect Camera { width: 390.0, height: 552.0 }.to_stage(0.0, 0.0) == xy(-390.0, -1000.0)
expect Camera { width: 390.0, height: 552.0 }.room() == Room { half_width: 340.0, height: 1000.0 }
