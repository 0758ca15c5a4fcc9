// Places are in stage units. The origin is on the floor at center stage, and y points down.
import math { pi }
import vectors { Vec2 }

pub type Vector = Vec2<F64>

pub fn xy(x: F64, y: F64) -> Vector { Vec2 { x, y } }

pub fn heading(angle: F64) -> Vector { xy(angle.cos(), angle.sin()) }

pub fn angle_of(vector: Vector) -> F64 { vector.y.atan2(vector.x) }

pub fn limited(vector: Vector, length: F64) -> Vector {
  if vector.length() > length { vector.normalize_or_zero() * length } else { vector }
}

pub fn mix(from: F64, to: F64, fraction: F64) -> F64 { from + (to - from) * fraction }

// Eases from 0 to 1 as `value` goes from `from` to `to`.
pub fn ramp(value: F64, from: F64, to: F64) -> F64 {
  fraction = ((value - from) / (to - from)).clamp(0.0, 1.0)
  fraction * fraction * (3.0 - 2.0 * fraction)
}

// Rises from 0 to 1 and falls again as `value` goes from `from` to `to`.
pub fn arch(value: F64, from: F64, to: F64) -> F64 {
  if from < value < to { (pi * (value - from) / (to - from)).sin() } else { 0.0 }
}
