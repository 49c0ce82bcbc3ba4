import math { pi, tau }

// A position or a movement in meters. x runs from the home bank to the village, and y downstream.
pub data Vector { x: F64 = 0.0, y: F64 = 0.0 }
pub Vector is vector

// A vector of length 1. An angle of 0 points at the village, and a quarter turn points downstream.
pub fn Vector.toward(angle: F64) -> Vector {
  claim result.x.abs() <= 1.0 and result.y.abs() <= 1.0

  Vector { x: held_between(angle.cos(), -1.0, 1.0), y: held_between(angle.sin(), -1.0, 1.0) }
}

// The prover knows nothing of a sine, not even that it's a number, so `clamp` wouldn't give it a
// range. This does.
pub fn held_between(value: F64, low: F64, high: F64) -> F64 {
  claim if low <= high { low <= result <= high }
  claim if low <= value <= high { result == value }

  value.max_ignoring_nan(low).min_ignoring_nan(high)
}

pub fn Vector.length(self) -> F64 { (@x * @x + @y * @y).sqrt() }
pub fn Vector.angle(self) -> F64 { @y.atan2(@x) }

pub fn Vector.distance_to_line(self, from: Vector, to: Vector) -> F64 {
  line = to - from
  offset = self - from
  along = (offset.x * line.x + offset.y * line.y) / (line.x * line.x + line.y * line.y)
  (offset - line * along.clamp(0.0, 1.0)).length()
}

// The shorter turn from one heading to another, which is positive to the right.
pub fn turn_between(from: F64, to: F64) -> F64 { (to - from + pi).floor_mod(tau) - pi }

expect turn_between(0.1, tau - 0.1).is_near(-0.2, 0.001)
expect Vector { x: 2.0, y: 3.0 }.distance_to_line(Vector {}, Vector { x: 4.0 }) == 3.0
expect Vector { x: 7.0, y: 4.0 }.distance_to_line(Vector {}, Vector { x: 4.0 }) == 5.0
