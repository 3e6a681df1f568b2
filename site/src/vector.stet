import ./keyboard { Spot, quarters_per_key }

// A position or a step in the plane, with y pointing down.
pub data Vector { x: F64 = 0.0, y: F64 = 0.0 }
pub Vector is vector

// Where a spot is on the keyboard, in whole keys.
pub fn Vector.at(spot: Spot) -> Vector {
  Vector { x: F64(spot.x), y: F64(spot.y) } / F64(quarters_per_key)
}

pub fn Vector.toward(angle: F64) -> Vector { Vector { x: angle.cos(), y: angle.sin() } }

pub fn Vector.length(self) -> F64 { @x.hypot(@y) }

// Angles are in radians, clockwise from the right.
pub fn Vector.angle(self) -> F64 { @y.atan2(@x) }

pub fn Vector.turned(self, angle: F64) -> Vector {
  Vector { x: @x * angle.cos() - @y * angle.sin(), y: @x * angle.sin() + @y * angle.cos() }
}
