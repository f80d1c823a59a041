// A place or a velocity, in the units of the picture, with y pointing down.
pub data Vector { x: F64 = 0.0, y: F64 = 0.0 }
pub Vector is vector

pub fn Vector.from_angle(angle: F64) -> Vector { Vector { x: angle.cos(), y: angle.sin() } }

pub fn Vector.angle(self) -> F64 { @y.atan2(@x) }
pub fn Vector.length(self) -> F64 { (@x * @x + @y * @y).sqrt() }
pub fn Vector.distance_to(self, other: Vector) -> F64 { (other - self).length() }

// A vector of zero has no direction, and stays as it is.
pub fn Vector.with_length(self, length: F64) -> Vector {
  if @length() == 0.0 { self } else { self * (length / @length()) }
}

pub fn Vector.at_most(self, length: F64) -> Vector { @with_length(min(@length(), length)) }

expect Vector { x: 3.0, y: 4.0 }.at_most(10.0) == Vector { x: 3.0, y: 4.0 }
expect Vector { x: 6.0, y: 8.0 }.at_most(5.0) == Vector { x: 3.0, y: 4.0 }
expect Vector {}.with_length(5.0) == Vector {}
