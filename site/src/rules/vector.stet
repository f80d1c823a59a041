// A place or a velocity, in the units of the picture, with y pointing down.
pub data Vector { x: F64 = 0.0, y: F64 = 0.0 }
pub Vector is vector

pub fn Vector.from_angle(angle: F64) -> Vector { Vector { x: angle.cos(), y: angle.sin() } }

pub fn Vector.angle(self) -> F64 { @y.atan2(@x) }
pub fn Vector.length(self) -> F64 { (@x * @x + @y * @y).sqrt() }
pub fn Vector.distance_to(self, other: Vector) -> F64 { (other - self).length() }
pub fn Vector.dot(self, other: Vector) -> F64 { @x * other.x + @y * other.y }

// A quarter turn clockwise.
pub fn Vector.turned(self) -> Vector { Vector { x: -@y, y: @x } }

// The nearest place to this one on the straight line between two others.
pub fn Vector.nearest_between(self, from: Vector, to: Vector) -> Vector {
  way = to - from
  along = (self - from).dot(way)
  if along <= 0.0 { return from }
  if along >= way.dot(way) { to } else { from + way * (along / way.dot(way)) }
}

// A vector of zero has no direction, and stays as it is.
pub fn Vector.with_length(self, length: F64) -> Vector {
  if @length() == 0.0 { self } else { self * (length / @length()) }
}

pub fn Vector.at_most(self, length: F64) -> Vector { @with_length(min(@length(), length)) }

expect Vector { x: 3.0, y: 4.0 }.at_most(10.0) == Vector { x: 3.0, y: 4.0 }
expect Vector { x: 6.0, y: 8.0 }.at_most(5.0) == Vector { x: 3.0, y: 4.0 }
expect Vector {}.with_length(5.0) == Vector {}
