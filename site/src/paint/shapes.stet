// The plain shapes by which words are kept off each other and off what's in the picture.
import ../rules/vector { Vector }

// An upright rectangle. `half` is half of its width and its height.
pub data Area { center: Vector, half: Vector }

pub data Circle { center: Vector, radius: F64 }

// Things that are nearer than this count as touching, which leaves room for the dot at a sign's
// tip.
const margin = 5.0

pub fn Area.touches(self, other: Area) -> Bool {
  (apart, room) = (other.center - @center, @half + other.half)
  apart.x.abs() < room.x + margin and apart.y.abs() < room.y + margin
}

pub fn Area.touches_line(self, from: Vector, to: Vector) -> Bool {
  way = (to - from) / 2.0
  across = way.turned().with_length(1.0)
  room = @half.x * across.x.abs() + @half.y * across.y.abs()
  @touches(Area { center: from + way, half: Vector { x: way.x.abs(), y: way.y.abs() } })
    and (@center - from).dot(across).abs() < room + margin
}

pub fn Area.distance_to(self, place: Vector) -> F64 {
  apart = place - @center
  Vector { x: max(apart.x.abs() - @half.x, 0.0), y: max(apart.y.abs() - @half.y, 0.0) }.length()
}
