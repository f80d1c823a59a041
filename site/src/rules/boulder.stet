// The round rocks that stand in a mountain spring.
import ./vector { Vector }

pub data Boulder { center: Vector, radius: F64 }

// How far a place is from its edge, which is less than 0 inside it.
pub fn Boulder.gap_to(self, place: Vector) -> F64 { @center.distance_to(place) - @radius }

pub fn Boulder.holds(self, place: Vector) -> Bool { @center.distance_to(place) < @radius }

// Whether any of the straight line between two places is inside it.
pub fn Boulder.blocks(self, from: Vector, to: Vector) -> Bool {
  @holds(from) or @holds(to) or @holds(@center.nearest_between(from, to))
}

pub fn is_clear_line(boulders: [Boulder], from: Vector, to: Vector) -> Bool {
  not boulders.any(boulder => boulder.blocks(from, to))
}

// What the claims mean by outside. It's spelled out, so that no one slip can change both it and the
// code.
pub spec fn is_outside(boulders: [Boulder], place: Vector) -> Bool {
  every boulder in boulders {
    (across, down) = (place.x - boulder.center.x, place.y - boulder.center.y)
    not ((across * across + down * down).sqrt() < boulder.radius)
  }
}

// Either she stays where she is, or she goes by a clear line to a place outside them all.
pub spec fn is_safe_step(boulders: [Boulder], from: Vector, to: Vector) -> Bool {
  identical(from, to) or (is_clear_line(boulders, from, to) and is_outside(boulders, to))
}

// Where a step ends. One that runs into a boulder slips along its edge, and one that would
// still cross a boulder isn't taken.
pub fn step(boulders: [Boulder], from: Vector, to: Vector) -> Vector {
  claim is_safe_step(boulders, from, result)
  claim if to == from { result == from }
  claim if is_clear_line(boulders, from, to) { identical(result, to) }

  boulder = boulders.first_where(it => it.blocks(from, to)) else return to
  if to == from { return from }

  along = (from - boulder.center).turned().with_length(1.0)
  slipped = from + along * (to - from).dot(along)
  if is_clear_line(boulders, from, slipped) { slipped } else { from }
}
