// The round rocks that stand in a mountain spring.
import ./vector { Vector }

pub data Boulder { center: Vector, radius: F64 }

// How far a place is from its edge, which is less than 0 inside it.
pub fn Boulder.gap_to(self, place: Vector) -> F64 { @center.distance_to(place) - @radius }

pub fn Boulder.holds(self, place: Vector) -> Bool { @center.distance_to(place) < @radius }

// Whether any of the straight line between two places is inside it.
pub fn Boulder.blocks(self, from: Vector, to: Vector) -> Bool {
  @holds(from) or @holds(to) or @holds(@center.nearest_between(from, to))
}

pub fn is_clear_line(boulders: [Boulder], from: Vector, to: Vector) -> Bool {
  not boulders.any(boulder => boulder.blocks(from, to))
}

// Where a step ends. One that runs into a boulder slips along its edge, and one that would
// still cross a boulder isn't taken.
pub fn step(boulders: [Boulder], from: Vector, to: Vector) -> Vector {
  boulder = boulders.first_where(it => it.blocks(from, to)) else return to
  along = (from - boulder.center).turned().with_length(1.0)
  slipped = from + along * (to - from).dot(along)
  if is_clear_line(boulders, from, slipped) { slipped } else { from }
}
