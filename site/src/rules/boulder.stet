// The round rocks that stand in a mountain spring.
import ./vector { Vector }

pub data Boulder { center: Vector, radius: F64 }

// How far a place is from its edge, which is less than 0 inside it.
pub fn Boulder.gap_to(self, place: Vector) -> F64 { @center.distance_to(place) - @radius }

pub fn Boulder.holds(self, place: Vector) -> Bool { @center.distance_to(place) < @radius }

// Whether any of the straight line between two places is inside it.
pub fn Boulder.blocks(self, from: Vector, to: Vector) -> Bool {
  @holds(from) or @holds(to) or @holds(@center.nearest_between(from, to))
}

pub fn is_clear_line(boulders: [Boulder], from: Vector, to: Vector) -> Bool {
  not boulders.any(boulder => boulder.blocks(from, to))
}
