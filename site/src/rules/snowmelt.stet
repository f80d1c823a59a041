// The streams that run into a mountain spring.
import ./grid { Touched, cell_count }
import ./vector { Vector }

// A tongue of icy water reaches from the stream's `mouth`, on the bank, to its `tip`.
pub data Stream { mouth: Vector, tip: Vector }

const greatest_half_width = 36.0

// `part` runs from 0 at the mouth to 1 at the tip. The tongue swells, and then rounds off.
pub fn half_width(part: F64) -> F64 {
  from_widest = (part - 0.46) / 0.54
  square = from_widest * from_widest
  greatest_half_width * max(1.0 - square * square, 0.0).sqrt()
}

// How icy the tongue is at a place, from 1 along its spine to 0 at its edge and beyond.
pub fn Stream.chill_at(self, place: Vector) -> F64 {
  (spine, offset) = (@tip - @mouth, place - @mouth)
  room = half_width(offset.dot(spine) / spine.dot(spine))
  aside = offset.dot(spine.turned()).abs() / spine.length()
  if aside < room { 1.0 - (aside * aside) / (room * room) } else { 0.0 }
}

pub fn chill_at(streams: [Stream], place: Vector) -> F64 {
  streams.sum(stream => stream.chill_at(place))
}

// The cells in the tongues, each weighted by how icy it is.
pub fn icy_cells(streams: [Stream]) -> List<Touched> {
  List
    .filled_by(cell_count, index => grid.nth_cell(index))
    .map(cell => Touched { cell, weight: chill_at(streams, cell.center()) })
    .filter(touched => touched.weight > 0.0)
}

// A place is at least this far from the tongue.
pub fn Stream.gap_to(self, place: Vector) -> F64 {
  place.distance_to(place.nearest_between(@mouth, @tip)) - greatest_half_width
}

test "a tongue is iciest along its spine, and ends at its tip and its sides" {
  stream = Stream { mouth: Vector {}, tip: Vector { x: 200.0 } }
  expect [0.0, 100.0, 199.0].all(x => stream.chill_at(Vector { x }) == 1.0)
  expect stream.chill_at(Vector { x: 92.0, y: -18.0 }) == 0.75
  expect stream.chill_at(Vector { x: 92.0, y: 36.0 }) == 0.0
  expect stream.chill_at(Vector { x: 201.0 }) == 0.0
}
