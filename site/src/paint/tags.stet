// How much room a tag takes, and where an elder's name goes. A `size` is the height of letters.
import ../rules/grid
import ../rules/round { Round }
import ../rules/troop { Monkey }
import ../rules/vector { Vector }
import ./shapes { Area }

// Gives the width of some words, in letters of a given size.
pub type Ruler = fn(Str, F64) -> F64

// All that a layout needs to know of a round. The youngster is the first of the monkeys.
pub data Landmarks { best_seat_place: Vector, great_vent: Vector, monkeys: List<Monkey> }

pub fn Landmarks.new(round: Round) -> Landmarks {
  Landmarks {
    best_seat_place: round.best_seat_place(),
    great_vent: round.pool.great_vent(),
    monkeys: round.troop.monkeys,
  }
}

// The great vent's ring of stones is within this distance of its middle.
pub const vent_rim = 16.0

// The tag for these words, which is kept inside the picture.
pub fn tag_area(center: Vector, words: Str, size: F64, ruler: Ruler) -> Area {
  half = Vector { x: ruler(words, size) / 2.0 + size * 0.6, y: size * 0.75 }
  x = center.x.clamp(half.x + 4.0, grid.width - half.x - 4.0)
  Area { center: Vector { x, y: center.y.clamp(size, grid.height - size) }, half }
}

pub fn name_of(monkey: Monkey) -> Text { "{monkey.rank} {monkey.character.title}" }

fn name_below(monkey: Monkey, place: Vector, size: F64, ruler: Ruler) -> Area {
  center = place + Vector { y: monkey.character.size + size * 0.7 }
  tag_area(center, name_of(monkey), size, ruler)
}

// The other places for a name: above its elder, leaning to either side, and then beside her. 1 is
// just clear of her.
const other_name_places: List<(F64, F64)> = [
  (0.0, -1.0), (-0.4, -1.0), (0.4, -1.0), (-0.7, -0.85), (0.7, -0.85), (-1.0, -0.2), (1.0, -0.2),
]

// A name goes below its elder. But in large letters, a sitter's could hide the great vent there,
// whose sign would then seem to point at her. That one moves.
pub fn name_area(
  monkey: Monkey,
  place: Vector,
  landmarks: Landmarks,
  size: F64,
  ruler: Ruler,
) -> Area {
  below = name_below(monkey, place, size, ruler)
  if monkey.seat is none or below.distance_to(landmarks.great_vent) > vent_rim { return below }

  others = landmarks.monkeys[1..]
    .filter(it => it.seat is not none and it.seat != monkey.seat)
    .map(it => name_below(it, it.position, size, ruler))
  reach = below.half + Vector { x: 1.0, y: 1.1 } * monkey.character.size
  for (x, y) in other_name_places {
    tag = tag_area(place + Vector { x: x * reach.x, y: y * reach.y }, name_of(monkey), size, ruler)

    // The picture's edge may have pushed it back over her.
    is_clear = tag.distance_to(place) > 0.9 * monkey.character.size
      and tag.distance_to(landmarks.great_vent) > vent_rim
      and not others.any(other => other.touches(tag))
    if is_clear { return tag }
  }

  below
}
