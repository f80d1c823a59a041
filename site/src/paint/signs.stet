// Lays out the signs on the first screen, so that each is whole and plainly points at its thing.
// Each has an ideal place, and moves as little as it can from there to be in the clear.
import ../rules/grid
import ../rules/shore
import ../rules/troop { Monkey }
import ../rules/vector { Vector }
import ./shapes { Area, Circle }
import ./tags { Landmarks, Ruler, name_area, tag_area, vent_rim }

// A tag, with a line from its middle to `tip`, which is on the rim of the thing that it names.
pub data Sign { words: Text, tag: Area, tip: Vector }

// The three things that a new player has to find. The youngster's tag is right below her, and needs
// no line.
pub data Signs { vent: Sign, seat: Sign, youngster_tag: Area }

pub const youngster_words = "You"

// A sign's letters are this much larger than a name's.
pub const sign_scale = 1.15

// The best seat's gold ring is within this distance of its middle.
const seat_rim = 44.0

// This much of a sign's line has to show, and one that's longer than this is hard to follow.
const shortest_line = 14.0
const longest_line = 250.0

// A tag keeps this far from the picture's edges, to be well clear of its round corners.
const edge_margin = 20.0

data UnplacedSign { words: Text, ideal_tag: Area, target: Circle }

// What a sign and its line have to keep off.
data Obstacles { areas: List<Area>, circles: List<Circle> }

pub fn lay_out(landmarks: Landmarks, start_button: Area?, name_size: F64, ruler: Ruler) -> Signs {
  size = name_size * sign_scale
  monkeys = landmarks.monkeys
  youngster_tag = tag_area(below_youngster(monkeys[0], size), youngster_words, size, ruler)
  var areas = monkeys[1..].map(it => name_area(it, it.position, landmarks, name_size, ruler))
  areas.push(youngster_tag)
  if start_button is some(area) { areas.push(area) }

  (vent, seat) = unplaced_signs(landmarks, size, ruler)
  (vent_sign, seat_sign) =
    place_both(vent, seat, Obstacles { areas, circles: monkeys.map(outline) })
  Signs { vent: vent_sign, seat: seat_sign, youngster_tag }
}

// Her tag's middle is one letter's height below the ripples round her.
const youngster_depth = 26.0

fn below_youngster(youngster: Monkey, size: F64) -> Vector {
  youngster.position + Vector { y: youngster_depth + size }
}

// An elder's ears and ripples reach a little beyond her size. The youngster is smaller, but her
// fruit stands well above her head.
const outline_scale = 1.3
const youngster_outline = 38.0

fn outline(monkey: Monkey) -> Circle {
  radius = max(outline_scale * monkey.character.size, youngster_outline)
  Circle { center: monkey.position, radius }
}

// The vent and the seat are neighbors on the shore. So ideally their signs stand in the open water,
// and lean away from each other.
fn unplaced_signs(landmarks: Landmarks, size: F64, ruler: Ruler) -> (UnplacedSign, UnplacedSign) {
  vent = Circle { center: landmarks.great_vent, radius: vent_rim }
  seat = Circle { center: landmarks.best_seat_place, radius: seat_rim }
  lean = stretched((seat.center - vent.center).with_length(size), lean_in_letters)
  (
    unplaced("Great vent", offshore(vent.center, size) - lean, vent, size, ruler),
    unplaced("Best seat", offshore(seat.center, size) + lean, seat, size, ruler),
  )
}

fn unplaced(words: Str, center: Vector, target: Circle, size: F64, ruler: Ruler) -> UnplacedSign {
  UnplacedSign { words, ideal_tag: tag_area(center, words, size, ruler), target }
}

// A sign stands far enough out to clear a sitter, and a few letters' heights further for its own
// tag. Tags are wider than they're tall, so each distance is greater across than down.
const sitter_room = Vector { x: 65.0, y: 60.0 }
const tag_room_in_letters = Vector { x: 3.0, y: 2.0 }
const lean_in_letters = Vector { x: 2.7, y: 1.2 }

fn offshore(place: Vector, size: F64) -> Vector {
  inward = (shore.middle - place).with_length(1.0)
  place + stretched(inward, sitter_room + tag_room_in_letters * size)
}

fn stretched(way: Vector, by: Vector) -> Vector { Vector { x: way.x * by.x, y: way.y * by.y } }

fn UnplacedSign.at(self, tag: Area) -> Sign {
  Sign { words: @words, tag, tip: tip_of(tag, @target) }
}

fn tip_of(tag: Area, target: Circle) -> Vector {
  target.center + (tag.center - target.center).with_length(target.radius)
}

// The first has its pick, unless that shuts the second out. If there's no room either way, they
// stay in their ideal places.
fn place_both(first: UnplacedSign, second: UnplacedSign, obstacles: Obstacles) -> (Sign, Sign) {
  if place_in_turn(first, second, obstacles) is some(signs) { return signs }
  if place_in_turn(second, first, obstacles) is some((other, one)) { return (one, other) }
  (first.at(first.ideal_tag), second.at(second.ideal_tag))
}

// Each keeps off the other's target too, and the second keeps off the first.
fn place_in_turn(first: UnplacedSign, second: UnplacedSign, obstacles: Obstacles) -> (Sign, Sign)? {
  (areas, circles) = (obstacles.areas, obstacles.circles)
  sign = try place(first, Obstacles { areas, circles: circles + [second.target] })
  next = Obstacles { areas: areas + sign.footprint(), circles: circles + [first.target] }
  (sign, try place(second, next))
}

const bead_count = 20
const bead_half = Vector { x: 2.0, y: 2.0 }

// The room that a sign takes from the next: its tag, and a string of beads along its line, which
// are too close together for another line to pass between. An exact line would leave a little more
// room, and so would move the signs of some springs.
fn Sign.footprint(self) -> List<Area> {
  way = @tag.center - @tip
  beads = List.filled_by(bead_count, bead => Area {
    center: @tip + way * (F64(bead) / F64(bead_count)),
    half: bead_half,
  })

  [@tag] + beads
}

// The ways in which a tag may be moved, from the least up. They spiral out as a sunflower's seeds
// do, which covers the ground evenly.
const shift_count = 2400
const golden_angle = 2.399963
const shift_spacing = 8.0

fn nth_shift(n: Int) -> Vector {
  Vector.from_angle(golden_angle * F64(n)) * (shift_spacing * F64(n).sqrt())
}

fn place(sign: UnplacedSign, obstacles: Obstacles) -> Sign? {
  for n in 0..shift_count {
    tag = Area { ..sign.ideal_tag, center: sign.ideal_tag.center + nth_shift(n) }
    if has_room(tag, sign.target, obstacles) { return sign.at(tag) }
  }

  none
}

fn has_room(tag: Area, target: Circle, obstacles: Obstacles) -> Bool {
  tip = tip_of(tag, target)
  is_in_picture(tag)
    and tag.distance_to(target.center) > target.radius + shortest_line
    and tag.center.distance_to(tip) < longest_line
    and not obstacles.areas.any(area => area.touches(tag) or area.touches_line(tag.center, tip))
    and obstacles.circles.all(circle => {
      nearest = circle.center.nearest_between(tag.center, tip)
      min(tag.distance_to(circle.center), nearest.distance_to(circle.center)) > circle.radius
    })
}

fn is_in_picture(tag: Area) -> Bool {
  (first, last) = (tag.center - tag.half, tag.center + tag.half)
  min(first.x, first.y) > edge_margin
    and last.x < grid.width - edge_margin
    and last.y < grid.height - edge_margin
}
