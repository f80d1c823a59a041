// Finds room for the signs on the first screen, so that each is whole and plainly points at its
// thing.
import ../rules/grid
import ../rules/vector { Vector }

// `half` is half of its width and its height.
pub data Area { center: Vector, half: Vector }

// A tag with a line to `tip`.
pub data Sign { words: Text, tag: Area, tip: Vector }

// Something in the picture, which is all within `radius` of its middle.
pub data Sight { center: Vector, radius: F64 }

// This leaves room for the dot at a sign's tip.
const margin = 5.0

// This much of a sign's line has to show, and one that's longer than this is hard to follow.
const shortest_line = 14.0
const longest_line = 250.0

// The ways in which a sign may be moved, from the least up. They spiral out as a sunflower's seeds
// do.
const shift_count = 2400

fn nth_shift(n: Int) -> Vector { Vector.from_angle(2.399963 * F64(n)) * (8.0 * F64(n).sqrt()) }

pub fn Area.touches(self, other: Area) -> Bool {
  (apart, room) = (other.center - @center, @half + other.half)
  apart.x.abs() < room.x + margin and apart.y.abs() < room.y + margin
}

fn Area.touches_line(self, from: Vector, to: Vector) -> Bool {
  way = (to - from) / 2.0
  across = way.turned().with_length(1.0)
  room = @half.x * across.x.abs() + @half.y * across.y.abs()
  @touches(Area { center: from + way, half: Vector { x: way.x.abs(), y: way.y.abs() } })
    and (@center - from).dot(across).abs() < room + margin
}

pub fn Area.distance_to(self, place: Vector) -> F64 {
  apart = place - @center
  Vector { x: max(apart.x.abs() - @half.x, 0.0), y: max(apart.y.abs() - @half.y, 0.0) }.length()
}

// A sign that has yet to be placed: where its tag would best go, and the thing that it names.
pub data Draft { words: Text, tag: Area, thing: Sight }

// Its line ends on the thing's rim.
fn Draft.sign(self) -> Sign { Sign { words: @words, tag: @tag, tip: tip_of(@tag, @thing) } }

// Places two signs off the `tags`, the `sights` and each other. The first has its pick, unless that
// shuts the second out. If there's no room either way, they stay where they are.
pub fn place_both(first: Draft, second: Draft, tags: [Area], sights: [Sight]) -> (Sign, Sign) {
  if place_in_turn(first, second, tags, sights) is some(signs) { return signs }
  (other, one) = place_in_turn(second, first, tags, sights) else (second.sign(), first.sign())
  (one, other)
}

fn place_in_turn(first: Draft, second: Draft, tags: [Area], sights: [Sight]) -> (Sign, Sign)? {
  sign = try place(first, tags, sights + [second.thing])

  // These are too close together for the second line to pass between them.
  line = List.filled_by(20, step => Area {
    center: sign.tip + (sign.tag.center - sign.tip) * (F64(step) / 20.0),
    half: Vector { x: 2.0, y: 2.0 },
  })

  (sign, try place(second, tags + [sign.tag] + line, sights + [first.thing]))
}

// Moves a tag as little as it can, until it and its line are in the clear.
fn place(draft: Draft, tags: [Area], sights: [Sight]) -> Sign? {
  for n in 0..shift_count {
    tag = Area { ..draft.tag, center: draft.tag.center + nth_shift(n) }
    if has_room(tag, draft.thing, tags, sights) { return Draft { ..draft, tag }.sign() }
  }

  none
}

fn has_room(tag: Area, thing: Sight, tags: [Area], sights: [Sight]) -> Bool {
  tip = tip_of(tag, thing)
  is_in_picture(tag)
    and tag.distance_to(thing.center) > thing.radius + shortest_line
    and tag.center.distance_to(tip) < longest_line
    and not tags.any(other => other.touches(tag) or other.touches_line(tag.center, tip))
    and sights.all(sight => {
      nearest = sight.center.nearest_between(tag.center, tip)
      min(tag.distance_to(sight.center), nearest.distance_to(sight.center)) > sight.radius
    })
}

fn tip_of(tag: Area, thing: Sight) -> Vector {
  thing.center + (tag.center - thing.center).with_length(thing.radius)
}

// This keeps well clear of the picture's round corners.
fn is_in_picture(tag: Area) -> Bool {
  (first, last) = (tag.center - tag.half, tag.center + tag.half)
  first.x > 20.0 and first.y > 20.0 and last.x < grid.width - 20.0 and last.y < grid.height - 20.0
}
