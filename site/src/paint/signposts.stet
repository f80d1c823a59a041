// Finds room for the signs on the first screen, so that none covers a name tag.
import ../rules/grid
import ../rules/vector { Vector }

// `half` is half of its width and its height.
pub data Area { center: Vector, half: Vector }

// A tag with a line to `tip`.
pub data Sign { words: Text, tag: Area, tip: Vector }

// This is more than the radius of the dot at a sign's tip.
const margin = 5.0

// The ways in which a sign may be moved, from the least up. They spiral out as a sunflower's seeds
// do.
const shifts: List<Vector> = List.filled_by(900, i => {
  Vector.from_angle(2.399963 * F64(i)) * (10.0 * F64(i).sqrt())
})

fn Area.touches(self, other: Area) -> Bool {
  (apart, room) = (other.center - @center, @half + other.half)
  apart.x.abs() < room.x + margin and apart.y.abs() < room.y + margin
}

fn Area.touches_line(self, from: Vector, to: Vector) -> Bool {
  way = (to - from) / 2.0
  across = way.turned().with_length(1.0)
  room = @half.x * across.x.abs() + @half.y * across.y.abs()
  @touches(Area { center: from + way, half: Vector { x: way.x.abs(), y: way.y.abs() } })
    and (@center - from).dot(across).abs() < room + margin
}

// Moves a tag as little as it can, until it's off the `tags` and the `sights`, and its line is off
// the tags. The line stops `gap` short of the thing that it points to. If there's no room anywhere,
// the tag stays where it is.
pub fn place(words: Str, tag: Area, thing: Vector, gap: F64, tags: [Area], sights: [Area]) -> Sign {
  shift = shifts.first_where(it => {
    moved = Area { ..tag, center: tag.center + it }
    is_in_picture(moved)
      and not sights.any(sight => sight.touches(moved))
      and not tags.any(
        other => other.touches(moved) or other.touches_line(moved.center, tip_of(moved, thing, gap))
      )
  })

  placed = Area { ..tag, center: tag.center + (shift else Vector {}) }
  Sign { words, tag: placed, tip: tip_of(placed, thing, gap) }
}

fn tip_of(tag: Area, thing: Vector, gap: F64) -> Vector {
  thing + (tag.center - thing).with_length(gap)
}

// The hint may lie over the top of the picture.
fn is_in_picture(tag: Area) -> Bool {
  (first, last) = (tag.center - tag.half, tag.center + tag.half)
  first.x > 10.0 and first.y > 60.0 and last.x < grid.width - 10.0 and last.y < grid.height - 10.0
}
