// Words on the picture.
import browser
import ../rules/cast
import ../rules/grid
import ../rules/round { Round }
import ../rules/shore
import ../rules/troop { Monkey }
import ../rules/vector { Vector }
import ./fixtures { gold }
import ./pen { Pen, disc, fill, stroke }
import ./signposts { Area, Draft, Sight, Sign }

const night = "rgb(16 21 42 / 0.82)"

// A sign's letters are this much larger than a name's.
const sign_scale = 1.15

// A sign's line ends this far from the middle of the great vent, or of the best seat.
const vent_rim = 16.0
const seat_rim = 44.0

// Where things are in a round. The youngster is the first of the monkeys.
pub data Tableau { best_seat: Vector, great_vent: Vector, monkeys: List<Monkey> }

pub fn Tableau.new(round: Round) -> Tableau {
  Tableau {
    best_seat: round.best_seat_place(),
    great_vent: round.pool.great_vent(),
    monkeys: round.troop.monkeys,
  }
}

// `size` is the height of the letters. This leaves the pen with their font.
pub fn width_of(pen: Pen, words: Str, size: F64) -> F64 {
  pen.font = "600 {size}px system-ui, sans-serif"
  pen.measure_text(words).width
}

// The tag for words of this width, which is kept inside the picture.
fn tag_area(center: Vector, width: F64, size: F64) -> Area {
  half = Vector { x: width / 2.0 + size * 0.6, y: size * 0.75 }
  x = center.x.clamp(half.x + 4.0, grid.width - half.x - 4.0)
  Area { center: Vector { x, y: center.y.clamp(size, grid.height - size) }, half }
}

// Writes on a rounded tag.
pub fn paint_tag(pen: Pen, center: Vector, words: Str, size: F64, is_gold: Bool = false) {
  tag = tag_area(center, width_of(pen, words, size), size)
  corner = tag.center - tag.half
  pen.text_align = :center
  pen.text_baseline = :middle
  pen.begin_path()
  pen.round_rect(corner.x, corner.y, tag.half.x * 2.0, tag.half.y * 2.0, size)
  fill(pen, if is_gold { gold } else { night })
  pen.fill_style = if is_gold { "#35202a" } else { "#f3efe6" }
  pen.fill_text(words, tag.center.x, tag.center.y + size * 0.05)
}

pub fn paint_name(pen: Pen, monkey: Monkey, place: Vector, tableau: Tableau, size: F64) {
  // Each elder's tag gives her own rank and name.
  claim paint_tag.calls.size == (if monkey.character == :mame { 0 } else { 1 })
  claim before paint_tag(_, _, words, _, _) { words == "{monkey.rank} {monkey.character.title}" }

  if monkey.character == cast.youngster { return }
  tag = name_area(monkey, place, tableau, size, (words, height) => width_of(pen, words, height))
  paint_tag(pen, tag.center, name_of(monkey), size)
}

fn name_of(monkey: Monkey) -> Text { "{monkey.rank} {monkey.character.title}" }

fn name_below(monkey: Monkey, place: Vector, size: F64, width: fn(Str, F64) -> F64) -> Area {
  center = place + Vector { y: monkey.character.size + size * 0.7 }
  tag_area(center, width(name_of(monkey), size), size)
}

// The other places for a name: above its elder, leaning to either side, and then beside her. 1 is
// just clear of her.
const other_name_places: List<(F64, F64)> = [
  (0.0, -1.0), (-0.4, -1.0), (0.4, -1.0), (-0.7, -0.85), (0.7, -0.85), (-1.0, -0.2), (1.0, -0.2),
]

// In large letters, a name below a sitter could hide the great vent, whose sign would then seem to
// point at her. That one moves.
fn name_area(
  monkey: Monkey,
  place: Vector,
  tableau: Tableau,
  size: F64,
  width: fn(Str, F64) -> F64,
) -> Area {
  below = name_below(monkey, place, size, width)
  if monkey.seat is none or below.distance_to(tableau.great_vent) > vent_rim { return below }

  others = tableau.monkeys[1..]
    .filter(it => it.seat is not none and it.seat != monkey.seat)
    .map(it => name_below(it, it.position, size, width))
  reach = below.half + Vector { x: 1.0, y: 1.1 } * monkey.character.size
  for (x, y) in other_name_places {
    center = place + Vector { x: x * reach.x, y: y * reach.y }
    tag = tag_area(center, width(name_of(monkey), size), size)

    // The picture's edge may have pushed it back over her.
    is_clear = tag.distance_to(place) > 0.9 * monkey.character.size
      and tag.distance_to(tableau.great_vent) > vent_rim
      and not others.any(other => other.touches(tag))
    if is_clear { return tag }
  }

  below
}

// The three things that a new player has to find.
pub data Signs { seat: Sign, vent: Sign, youngster: Sign }

// Lays out the signs, clear of the start button. `width` measures words in letters of a given size.
pub fn signs_for(
  tableau: Tableau,
  button: Area?,
  name_size: F64,
  width: fn(Str, F64) -> F64,
) -> Signs {
  size = name_size * sign_scale
  (seat, vent, monkeys) = (tableau.best_seat, tableau.great_vent, tableau.monkeys)
  you = tag_area(monkeys[0].position + Vector { y: 26.0 + size }, width("You", size), size)
  var tags = monkeys[1..].map(elder => name_area(elder, elder.position, tableau, name_size, width))
  tags.push(you)
  if button is some(area) { tags.push(area) }

  // The youngster's fruit stands well above her head.
  sights =
    monkeys.map(it => Sight { center: it.position, radius: max(1.3 * it.character.size, 38.0) })

  // Tags are wider than they're tall, so they need more room when they're side by side.
  along = (seat - vent).with_length(size)
  apart = Vector { x: 2.7 * along.x, y: 1.2 * along.y }
  vent_draft = Draft {
    words: "Great vent",
    tag: tag_area(inward(vent, size) - apart, width("Great vent", size), size),
    thing: Sight { center: vent, radius: vent_rim },
  }

  seat_draft = Draft {
    words: "Best seat",
    tag: tag_area(inward(seat, size) + apart, width("Best seat", size), size),
    thing: Sight { center: seat, radius: seat_rim },
  }

  (vent_sign, seat_sign) = signposts.place_both(vent_draft, seat_draft, tags, sights)
  Signs {
    seat: seat_sign,
    vent: vent_sign,
    youngster: Sign { words: "You", tag: you, tip: you.center },
  }
}

fn inward(place: Vector, size: F64) -> Vector {
  way = (shore.middle - place).with_length(1.0)
  place + Vector { x: way.x * (65.0 + 3.0 * size), y: way.y * (60.0 + 2.0 * size) }
}

pub fn paint_sign(pen: Pen, sign: Sign, name_size: F64) {
  pen.begin_path()
  pen.move_to(sign.tip.x, sign.tip.y)
  pen.line_to(sign.tag.center.x, sign.tag.center.y)

  // The line grows with the letters, and its dark edge shows against hot water and snow.
  width = 1.0 + name_size / 11.0
  stroke(pen, night, width + 2.0)
  stroke(pen, gold, width)
  disc(pen, sign.tip, width + 2.0, night)
  disc(pen, sign.tip, width + 1.0, gold)
  paint_tag(pen, sign.tag.center, sign.words, name_size * sign_scale, is_gold: true)
}
