// Words on the picture.
import browser
import ../rules/cast
import ../rules/grid
import ../rules/round { Round }
import ../rules/shore
import ../rules/troop { Monkey }
import ../rules/vector { Vector }
import ./fixtures { gold }
import ./pen { Pen, disc, fill, stroke }
import ./signposts { Area, Sign }

const night = "rgb(16 21 42 / 0.82)"

// A sign's letters are this much larger than a name's.
const sign_scale = 1.15

// `size` is the height of the letters. This leaves the pen with their font.
pub fn width_of(pen: Pen, words: Str, size: F64) -> F64 {
  pen.font = "600 {size}px system-ui, sans-serif"
  pen.measure_text(words).width
}

// The tag for words of this width, which is kept inside the picture.
fn tag_area(center: Vector, width: F64, size: F64) -> Area {
  half = Vector { x: width / 2.0 + size * 0.6, y: size * 0.75 }
  x = center.x.clamp(half.x + 4.0, grid.width - half.x - 4.0)
  Area { center: Vector { x, y: center.y.clamp(size, grid.height - size) }, half }
}

// Writes on a rounded tag.
pub fn paint_tag(pen: Pen, center: Vector, words: Str, size: F64, is_gold: Bool = false) {
  tag = tag_area(center, width_of(pen, words, size), size)
  corner = tag.center - tag.half
  pen.text_align = :center
  pen.text_baseline = :middle
  pen.begin_path()
  pen.round_rect(corner.x, corner.y, tag.half.x * 2.0, tag.half.y * 2.0, size)
  fill(pen, if is_gold { gold } else { night })
  pen.fill_style = if is_gold { "#35202a" } else { "#f3efe6" }
  pen.fill_text(words, tag.center.x, tag.center.y + size * 0.05)
}

pub fn paint_name(pen: Pen, monkey: Monkey, place: Vector, size: F64) {
  // Each elder's tag gives her own rank and name.
  claim paint_tag.calls.size == (if monkey.character == :mame { 0 } else { 1 })
  claim before paint_tag(_, _, words, _, _) { words == "{monkey.rank} {monkey.character.title}" }

  if monkey.character == cast.youngster { return }
  name = name_of(monkey)
  paint_tag(pen, name_area(monkey, place, width_of(pen, name, size), size).center, name, size)
}

fn name_of(monkey: Monkey) -> Text { "{monkey.rank} {monkey.character.title}" }

fn name_area(monkey: Monkey, place: Vector, width: F64, size: F64) -> Area {
  tag_area(place + Vector { y: monkey.character.size + size * 0.7 }, width, size)
}

// The three things that a new player has to find.
pub data Signs { seat: Sign, vent: Sign, youngster: Sign }

// Where things are as a round begins. The youngster is the first of the monkeys.
pub data Opening { best_seat: Vector, great_vent: Vector, monkeys: List<Monkey> }

pub fn Opening.new(round: Round) -> Opening {
  Opening {
    best_seat: round.pool.seats[round.best_seat],
    great_vent: round.pool.vents[0].place,
    monkeys: round.troop.monkeys,
  }
}

// Lays out the signs. `width` measures words in letters of a given size.
pub fn signs_for(opening: Opening, name_size: F64, width: fn(Str, F64) -> F64) -> Signs {
  size = name_size * sign_scale
  (seat, vent, monkeys) = (opening.best_seat, opening.great_vent, opening.monkeys)
  you = tag_area(monkeys[0].position + Vector { y: 26.0 + size }, width("You", size), size)
  var tags = monkeys[1..].map(elder => {
    name_area(elder, elder.position, width(name_of(elder), name_size), name_size)
  })

  tags.push(you)
  sights = monkeys.map(it => square(it.position, it.character.size)) + [square(vent, 16.0)]

  // Tags are wider than they're tall, so they need more room when they're side by side.
  along = (seat - vent).with_length(size)
  apart = Vector { x: 2.7 * along.x, y: 1.2 * along.y }
  vent_tag = tag_area(inward(vent, size) - apart, width("Great vent", size), size)
  vent_sign = signposts.place("Great vent", vent_tag, vent, 16.0, tags, sights)

  // The second sign keeps off the first, and off its line.
  tags.push(vent_sign.tag)
  for step in 0..10 {
    tags.push(
      square(vent_sign.tip + (vent_sign.tag.center - vent_sign.tip) * (F64(step) / 10.0), 2.0)
    )
  }

  seat_tag = tag_area(inward(seat, size) + apart, width("Best seat", size), size)
  Signs {
    seat: signposts.place("Best seat", seat_tag, seat, 44.0, tags, sights),
    vent: vent_sign,
    youngster: Sign { words: "You", tag: you, tip: you.center },
  }
}

fn square(center: Vector, half: F64) -> Area { Area { center, half: Vector { x: half, y: half } } }

fn inward(place: Vector, size: F64) -> Vector {
  way = (shore.middle - place).with_length(1.0)
  place + Vector { x: way.x * (65.0 + 3.0 * size), y: way.y * (60.0 + 2.0 * size) }
}

pub fn paint_sign(pen: Pen, sign: Sign, name_size: F64) {
  pen.begin_path()
  pen.move_to(sign.tip.x, sign.tip.y)
  pen.line_to(sign.tag.center.x, sign.tag.center.y)
  stroke(pen, gold, 2.0)
  disc(pen, sign.tip, 3.0, gold)
  paint_tag(pen, sign.tag.center, sign.words, name_size * sign_scale, is_gold: true)
}
