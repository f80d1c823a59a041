// Words on the picture.
import browser
import ../rules/cast
import ../rules/grid
import ../rules/round { Round }
import ../rules/shore
import ../rules/troop { Monkey }
import ../rules/vector { Vector }
import ./fixtures { gold }
import ./pen { Pen, disc, fill, stroke }

const night = "rgb(16 21 42 / 0.82)"

// Writes on a rounded tag, which is kept inside the picture. `size` is the height of the letters.
pub fn paint_tag(pen: Pen, center: Vector, words: Str, size: F64, is_gold: Bool = false) {
  pen.font = "600 {size}px system-ui, sans-serif"
  pen.text_align = :center
  pen.text_baseline = :middle
  half_width = pen.measure_text(words).width / 2.0 + size * 0.6
  x = center.x.clamp(half_width + 4.0, grid.width - half_width - 4.0)
  y = center.y.clamp(size, grid.height - size)
  pen.begin_path()
  pen.round_rect(x - half_width, y - size * 0.75, half_width * 2.0, size * 1.5, size)
  fill(pen, if is_gold { gold } else { night })
  pen.fill_style = if is_gold { "#35202a" } else { "#f3efe6" }
  pen.fill_text(words, x, y + size * 0.05)
}

pub fn paint_name(pen: Pen, monkey: Monkey, place: Vector, size: F64) {
  // Each elder's tag gives her own rank and name.
  claim paint_tag.calls.size == (if monkey.character == :mame { 0 } else { 1 })
  claim before paint_tag(_, _, words, _, _) { words == "{monkey.rank} {monkey.character.title}" }

  if monkey.character == cast.youngster { return }
  below = place + Vector { y: monkey.character.size + size * 0.7 }
  paint_tag(pen, below, "{monkey.rank} {monkey.character.title}", size)
}

// Points out the three things that a new player has to find.
pub fn paint_signs(pen: Pen, round: Round, size: F64) {
  (seat, vent) = (round.pool.seats[round.best_seat], round.pool.vents[0].place)

  // Tags are wider than they're tall, so they need more room when they're side by side.
  along = (seat - vent).with_length(size)
  apart = Vector { x: 2.7 * along.x, y: 1.2 * along.y }
  paint_sign(pen, seat, 44.0, inward(seat, size) + apart, "Best seat", size)
  paint_sign(pen, vent, 16.0, inward(vent, size) - apart, "Great vent", size)
  paint_tag(pen, round.youngster().position + Vector { y: 26.0 + size }, "You", size, is_gold: true)
}

fn inward(place: Vector, size: F64) -> Vector {
  way = (shore.middle - place).with_length(1.0)
  place + Vector { x: way.x * (65.0 + 3.0 * size), y: way.y * (60.0 + 2.0 * size) }
}

// A tag with a line, which stops `gap` short of the thing that it points to.
fn paint_sign(pen: Pen, thing: Vector, gap: F64, tag: Vector, words: Str, size: F64) {
  tip = thing + (tag - thing).with_length(gap)
  pen.begin_path()
  pen.move_to(tip.x, tip.y)
  pen.line_to(tag.x, tag.y)
  stroke(pen, gold, 2.0)
  disc(pen, tip, 3.0, gold)
  paint_tag(pen, tag, words, size, is_gold: true)
}
