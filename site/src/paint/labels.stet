// Words on the picture.
import browser
import ../rules/cast
import ../rules/grid
import ../rules/troop { Monkey }
import ../rules/vector { Vector }
import ./fixtures { gold }
import ./pen { Pen, fill }

const night = "rgb(16 21 42 / 0.82)"

// Writes on a rounded tag, which is kept inside the picture. `size` is the height of the letters.
pub fn paint_tag(pen: Pen, center: Vector, words: Str, size: F64, is_gold: Bool = false) {
  pen.font = "600 {size}px system-ui, sans-serif"
  pen.text_align = :center
  pen.text_baseline = :middle
  half_width = pen.measure_text(words).width / 2.0 + size * 0.6
  x = center.x.clamp(half_width + 4.0, grid.width - half_width - 4.0)
  y = center.y.clamp(size, grid.height - size)
  pen.begin_path()
  pen.round_rect(x - half_width, y - size * 0.75, half_width * 2.0, size * 1.5, size)
  fill(pen, if is_gold { gold } else { night })
  pen.fill_style = if is_gold { "#35202a" } else { "#f3efe6" }
  pen.fill_text(words, x, y + size * 0.05)
}

pub fn paint_name(pen: Pen, monkey: Monkey, place: Vector, size: F64) {
  if monkey.character == cast.youngster { return }
  below = place + Vector { y: monkey.character.size + size * 0.7 }
  paint_tag(pen, below, "{monkey.rank} {monkey.character.title}", size)
}
