// Paints the words on the picture, where tags.stet and signs.stet say that they go.
import browser
import ../rules/cast
import ../rules/troop { Monkey }
import ../rules/vector { Vector }
import ./fixtures { gold }
import ./pen { Pen, disc, fill, stroke }
import ./signs { Sign, Signs, sign_scale, youngster_words }
import ./tags { Landmarks, name_area, name_of, tag_area }

const night = "rgb(16 21 42 / 0.82)"

// `size` is the height of the letters. This leaves the pen with their font.
pub fn width_of(pen: Pen, words: Str, size: F64) -> F64 {
  pen.font = "600 {size}px system-ui, sans-serif"
  pen.measure_text(words).width
}

// Writes on a rounded tag.
pub fn paint_tag(pen: Pen, center: Vector, words: Str, size: F64, is_gold: Bool = false) {
  tag = tag_area(center, words, size, (text, height) => width_of(pen, text, height))
  corner = tag.center - tag.half
  pen.text_align = :center
  pen.text_baseline = :middle
  pen.begin_path()
  pen.round_rect(corner.x, corner.y, tag.half.x * 2.0, tag.half.y * 2.0, size)
  fill(pen, if is_gold { gold } else { night })
  pen.fill_style = if is_gold { "#35202a" } else { "#f3efe6" }
  pen.fill_text(words, tag.center.x, tag.center.y + size * 0.05)
}

pub fn paint_name(pen: Pen, monkey: Monkey, place: Vector, landmarks: Landmarks, size: F64) {
  // Each elder's tag gives her own rank and name.
  claim paint_tag.calls.size == (if monkey.character == :mame { 0 } else { 1 })
  claim before paint_tag(_, _, words, _, _) { words == "{monkey.rank} {monkey.character.title}" }

  if monkey.character == cast.youngster { return }
  tag = name_area(monkey, place, landmarks, size, (text, height) => width_of(pen, text, height))
  paint_tag(pen, tag.center, name_of(monkey), size)
}

// Which of the signs are on show.
pub type Signage = nothing | vent_only(Sign) | everything(Signs)

pub fn paint_signs(pen: Pen, signage: Signage, name_size: F64) {
  match signage {
    :nothing => return
    :vent_only(vent) => paint_sign(pen, vent, name_size)
    :everything(all) => {
      paint_sign(pen, all.vent, name_size)
      paint_sign(pen, all.seat, name_size)
      size = name_size * sign_scale
      paint_tag(pen, all.youngster_tag.center, youngster_words, size, is_gold: true)
    }
  }
}

fn paint_sign(pen: Pen, sign: Sign, name_size: F64) {
  pen.begin_path()
  pen.move_to(sign.tip.x, sign.tip.y)
  pen.line_to(sign.tag.center.x, sign.tag.center.y)

  // The line grows with the letters, and its dark edge shows against hot water and snow.
  width = 1.0 + name_size / 11.0
  stroke(pen, night, width + 2.0)
  stroke(pen, gold, width)
  disc(pen, sign.tip, width + 2.0, night)
  disc(pen, sign.tip, width + 1.0, gold)
  paint_tag(pen, sign.tag.center, sign.words, name_size * sign_scale, is_gold: true)
}
