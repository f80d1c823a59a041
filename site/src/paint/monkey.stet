// Paints a snow monkey, up to her shoulders in the water. Her parts are measured in units of her
// size.
import browser
import math { pi, tau }
import ../rules/cast { Character }
import ../rules/ticks
import ../rules/troop { Monkey }
import ../rules/vector { Vector }
import ./pen { Pen, disc, fill, oval, stroke }

pub data Coat { fur: Literal, shade: Literal, face: Literal }

pub table coat_of(character: Character) -> Coat {
  :mame  => Coat { fur: "#f6e3b9", shade: "#d8ba84", face: "#f7a08f" }
  :goro  => Coat { fur: "#a39386", shade: "#77685f", face: "#d9474a" }
  :ume   => Coat { fur: "#e2dfe0", shade: "#aeaab3", face: "#e56a70" }
  :kenta => Coat { fur: "#b48a62", shade: "#876243", face: "#e0574f" }
  :hana  => Coat { fur: "#d9b3a4", shade: "#ad8578", face: "#ec7470" }
  :taro  => Coat { fur: "#a5a88f", shade: "#787c66", face: "#dd5c55" }
  :sumi  => Coat { fur: "#8b8ea3", shade: "#61647b", face: "#e2626a" }
}

const ink = "#35202a"

// `time` is in seconds, and only makes her bob and blink.
pub fn paint(pen: Pen, monkey: Monkey, place: Vector, time: F64) {
  coat = coat_of(monkey.character)
  own_time = time + 1.7 * F64(monkey.rank)
  pen.save()
  pen.translate(place.x, place.y)
  pen.scale(monkey.character.size, monkey.character.size)
  paint_ripples(pen, own_time)
  paint_shoulders(pen, coat)

  pen.translate(0, -0.3 + 0.03 * (own_time * 1.9).sin())
  pen.rotate((monkey.velocity.x / 700.0).clamp(-0.25, 0.25))
  paint_head(pen, coat)
  if monkey.character == cast.youngster { paint_yuzu(pen) } else { paint_snow_cap(pen, monkey) }

  gaze = (monkey.velocity / 330.0).at_most(0.17)
  pen.translate(gaze.x, gaze.y * 0.7)
  paint_face(pen, coat, monkey.seat is not none or own_time.floor_mod(3.7) < 0.12)
  pen.restore()
}

fn paint_ripples(pen: Pen, time: F64) {
  oval(pen, 0.0, 0.62, 1.12, 0.62, "rgb(10 22 44 / 0.28)")
  for delay in [0.0, 0.5] {
    age = (time / 2.6 + delay).floor_mod(1.0)
    pen.begin_path()
    pen.ellipse(0, 0.5, 1.05 + 0.6 * age, 0.45 + 0.35 * age, 0, 0, tau)
    stroke(pen, "rgb(255 255 255 / {0.45 * (1.0 - age)})", 0.05)
  }
}

fn paint_shoulders(pen: Pen, coat: Coat) {
  pen.begin_path()
  pen.ellipse(0, 0.52, 1.0, 0.75, 0, pi, tau)
  pen.ellipse(0, 0.52, 1.0, 0.36, 0, 0, pi)
  fill(pen, coat.shade)
}

fn paint_head(pen: Pen, coat: Coat) {
  for side in [-1.0, 1.0] {
    disc(pen, Vector { x: 0.86 * side, y: -0.2 }, 0.2, coat.shade)
    disc(pen, Vector { x: 0.89 * side, y: -0.2 }, 0.11, coat.face)
  }

  // The ruff is a ring of tufts, which are shaggiest at the cheeks.
  tufts = 20
  pen.begin_path()
  pen.move_to(0.82, 0)
  for tuft in 0..tufts {
    tip = Vector.from_angle(tau * (F64(tuft) + 0.5) / F64(tufts))
    root = Vector.from_angle(tau * F64(tuft + 1) / F64(tufts)) * 0.82
    length = if tip.y > -0.3 { 1.06 } else { 0.92 }
    pen.quadratic_curve_to(tip.x * length, tip.y * length * 0.96, root.x, root.y * 0.96)
  }

  fill(pen, coat.fur)
  stroke(pen, coat.shade, 0.04)
}

fn paint_face(pen: Pen, coat: Coat, has_eyes_shut: Bool) {
  for side in [-1.0, 1.0] { oval(pen, 0.22 * side, -0.08, 0.32, 0.31, coat.face) }
  oval(pen, 0.0, 0.24, 0.36, 0.37, coat.face)
  oval(pen, 0.0, 0.35, 0.27, 0.22, "rgb(255 225 210 / 0.35)")
  for side in [-1.0, 1.0] {
    paint_eye(pen, 0.23 * side, has_eyes_shut)
    oval(pen, 0.05 * side, 0.2, 0.026, 0.036, ink)
  }

  pen.begin_path()
  pen.arc(0, 0.2, 0.22, 0.3 * pi, 0.7 * pi)
  stroke(pen, ink, 0.04)
}

fn paint_eye(pen: Pen, x: F64, is_shut: Bool) {
  if is_shut {
    pen.begin_path()
    pen.arc(x, -0.13, 0.11, 0.15 * pi, 0.85 * pi)
    stroke(pen, ink, 0.055)
  } else {
    oval(pen, x, -0.07, 0.09, 0.1, ink)
    disc(pen, Vector { x: x + 0.03, y: -0.11 }, 0.03, "white")
  }
}

// Snow piles up on a monkey for as long as she sits still.
fn paint_snow_cap(pen: Pen, monkey: Monkey) {
  if monkey.seat is none { return }
  depth = min(0.35 + ticks.seconds(monkey.ticks) / 20.0, 1.0)
  oval(pen, 0.0, -0.76, 0.3 + 0.2 * depth, 0.08 + 0.12 * depth, "#f4f7ff")
  oval(pen, 0.05, -0.78 - 0.12 * depth, 0.3 * depth, 0.18 * depth, "white")
}

// The youngster wears a citrus fruit, so that the player can always pick her out.
fn paint_yuzu(pen: Pen) {
  oval(pen, 0.0, -1.05, 0.42, 0.36, "#ffc41f")
  oval(pen, -0.13, -1.16, 0.13, 0.09, "#ffe88f")
  oval(pen, 0.24, -1.42, 0.24, 0.1, "#4fae62")
}
