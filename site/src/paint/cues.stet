// Marks that help the player to read the game: her lead, and what the elders can feel.
import browser
import ../rules/round { Round }
import ../rules/ticks { ticks_a_second }
import ../rules/troop { Monkey }
import ../rules/vector { Vector }
import ./labels { paint_tag }
import ./pen { Pen, disc, ring, stroke }

// An elder's reach fades in as the youngster comes near it.
pub fn paint_reaches(pen: Pen, round: Round) {
  // The player judges what an elder can feel by her ring.
  claim ring.calls.size == round.troop.monkeys.size - 1
  claim before ring(_, center, radius, _, _) {
    any elder in round.troop.monkeys {
      identical(center, elder.position) and radius == elder.character.reach
    }
  }

  pen.set_line_dash([2.0, 7.0])
  for elder in round.troop.monkeys[1..] {
    gap = elder.position.distance_to(round.youngster().position) - elder.character.reach
    opacity = (0.5 - gap / 160.0).clamp(0.0, 0.5)
    ring(pen, elder.position, elder.character.reach, "rgb(255 255 255 / {opacity})", 1.6)
  }

  pen.set_line_dash(List<F64>())
}

// The line to the pointer turns red when she's pulled too fast.
pub fn paint_lead(pen: Pen, round: Round, aim: Vector) {
  color = if round.is_gliding() { "rgb(255 255 255 / 0.7)" } else { "#ff7d68" }
  youngster = round.youngster().position
  pen.set_line_dash([1.0, 7.0])
  pen.begin_path()
  pen.move_to(aim.x, aim.y)
  pen.line_to(youngster.x, youngster.y)
  stroke(pen, color, 2.5)
  pen.set_line_dash(List<F64>())
  ring(pen, aim, 7.0, color, 2.0)
}

pub fn paint_spray(pen: Pen, round: Round, time: F64) {
  youngster = round.youngster()
  backward = (youngster.velocity * -1.0).angle()
  for drop in 0..(round.churn * 30.0).to_int_clamped() {
    age = (time * 2.4 + F64(drop) * 0.618).floor_mod(1.0)
    heading = Vector.from_angle(backward + 1.3 * (F64(drop * drop) * 1.7).sin())
    place = youngster.position + Vector { y: 8.0 } + heading * (16.0 + 52.0 * age)
    disc(pen, place, 1.0 + 3.5 * (1.0 - age), "rgb(240 250 255 / {0.85 * (1.0 - age)})")
  }
}

// A monkey who has just got up, or been turned out, shows it for a moment.
pub fn paint_surprise(pen: Pen, monkey: Monkey, place: Vector) {
  if monkey.seat is not none or monkey.ticks > ticks_a_second { return }
  size = monkey.character.size
  paint_tag(pen, place + Vector { x: size, y: -1.4 * size }, "!", 17.0, is_gold: true)
}
