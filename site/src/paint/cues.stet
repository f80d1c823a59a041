// Marks that help the player to read the game: her lead, and what the elders can feel.
import browser
import math { tau }
import ../rules/boulder { Boulder }
import ../rules/round { Round }
import ../rules/ticks { ticks_a_second }
import ../rules/troop { Monkey }
import ../rules/vector { Vector }
import ./labels { paint_tag }
import ./pen { Pen, disc, ring, stroke, trace_polygon }

// An elder's reach fades in as the youngster comes near it.
pub fn paint_reaches(pen: Pen, round: Round) {
  // The player judges what an elder can feel by her ring. So the rings go to the elders in turn,
  // each with her own place and reach, and the youngster gets none.
  claim paint_reach.calls.size == round.troop.monkeys.size - 1
  claim before paint_reach(_, center, radius, boulders, _) {
    who = paint_reach.calls.size + 1
    who < round.troop.monkeys.size
      and identical(center, round.troop.monkeys[who].position)
      and radius == round.troop.monkeys[who].character.reach
      and identical(boulders, round.pool.boulders)
  }

  pen.set_line_dash([2.0, 7.0])
  for elder in round.troop.monkeys[1..] {
    gap = elder.position.distance_to(round.youngster().position) - elder.character.reach
    opacity = (0.5 - gap / 160.0).clamp(0.0, 0.5)
    paint_reach(pen, elder.position, elder.character.reach, round.pool.boulders, opacity)
  }

  pen.set_line_dash(List<F64>())
}

fn paint_reach(pen: Pen, center: Vector, radius: F64, boulders: [Boulder], opacity: F64) {
  color = "rgb(255 255 255 / {opacity})"
  in_reach = boulders.filter(boulder => boulder.gap_to(center) < radius)
  if in_reach.is_empty() {
    ring(pen, center, radius, color, 1.6)
  } else {
    trace_polygon(pen, edge_of_view(center, radius, in_reach))
    stroke(pen, color, 1.6)
  }
}

const headings: List<Vector> = List.filled_by(240, i => Vector.from_angle(tau * F64(i) / 240.0))

// A ring, with a bite out of it behind each boulder.
fn edge_of_view(center: Vector, radius: F64, boulders: [Boulder]) -> List<Vector> {
  headings.map(heading => {
    var distance = radius
    for boulder in boulders {
      offset = boulder.center - center
      (ahead, aside) = (offset.dot(heading), offset.dot(heading.turned()))
      if ahead > 0.0 and aside.abs() < boulder.radius {
        distance = min(distance, ahead - (boulder.radius * boulder.radius - aside * aside).sqrt())
      }
    }

    center + heading * distance
  })
}

test "her ring takes in all that she has a clear line to, and nothing else" (x: u8, y: u8) {
  center = Vector { x: F64(x), y: F64(y) }
  boulders = [
    Boulder { center: Vector { x: -36.0, y: 60.0 }, radius: 35.0 },
    Boulder { center: Vector { x: 100.0, y: -57.0 }, radius: 56.0 },
  ]
  for place in edge_of_view(center, 132.0, boulders) {
    hair = (place - center).with_length(0.01)
    expect center.distance_to(place - hair) < 132.0
    expect boulder.is_clear_line(boulders, center, place - hair)
    expect center.distance_to(place + hair) > 132.0
      or not boulder.is_clear_line(boulders, center, place + hair)
  }
}

// The line to the pointer turns red when she's pulled too fast.
pub fn paint_lead(pen: Pen, round: Round, aim: Vector) {
  color = if round.is_gliding() { "rgb(255 255 255 / 0.7)" } else { "#ff7d68" }
  youngster = round.youngster().position
  pen.set_line_dash([1.0, 7.0])
  pen.begin_path()
  pen.move_to(aim.x, aim.y)
  pen.line_to(youngster.x, youngster.y)
  stroke(pen, color, 2.5)
  pen.set_line_dash(List<F64>())
  ring(pen, aim, 7.0, color, 2.0)
}

pub fn paint_spray(pen: Pen, round: Round, time: F64) {
  youngster = round.youngster()
  backward = (youngster.velocity * -1.0).angle()
  for drop in 0..(round.churn * 30.0).to_int_clamped() {
    age = (time * 2.4 + F64(drop) * 0.618).floor_mod(1.0)
    heading = Vector.from_angle(backward + 1.3 * (F64(drop * drop) * 1.7).sin())
    place = youngster.position + Vector { y: 8.0 } + heading * (16.0 + 52.0 * age)
    disc(pen, place, 1.0 + 3.5 * (1.0 - age), "rgb(240 250 255 / {0.85 * (1.0 - age)})")
  }
}

// A monkey who has just got up, or been turned out, shows it for a moment.
pub fn paint_surprise(pen: Pen, monkey: Monkey, place: Vector) {
  if monkey.seat is not none or monkey.ticks > ticks_a_second { return }
  size = monkey.character.size
  paint_tag(pen, place + Vector { x: size, y: -1.4 * size }, "!", 17.0, is_gold: true)
}
