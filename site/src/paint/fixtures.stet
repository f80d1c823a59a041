// Paints the seats, the vents, and the lantern that marks the best seat.
import browser
import math { tau }
import ../rules/pool { Vent }
import ../rules/round { Round }
import ../rules/shore
import ../rules/ticks
import ../rules/vector { Vector }
import ./pen { Pen, disc, fill, glow, oval, ring, stroke }

pub const gold = "#ffd977"

// Each seat is a flat stone just under the surface.
pub fn paint_seats(pen: Pen, round: Round, time: F64) {
  for seat in round.pool.seats {
    oval(pen, seat.x, seat.y + 12.0, 28.0, 19.0, "rgb(6 16 34 / 0.25)")
    oval(pen, seat.x, seat.y + 7.0, 27.0, 18.0, "rgb(205 225 240 / 0.22)")
    stroke(pen, "rgb(225 240 255 / 0.3)", 1.0)
  }

  best = round.best_seat_place()
  pen.begin_path()
  pen.ellipse(best.x, best.y + 8.0, 41.0, 30.0, 0, 0, tau)
  stroke(pen, "rgb(80 30 20 / 0.35)", 6.0)
  pen.set_line_dash([9.0, 7.0])
  pen.line_dash_offset = -time * 9.0
  stroke(pen, gold, 3.0)
  pen.set_line_dash(List<F64>())
}

pub fn paint_vents(pen: Pen, round: Round, time: F64) {
  for vent in round.pool.vents {
    paint_vent(pen, vent, vent.vigor(ticks.seconds(round.tick)), time)
  }
}

fn paint_vent(pen: Pen, vent: Vent, vigor: F64, time: F64) {
  mouth = if vent.flow == :steady { 13.0 } else { 9.0 }
  for stone in 0..8 {
    place = vent.place + Vector.from_angle(tau * F64(stone) / 8.0) * mouth
    disc(pen, place, mouth * (0.24 + 0.04 * F64(stone % 3)), "rgb(50 22 30 / 0.35)")
    stroke(pen, "rgb(255 255 255 / 0.2)", 1.0)
  }

  for bubble in 0..(vigor * 16.0).to_int_clamped() {
    life = time * 0.7 + F64(bubble) * 0.618
    age = life.floor_mod(1.0)
    heading = Vector.from_angle(F64(bubble) * 2.4 + life.floor() * 1.3)
    color = "rgb(255 255 255 / {0.9 * (1.0 - age * age)})"
    ring(pen, vent.place + heading * (age * 36.0), 1.2 + age * F64(2 + bubble % 3), color, 1.1)
  }
}

// It stands on the rocks beside the best seat, on the side away from the vent.
pub fn paint_lantern(pen: Pen, round: Round, time: F64) {
  seat = round.best_seat_place()
  downstream = (seat - round.pool.great_vent()).with_length(42.0)
  foot = round.pool.shore.confine(shore.middle + (seat + downstream - shore.middle) * 2.0, 1.06)
  pen.save()
  pen.translate(foot.x, max(foot.y + 16.0, 66.0))
  flicker = 0.04 * (time * 7.0).sin() * (time * 2.3).sin()
  glow(pen, Vector { y: -32.0 }, 90.0, "255 196 90", 0.75 + flicker)
  oval(pen, 0.0, 0.0, 16.0, 6.0, "#2a3048")
  pen.fill_style = "#454b68"
  pen.fill_rect(-5, -20, 10, 20)
  pen.fill_rect(-14, -24, 28, 5)
  pen.fill_rect(-11, -42, 22, 19)
  pen.fill_style = "#ffe9a8"
  pen.fill_rect(-7, -39, 14, 13)
  paint_roof(pen, -41.0, 24.0, "#2a3048")
  paint_roof(pen, -45.0, 20.0, "#f4f7ff")
  disc(pen, Vector { y: -59.0 }, 3.5, "#2a3048")
  glow(pen, Vector { y: -32.0 }, 22.0, "255 210 110", 0.6 + flicker)
  pen.restore()
}

fn paint_roof(pen: Pen, bottom: F64, spread: F64, color: Str) {
  pen.begin_path()
  pen.move_to(-spread, bottom)
  pen.quadratic_curve_to(-spread * 0.4, bottom - 5.0, 0, bottom - 14.0)
  pen.quadratic_curve_to(spread * 0.4, bottom - 5.0, spread, bottom)
  fill(pen, color)
}
