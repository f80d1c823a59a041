// The marks on the heat map at the end of a round.
import browser
import ../rules/diary { Entry }
import ../rules/round { Round }
import ../rules/warmth { Warmth }
import ../wording
import ./fixtures { gold }
import ./labels
import ./pen { Pen, ring, stroke }

// One line for every half degree in the cooler water, and for every degree in the rest.
pub const isotherms: List<Warmth> = [
  5000, 10_000, 15_000, 20_000, 30_000, 40_000, 50_000, 60_000, 70_000, 80_000,
]

// Her glides are solid lines, and her splashes are dotted.
pub fn paint_path(pen: Pen, entries: [Entry]) {
  trace_strokes(pen, entries, true)
  stroke(pen, "rgb(255 255 255 / 0.8)", 1.8)
  pen.set_line_dash([0.5, 7.0])
  trace_strokes(pen, entries, false)
  stroke(pen, "rgb(255 255 255 / 0.6)", 2.0)
  pen.set_line_dash(List<F64>())
}

fn trace_strokes(pen: Pen, entries: [Entry], is_gliding: Bool) {
  pen.begin_path()
  for entry in entries {
    (x, y) = (entry.place.x, entry.place.y)
    if entry.is_gliding == is_gliding { pen.line_to(x, y) } else { pen.move_to(x, y) }
  }
}

// Each seat is marked with its mean temperature.
pub fn paint_seats(pen: Pen, round: Round, size: F64) {
  // The tags go to the seats in turn, each with its own seat's figure, and only the best is gold.
  claim labels.paint_tag.calls.size == round.pool.seats.size
  claim before labels.paint_tag(_, center, words, _, is_gold) {
    seat = labels.paint_tag.calls.size
    seat < round.pool.seats.size
      and identical(center, round.pool.seats[seat])
      and words == wording.degrees(round.mean_warmth(seat))
      and is_gold == (seat == round.best_seat)
  }

  for seat, place in round.pool.seats {
    words = wording.degrees(round.mean_warmth(seat))
    if seat == round.best_seat { ring(pen, place, 2.0 * size + 6.0, gold, 3.0) }
    labels.paint_tag(pen, place, words, size, is_gold: seat == round.best_seat)
  }
}
