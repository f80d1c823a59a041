// Simple ways to play, for the tests.
import ./round { Round }
import ./shore
import ./vector { Vector }

// Leads the youngster to a place, with the pointer at most `lead` ahead of her.
pub fn swim_to(edit round: Round, place: Vector, lead: F64) {
  while not round.is_over() and round.youngster().position.distance_to(place) > 16.0 {
    here = round.youngster().position
    round.advance(here + (place - here).with_length(lead))
  }
}

pub fn hold(edit round: Round, place: Vector, ticks: Int) {
  for _ in 0..ticks { round.advance(place) }
}

// Fills her wake at the great vent, passes the best seat, and swims across the pool.
pub fn lure(edit round: Round, lead: F64) {
  (vent, seat) = (round.pool.vents[0].place, round.pool.seats[round.best_seat])
  swim_to(edit round, vent, 120.0)
  hold(edit round, vent, 20)
  swim_to(edit round, seat + (shore.middle - seat).with_length(60.0), min(lead, 200.0))
  swim_to(edit round, shore.middle + (shore.middle - seat) * 0.4, lead)
}

pub fn dash_to_best_seat(edit round: Round) {
  seat = round.pool.seats[round.best_seat]
  for _ in 0..75 { round.advance(seat) }
}
