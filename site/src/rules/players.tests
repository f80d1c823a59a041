// Simple ways to play, for the tests.
import random
import ./round { Round }
import ./shore
import ./vector { Vector }

// A player's `note` is told the aim of each tick, so that a page test can do the same.
pub fn ignore(_aim: Vector) {}

fn steer(edit round: Round, aim: Vector, note: fn(Vector)) {
  note(aim)
  round.advance(aim)
}

// Leads the youngster to a place, with the pointer at most `lead` ahead of her.
pub fn swim_to(edit round: Round, place: Vector, lead: F64, note: fn(Vector) = ignore) {
  while not round.is_over() and round.youngster().position.distance_to(place) > 16.0 {
    here = round.youngster().position
    steer(edit round, here + (place - here).with_length(lead), note)
  }
}

pub fn hold(edit round: Round, place: Vector, ticks: Int, note: fn(Vector) = ignore) {
  for _ in 0..ticks { steer(edit round, place, note) }
}

// Fills her wake at the great vent, passes the best seat, and swims across the pool.
pub fn lure(edit round: Round, lead: F64) {
  (vent, seat) = (round.pool.great_vent(), round.best_seat_place())
  swim_to(edit round, vent, 120.0)
  hold(edit round, vent, 20)
  swim_to(edit round, seat + (shore.middle - seat).with_length(60.0), min(lead, 200.0))
  swim_to(edit round, shore.middle + (shore.middle - seat) * 0.7, lead)
}

// The aim that presses her into a seat, against whoever is in it, without a splash.
pub fn leaning_on(round: Round, seat: Int) -> Vector {
  way = round.pool.seats[seat] - round.youngster().position
  round.youngster().position + way.with_length(min(way.length() + 25.0, 58.0))
}

pub fn dash_to_best_seat(edit round: Round, note: fn(Vector) = ignore) {
  seat = round.best_seat_place()
  hold(edit round, seat, 75, note: note)
}

// Plays a whole round as someone would who watches the elders, and waits for them to keep up. She
// leads them straight across the pool.
pub fn play_attentively(edit round: Round, note: fn(Vector) = ignore) {
  seat = round.best_seat_place()
  play_route(edit round, [shore.middle + (shore.middle - seat) * 0.7], note: note)
}

// The same, but from the best seat she leads them to each of these places in turn.
pub fn play_route(edit round: Round, route: [Vector], note: fn(Vector) = ignore) {
  (vent, seat) = (round.pool.great_vent(), round.best_seat_place())
  while not round.is_over() {
    swim_to(edit round, vent, 120.0, note: note)
    hold(edit round, vent, 25, note: note)
    swim_to(edit round, seat + (shore.middle - seat).with_length(60.0), 34.0, note: note)
    for place in route { lead_elders_to(edit round, place, note) }
    if round.holder() is none { dash_to_best_seat(edit round, note: note) }
    while round.youngster_has_best_seat() and not round.is_over() { steer(edit round, seat, note) }
  }
}

fn lead_elders_to(edit round: Round, place: Vector, note: fn(Vector)) {
  while round.water.wake > 40_000 and not round.is_over() {
    here = round.youngster().position
    if here.distance_to(place) < 20.0 { break }
    has_straggler =
      round.troop.monkeys[1..].any(elder => 75.0 < elder.position.distance_to(here) < 130.0)
    lead = if has_straggler { 18.0 } else { 36.0 }
    steer(edit round, here + (place - here).with_length(lead), note)
  }
}

// Where the route that suits mountain spring 2 leads her at each tick.
pub fn suited_aims() -> List<Vector> {
  var round = Round(2, kind: :mountain), aims = List<Vector>()
  route = [Vector { x: 490.0, y: 300.0 }, Vector { x: 640.0, y: 470.0 }]
  play_route(edit round, route, note: aim => aims.push(aim))
  aims
}

pub fn attentive_aims(number: Int) -> List<Vector> {
  var round = Round(number), aims = List<Vector>()
  play_attentively(edit round, note: aim => aims.push(aim))
  aims
}

// Does a bit of everything, three seconds at a time: she fills her wake, glides, dashes, barges
// into an elder, leans on a seat, or is left to drift. `watch` sees the round after each tick.
pub fn play_wildly(edit round: Round, seed: Int, watch: fn(Round)) {
  var rng = random.new(seed)
  while not round.is_over() {
    whim = rng.below(6)
    place = Vector { x: 864.0 * rng.float(), y: 720.0 * rng.float() }
    elder = 1 + rng.below(round.pool.elders.size)
    for _ in 0..90 {
      here = round.youngster().position
      round.advance(match whim {
        0 => some(round.pool.great_vent())
        1 => here + (place - here).at_most(50.0)
        2 => place
        3 => round.troop.monkeys[elder].position
        4 => leaning_on(round, round.best_seat)
        else => none
      })

      watch(round)
    }
  }
}
