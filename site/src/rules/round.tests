import random
import ./players { dash_to_best_seat, hold, lure }

// Only this file can reach inside a round, so these let other tests set up a scene of their own.
pub fn staged(spring: Pool, water: Water, troop: Troop) -> Round {
  icy_cells = snowmelt.icy_cells(spring.streams)
  Round { pool: spring, water, currents: Currents(spring), troop, tick: 0, icy_cells }
}

pub fn set_water(edit round: Round, water: Water) { round.water = water }
pub fn only_paddle(edit round: Round, aim: Vector?) { round.paddle(aim) }
pub fn only_move_water(edit round: Round) { round.move_water() }

fn top_elder(round: Round) -> Int { round.troop.monkeys.size - 1 }

test "the best seat is the one by the great vent, and the top elder starts in it" {
  set_time_limit(120s)
  round = Round(each(1, 2, 3, 4, 5, 6, 7, 8, 500, 9999))
  expect round.best_seat == 0 and round.holder() == top_elder(round)
  expect round.youngster().rank == 1 and round.youngster().seat is none
  expect round.troop.monkeys[1..].all(elder => elder.seat is not none)
}

// As in pool.tests, these figures are the first release's, and records rely on them.
test "a spring begins with the same seats taken, and as warm, as when it was released" {
  set_time_limit(120s)
  (number, seats, degrees) = each(
    (1, "Hana 4, Kenta 0", "39.8 34.5 34.3 34.4 37.7 34.1 34.1 34.1 34.3 34.4 34.6"),
    (
      42,
      "Kenta 6, Taro 10, Hana 4, Ume 0",
      "39.4 34.5 34.3 34.2 36.0 34.0 34.6 34.2 34.2 34.4 34.6",
    ),
    (
      9999,
      "Hana 8, Kenta 4, Ume 1, Taro 0",
      "39.5 35.1 34.4 34.2 35.1 34.0 34.0 34.2 34.8 34.4 34.5",
    ),
  )
  round = Round(number)
  expect round.youngster().position == Vector { x: 432.0, y: 366.0 }
  expect round.troop.monkeys[1..].map(it => "{it.character.title} {it.seat else -1}").join(", ")
    == seats
  expect round.pool.seats
      .map(place => warmth.degrees(round.water.at(grid.cell_at(place))).to_fixed(1))
      .join(" ")
    == degrees
}

test "left in peace, the top elder keeps the best seat" {
  set_time_limit(120s)
  var round = Round(each(1, 6, 8))
  for _ in 0..20 * ticks_a_second {
    round.advance(shore.middle)
    expect round.holder() == top_elder(round)
  }
}

test "a slow ribbon lures him off, the youngster takes the seat, and an elder takes it back" {
  set_time_limit(120s)
  var round = Round(1)
  lure(edit round, 38.0)
  expect round.holder() is none
  dash_to_best_seat(edit round)
  expect round.youngster_has_best_seat()
  while round.youngster_has_best_seat() and not round.is_over() { round.advance(none) }
  expect (round.holder() else 0) > 0 and round.youngster().seat is none
}

test "the same route at a sprint lures nobody away" {
  var round = Round(1)
  lure(edit round, 400.0)
  expect round.water.wake < 20_000
  hold(edit round, round.youngster().position, 90)
  expect round.holder() == top_elder(round)
}

test "leaning on the top elder with a hot wake doesn't get her the seat from under him" {
  set_time_limit(120s)
  var round = Round(1), has_got_up = false
  vent = round.pool.great_vent()
  players.swim_to(edit round, vent, 120.0)
  hold(edit round, vent, 25)
  for _ in 0..5 * ticks_a_second {
    was_his = round.holder() == top_elder(round)
    round.advance(players.leaning_on(round, round.best_seat))
    if round.holder() != top_elder(round) { has_got_up = true }
    if was_his { expect not round.youngster_has_best_seat() }
  }

  expect has_got_up
}

test "whoever she leans on, no seat passes straight from a monkey to her junior" {
  set_time_limit(120s)
  number = each(4, 13, 9998)
  var round = Round(number), rng = random.new(number), seats_left = 0
  while not round.is_over() {
    players.swim_to(edit round, round.pool.great_vent(), 120.0)
    hold(edit round, round.pool.great_vent(), 25)
    target = round.troop.monkeys[rng.between(1, top_elder(round))].seat else round.best_seat
    for _ in 0..10 * ticks_a_second {
      before = copy round.troop.monkeys
      round.advance(players.leaning_on(round, target))
      for who, was in before {
        sitter = round.troop.sitter(was.seat else continue)
        if sitter is some(next) { expect next >= who } else { seats_left += 1 }
      }
    }
  }

  expect seats_left > 5
}

// Where Goro floats to in three seconds, in water with no heat to draw him.
fn goro_floats_to(aim: Vector) -> Vector {
  var round = Round(1)
  round.troop = Troop()
  round.troop.join(:mame, shore.middle + Vector { x: -200.0, y: 40.0 })
  round.troop.join(:goro, shore.middle)
  for _ in 0..3 * ticks_a_second {
    round.water = Water()
    round.advance(shore.middle + aim)
  }

  round.troop.monkeys[1].position
}

test "a dash past an elder, with no heat behind it, doesn't sweep him aside" {
  undisturbed = goro_floats_to(Vector { x: -200.0, y: 40.0 })
  expect goro_floats_to(Vector { x: 600.0, y: -60.0 }).distance_to(undisturbed) == 0.0
}

test "with nobody leading her, the youngster drifts into warmer water" {
  var round = Round(1)
  beside_plume =
    round.best_seat_place() + (shore.middle - round.best_seat_place()).with_length(90.0)
  players.swim_to(edit round, beside_plume, 60.0)
  before = round.water.at(grid.cell_at(round.youngster().position))
  for _ in 0..6 * ticks_a_second { round.advance(none) }
  expect round.water.at(grid.cell_at(round.youngster().position)) > before + 5000
}

test "a pointer far outside the pool leaves her in the water" {
  var round = Round(2)
  hold(edit round, each(Vector { x: -9000.0 }, Vector { x: 800.0, y: 9000.0 }), 90)
  expect round.pool.shore.extent(round.youngster().position) < 0.94
}

test "a round ends after 90 seconds, and scores each tick that she spent in the best seat" {
  set_time_limit(120s)
  var round = Round(1), seated_ticks = 0
  lure(edit round, 38.0)
  expect round.score() == 0
  seat = round.best_seat_place()
  for _ in 0..3000 {
    was_over = round.is_over()
    round.advance(seat)
    if not was_over and round.youngster().seat == 0 { seated_ticks += 1 }
  }

  expect round.tick == 2700 and round.diary.entries.size == 2700
  expect round.score() == seated_ticks and seated_ticks > 300
}

test "an attentive player can win the seat in a crowded spring, but can't keep it all round" {
  set_time_limit(120s)
  var round = Round(each(5, 8))
  players.play_attentively(edit round)
  expect 10 * ticks_a_second < round.score() < 70 * ticks_a_second
}

// The proof that an elder leaves a seat only with cause is about one who's settled in it.
test "however she barges about, everyone stays in the water, and each sitter is settled" {
  set_time_limit(120s)
  number = each(1, 8, 9998)
  var round = Round(number), rng = random.new(number), seats_lost = 0
  lure(edit round, 38.0)
  while not round.is_over() {
    (target, seat) = (rng.between(1, top_elder(round)), rng.below(round.pool.seats.size))
    is_barging = rng.chance(0.5)
    for _ in 0..120 {
      before = copy round.troop.monkeys
      round.advance(if is_barging { before[target].position } else { round.pool.seats[seat] })
      for who, monkey in round.troop.monkeys {
        expect round.pool.shore.extent(monkey.position) < 1.0
        if before[who].seat is not none and monkey.seat is none { seats_lost += 1 }
        place = round.pool.seats[monkey.seat else continue]
        expect monkey.position.distance_to(place) <= 28.0
        expect monkey.position.distance_to(grid.cell_at(place).center()) < monkey.character.reach
      }
    }
  }

  expect seats_lost > 5
}

test "each seat's figure on the heat map is its own mean, to a fiftieth of a degree" {
  set_time_limit(120s)
  var round = Round(5), totals = List.filled(round.pool.seats.size, 0)
  while not round.is_over() {
    // She visits each seat in turn, and her wake warms it.
    round.advance(round.pool.seats[round.tick / 250])
    for seat, place in round.pool.seats { totals[seat] += round.water.at(grid.cell_at(place)) }
  }

  for seat, total in totals { expect (round.mean_warmth(seat) - total / 2700).abs() < 200 }
}

test "the diary has where she was at each tick, and whether she was gliding" {
  var round = Round(1)
  for (lead, is_gliding) in [(40.0, true), (200.0, false), (-40.0, true)] {
    for _ in 0..25 {
      round.advance(round.youngster().position + Vector { x: lead })
    }

    expect round.diary.entries.last()
      == Entry { holder: 2, place: round.youngster().position, is_gliding }
  }
}
