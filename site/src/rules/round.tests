import random
import ./boulder { Boulder }
import ./cast { Character }
import ./coach
import ./players { dash_to_best_seat, hold, lure }

fn top_elder(round: Round) -> Int { round.troop.monkeys.size - 1 }

test "the best seat is the one by the great vent, and the top elder starts in it" {
  set_time_limit(120s)
  round = Round(each(1, 2, 3, 4, 5, 6, 7, 8, 500, 9999))
  expect round.best_seat == 0 and round.holder() == top_elder(round)
  expect round.youngster().rank == 1 and round.youngster().seat is none
  expect round.troop.monkeys[1..].all(elder => elder.seat is not none)
}

// As in pool.tests, these figures are the first release's, and records rely on them.
test "a spring begins with the same seats taken, and as warm, as when it was released" {
  set_time_limit(120s)
  (number, seats, degrees) = each(
    (1, "Hana 4, Kenta 0", "39.8 34.5 34.3 34.4 37.7 34.1 34.1 34.1 34.3 34.4 34.6"),
    (
      42,
      "Kenta 6, Taro 10, Hana 4, Ume 0",
      "39.4 34.5 34.3 34.2 36.0 34.0 34.6 34.2 34.2 34.4 34.6",
    ),
    (
      9999,
      "Hana 8, Kenta 4, Ume 1, Taro 0",
      "39.5 35.1 34.4 34.2 35.1 34.0 34.0 34.2 34.8 34.4 34.5",
    ),
  )
  round = Round(number)
  expect round.youngster().position == Vector { x: 432.0, y: 366.0 }
  expect round.troop.monkeys[1..].map(it => "{it.character.title} {it.seat else -1}").join(", ")
    == seats
  expect round.pool.seats
      .map(place => warmth.degrees(round.water.at(grid.cell_at(place))).to_fixed(1))
      .join(" ")
    == degrees
}

test "left in peace, the top elder keeps the best seat" {
  set_time_limit(120s)
  var round = Round(each(1, 6, 8))
  for _ in 0..20 * ticks_a_second {
    round.advance(shore.middle)
    expect round.holder() == top_elder(round)
  }
}

test "a slow ribbon lures him off, the youngster takes the seat, and an elder takes it back" {
  set_time_limit(120s)
  var round = Round(1)
  lure(edit round, 38.0)
  expect round.holder() is none
  dash_to_best_seat(edit round)
  expect round.youngster_has_best_seat()
  while round.youngster_has_best_seat() and not round.is_over() { round.advance(none) }
  expect (round.holder() else 0) > 0 and round.youngster().seat is none
}

test "the same route at a sprint lures nobody away" {
  var round = Round(1)
  lure(edit round, 400.0)
  expect round.water.wake < 20_000
  hold(edit round, round.youngster().position, 90)
  expect round.holder() == top_elder(round)
}

test "leaning on the top elder with a hot wake doesn't get her the seat from under him" {
  set_time_limit(120s)
  var round = Round(1), has_got_up = false
  vent = round.pool.great_vent()
  players.swim_to(edit round, vent, 120.0)
  hold(edit round, vent, 25)
  for _ in 0..5 * ticks_a_second {
    was_his = round.holder() == top_elder(round)
    round.advance(players.leaning_on(round, round.best_seat))
    if round.holder() != top_elder(round) { has_got_up = true }
    if was_his { expect not round.youngster_has_best_seat() }
  }

  expect has_got_up
}

test "whoever she leans on, no seat passes straight from a monkey to her junior" {
  set_time_limit(120s)
  number = each(4, 13, 9998)
  var round = Round(number), rng = random.new(number), seats_left = 0
  while not round.is_over() {
    players.swim_to(edit round, round.pool.great_vent(), 120.0)
    hold(edit round, round.pool.great_vent(), 25)
    target = round.troop.monkeys[rng.between(1, top_elder(round))].seat else round.best_seat
    for _ in 0..10 * ticks_a_second {
      before = copy round.troop.monkeys
      round.advance(players.leaning_on(round, target))
      for who, was in before {
        sitter = round.troop.sitter(was.seat else continue)
        if sitter is some(next) { expect next >= who } else { seats_left += 1 }
      }
    }
  }

  expect seats_left > 5
}

test "the hint doesn't call the seat free while an elder who has got up is still at it" {
  (distance, hint) = each((20.0, coach.Hint.lead_away(:kenta)), (40.0, coach.Hint.take_seat))
  var round = Round(1)
  place = round.best_seat_place() + Vector { x: distance }
  round.troop.make(top_elder(round), :swim(place, Vector {}), boulders: [])
  expect coach.hint(round) == hint
}

// Where Goro floats to in three seconds, in water with no heat to draw him.
fn goro_floats_to(aim: Vector) -> Vector {
  var round = Round(1)
  round.troop = Troop()
  round.troop.join(:mame, shore.middle + Vector { x: -200.0, y: 40.0 })
  round.troop.join(:goro, shore.middle)
  for _ in 0..3 * ticks_a_second {
    round.water = Water()
    round.advance(shore.middle + aim)
  }

  round.troop.monkeys[1].position
}

test "a dash past an elder, with no heat behind it, doesn't sweep him aside" {
  undisturbed = goro_floats_to(Vector { x: -200.0, y: 40.0 })
  expect goro_floats_to(Vector { x: 600.0, y: -60.0 }).distance_to(undisturbed) == 0.0
}

test "with nobody leading her, the youngster drifts into warmer water" {
  var round = Round(1)
  beside_plume =
    round.best_seat_place() + (shore.middle - round.best_seat_place()).with_length(90.0)
  players.swim_to(edit round, beside_plume, 60.0)
  before = round.water.at(grid.cell_at(round.youngster().position))
  for _ in 0..6 * ticks_a_second { round.advance(none) }
  expect round.water.at(grid.cell_at(round.youngster().position)) > before + 5000
}

test "a pointer far outside the pool leaves her in the water" {
  var round = Round(2)
  hold(edit round, each(Vector { x: -9000.0 }, Vector { x: 800.0, y: 9000.0 }), 90)
  expect round.pool.shore.extent(round.youngster().position) < 0.94
}

test "a round ends after 90 seconds, and scores each tick that she spent in the best seat" {
  set_time_limit(120s)
  var round = Round(1), seated_ticks = 0
  lure(edit round, 38.0)
  expect round.score() == 0
  seat = round.best_seat_place()
  for _ in 0..3000 {
    was_over = round.is_over()
    round.advance(seat)
    if not was_over and round.youngster().seat == 0 { seated_ticks += 1 }
  }

  expect round.tick == 2700 and round.diary.entries.size == 2700
  expect round.score() == seated_ticks and seated_ticks > 300
}

test "an attentive player can win the seat in a crowded spring, but can't keep it all round" {
  set_time_limit(120s)
  var round = Round(each(5, 8))
  players.play_attentively(edit round)
  expect 10 * ticks_a_second < round.score() < 70 * ticks_a_second
}

// The proof that an elder leaves a seat only with cause is about one who's settled in it.
test "however she barges about, everyone stays in the water, and each sitter is settled" {
  set_time_limit(120s)
  number = each(1, 8, 9998)
  var round = Round(number), rng = random.new(number), seats_lost = 0
  lure(edit round, 38.0)
  while not round.is_over() {
    (target, seat) = (rng.between(1, top_elder(round)), rng.below(round.pool.seats.size))
    is_barging = rng.chance(0.5)
    for _ in 0..120 {
      before = copy round.troop.monkeys
      round.advance(if is_barging { before[target].position } else { round.pool.seats[seat] })
      for who, monkey in round.troop.monkeys {
        expect round.pool.shore.extent(monkey.position) < 1.0
        if before[who].seat is not none and monkey.seat is none { seats_lost += 1 }
        place = round.pool.seats[monkey.seat else continue]
        expect monkey.position.distance_to(place) <= 28.0
        expect monkey.position.distance_to(grid.cell_at(place).center()) < monkey.character.reach
      }
    }
  }

  expect seats_lost > 5
}

test "each seat's figure on the heat map is its own mean, to a fiftieth of a degree" {
  set_time_limit(120s)
  var round = Round(5), totals = List.filled(round.pool.seats.size, 0)
  while not round.is_over() {
    // She visits each seat in turn, and her wake warms it.
    round.advance(round.pool.seats[round.tick / 250])
    for seat, place in round.pool.seats { totals[seat] += round.water.at(grid.cell_at(place)) }
  }

  for seat, total in totals { expect (round.mean_warmth(seat) - total / 2700).abs() < 200 }
}

test "the diary has where she was at each tick, and whether she was gliding" {
  var round = Round(1)
  for (lead, is_gliding) in [(40.0, true), (200.0, false), (-40.0, true)] {
    for _ in 0..25 {
      round.advance(round.youngster().position + Vector { x: lead })
    }

    expect round.diary.entries.last()
      == Entry { holder: 2, place: round.youngster().position, is_gliding }
  }
}

// A cold spring with one boulder in the middle. The swimmers' places are measured from there.
fn around_boulder(radius: F64, swimmers: [(Character, Vector)]) -> Round {
  spring = Pool { ..Pool(1), boulders: [Boulder { center: shore.middle, radius }] }
  water = Water(boulders: spring.boulders)
  var round = Round { pool: spring, water, currents: Currents(spring), tick: 0 }
  for (character, offset) in swimmers { round.troop.join(character, shore.middle + offset) }
  round
}

fn gap_of(round: Round, who: Int) -> F64 {
  round.troop.monkeys[who].position.distance_to(shore.middle) - round.pool.boulders[0].radius
}

test "with the pointer held dead behind a boulder, she goes round and reaches it" {
  (radius, before, beyond) = (each(35.0, 56.0), each(0.0, 10.0, 150.0), each(2.0, 30.0, 150.0))
  for way in [Vector { x: 1.0 }, Vector { y: -1.0 }] {
    var round = around_boulder(radius, [(:mame, way * -(radius + before))])
    goal = shore.middle + way * (radius + beyond)
    for _ in 0..5 * ticks_a_second {
      round.paddle(goal)
      expect gap_of(round, 0) >= 0.0
    }

    expect round.youngster().position.distance_to(goal) < 1.0
  }
}

test "led through a boulder at any gliding pace, she gets round it without a splash" {
  (radius, is_pointer_on_line) = (each(35.0, 46.0, 56.0), each(false, true))
  for pace in [20.0, 45.0, 70.0, 85.0, 100.0, 110.0] {
    for y in [0.0, -3.0, 25.0] {
      var round = around_boulder(radius, [(:mame, Vector { x: -200.0, y })])
      goal = shore.middle + Vector { x: 200.0, y }
      for tick in 0..(30.0 * 400.0 / pace).to_int_clamped() + 180 {
        here = round.youngster().position
        on_line = shore.middle + Vector { x: min(pace * F64(tick) / 30.0 - 200.0, 200.0), y }
        round.paddle(
          if is_pointer_on_line { on_line } else { here + (goal - here).at_most(pace / 1.7) }
        )
        expect (pace, y, round.is_gliding(), gap_of(round, 0) >= 0.0) == (pace, y, true, true)
      }

      expect round.youngster().position.distance_to(goal) < 1.0
    }
  }
}

test "a key held against a boulder, from rest and head on, takes her round it" {
  (radius, gap, lead) = (each(36.0, 56.0), each(0.0, 10.0), each(50.0, 170.0))
  var round = around_boulder(radius, [(:mame, Vector { x: -radius - gap })]), ticks = 0
  while round.youngster().position.x < shore.middle.x + radius and ticks < 200 {
    round.paddle(round.youngster().position + Vector { x: lead })
    ticks += 1
  }

  // A dash still splashes.
  expect ticks < 4 * ticks_a_second and round.is_gliding() == (lead == 50.0)
}

test "a sharp turn beside a boulder that isn't in her way still splashes" {
  var round = around_boulder(50.0, [(:mame, Vector { x: -100.0, y: 70.0 })])
  for _ in 0..30 {
    round.paddle(round.youngster().position + Vector { x: 62.0 })
  }

  for _ in 0..3 {
    round.paddle(round.youngster().position + Vector { y: 62.0 })
  }

  expect not round.is_gliding()
}

test "with the pointer held on a boulder, she comes to rest against it" {
  offset = each(Vector {}, Vector { x: -30.0 }, Vector { x: 30.0 }, Vector { x: 5.0, y: -48.0 })
  var round = around_boulder(50.0, [(:mame, Vector { x: -200.0 })])
  for _ in 0..6 * ticks_a_second { round.paddle(shore.middle + offset) }
  expect 0.0 <= gap_of(round, 0) < 20.0 and round.youngster().velocity.length() < 2.0
}

test "an elder who squeezes her against a boulder doesn't push her in, and isn't moved by her" {
  (y, aim) = (each(0.0, 9.0), each(none, some(shore.middle)))
  goro = (Character.goro, Vector { x: -150.0, y })
  var round = around_boulder(50.0, [(:mame, Vector { x: -50.0 }), goro])
  var alone = around_boulder(50.0, [(:mame, Vector { x: 220.0 }), goro])
  var warm = copy round.water, nearest = 100.0
  warm.feed(shore.middle + Vector { x: -58.0 }, 40.0, 1.0)
  for _ in 0..4 * ticks_a_second {
    (round.water, alone.water) = (warm, warm)
    round.advance(aim)
    alone.advance(alone.youngster().position)
    expect gap_of(round, 0) >= 0.0 and round.troop.monkeys[1] == alone.troop.monkeys[1]
    nearest = min(nearest, round.youngster().position.distance_to(round.troop.monkeys[1].position))
  }

  expect nearest < 45.0
}

// Mame alone in a cold mountain spring, with a full wake, already moving at the given velocity.
fn with_full_wake(spring: Pool, place: Vector, velocity: Vector) -> Round {
  var round = Round { pool: spring, water: Water(), currents: Currents(spring), tick: 0 }
  round.icy_cells = snowmelt.icy_cells(spring.streams)
  round.troop.join(:mame, place)
  round.troop.make(0, :swim(place, velocity), boulders: [])
  round.water.feed(grid.cell_at(place).center(), 4.0, 1.0)
  for _ in 0..60 { round.water.stir(place, 0.0) }
  round
}

test "a glide across a tongue's middle costs half her heat, the hint says so, and she isn't pushed" {
  set_time_limit(120s)
  (number, pace) = (each(1..=8), each(50.0, 85.0, 110.0))
  spring = Pool { ..Pool(number, kind: :mountain), boulders: [] }
  for stream in spring.streams {
    across = (stream.tip - stream.mouth).turned().with_length(1.0)
    start = (stream.mouth + stream.tip) / 2.0 - across * 37.0
    var round = with_full_wake(spring, start, across * pace)
    var mild = with_full_wake(Pool { ..spring, streams: [] }, start, across * pace)
    expect warmth.degrees(round.water.wake).to_fixed(1) == "44.0"
    while round.youngster().position.distance_to(start) < 74.0 {
      aim = round.youngster().position + across * (pace / 1.7)
      round.advance(aim)
      mild.advance(aim)
      from_spine = (round.youngster().position.distance_to(start) - 37.0).abs()
      if from_spine < 35.9 { expect coach.hint(round) == :snowmelt }
      if from_spine > 36.1 { expect coach.hint(round) != :snowmelt }
      expect round.youngster() == mild.youngster()
    }

    expect warmth.degrees(round.water.wake) <= 39.0 and warmth.degrees(mild.water.wake) > 43.0
  }
}

test "a tongue keeps its water cold, and the hint is silent about a wake that has no heat" {
  spring = Pool(1, kind: :mountain)
  place = (spring.streams[0].mouth + spring.streams[0].tip) / 2.0
  var round = with_full_wake(spring, place, Vector {})
  round.water = Water()
  round.water.chill(round.icy_cells)
  round.water.chill_wake(1.0)
  expect round.water == Water() and coach.hint(round) != :snowmelt

  round.water.feed(place, 1e12, 0.5)
  for _ in 0..ticks_a_second { round.move_water() }
  expect round.water.at(grid.cell_at(place)) < 5000
  expect round.water.at(grid.cell_at(shore.middle)) > 45_000
}

test "in a wild mountain round, nobody enters a boulder, and no seat passes straight to a junior" {
  set_time_limit(120s)
  number = each(5, 17, 23, 9998)
  var round = Round(number, kind: :mountain), brushes = 0
  var before = copy round.troop.monkeys
  players.play_wildly(edit round, number + 1, now => {
    for who, monkey in now.troop.monkeys {
      expect now.pool.shore.extent(monkey.position) < 1.0
      expect monkey.position.distance_to(before[who].position) < 20.0
      for rock in now.pool.boulders {
        expect rock.center.distance_to(monkey.position) >= rock.radius
        if rock.gap_to(monkey.position) < 15.0 { brushes += 1 }
      }

      if before[who].seat is some(seat) { expect (now.troop.sitter(seat) else who) >= who }
      if monkey.seat is some(seat) { expect monkey.is_at(now.pool.seats[seat]) }
    }

    before = now.troop.monkeys
  })

  expect brushes > 20
  for index, warmth in round.diary.heat_map() {
    if round.pool.boulders.any(rock => rock.holds(grid.nth_cell(index).center())) {
      expect warmth == 0
    }
  }
}

test "with an elder in the water, the hint leads clear of the snowmelt only in the mountains" {
  (kind, words) = each(
    (Kind.mountain, "Hana is in the water. Lead the way, clear of the snowmelt."),
    (Kind.valley, "Hana is in the water. Lead the way across the pool."),
  )
  var round = with_full_wake(Pool(1, kind: kind), shore.middle, Vector {})
  while round.water.wake > 80_000 { round.water.stir(shore.middle, 0.1) }
  seat = round.best_seat_place()
  round.troop.join(:hana, seat + (shore.middle - seat).with_length(80.0))
  expect round.holder() is none and round.chill() == 0.0
  expect warmth.degrees(round.water.wake).round() == 42.0
  expect coach.hint(round).words() == words
}
