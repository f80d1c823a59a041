import ./cast { Character }
import ./grid
import ./players
import ./pool { Pool }
import ./round { Round, only_paddle, set_water, staged }
import ./shore
import ./ticks { ticks_a_second }
import ./troop { Troop }
import ./water { Water }

const rock = Boulder { center: Vector { x: 128.0, y: 128.0 }, radius: 50.0 }

fn place(x: u8, y: u8) -> Vector { Vector { x: F64(x), y: F64(y) } }

test "a line is blocked just when a walk along it steps inside" (a: u8, b: u8, c: u8, d: u8) {
  (from, to) = (place(a, b), place(c, d))
  gaps = List.filled_by(1001, step => rock.gap_to(from + (to - from) * (F64(step) / 1000.0)))
  if gaps.any(gap => gap < -0.001) { expect rock.blocks(from, to) }
  if gaps.all(gap => gap > 0.001) { expect not rock.blocks(from, to) }
}

expect rock.blocks(place(0, 79), place(255, 79)) and not rock.blocks(place(0, 77), place(255, 77))
expect not rock.blocks(place(0, 128), place(77, 128))

test "a step into a boulder slips along its edge, and a leap doesn't clear it" {
  expect step([rock], place(77, 128), place(82, 131)) == place(77, 131)
  expect step([rock], place(77, 128), place(250, 128)) == place(77, 128)
}

// A cold spring with one boulder in the middle. The swimmers' places are measured from there.
fn around_boulder(radius: F64, swimmers: [(Character, Vector)]) -> Round {
  spring = Pool { ..Pool(1), boulders: [Boulder { center: shore.middle, radius }] }
  var troop = Troop()
  for (character, offset) in swimmers { troop.join(character, shore.middle + offset) }
  staged(spring, Water(boulders: spring.boulders), troop)
}

fn gap_of(round: Round, who: Int) -> F64 {
  round.troop.monkeys[who].position.distance_to(shore.middle) - round.pool.boulders[0].radius
}

test "with the pointer held dead behind a boulder, she goes round and reaches it" {
  (radius, before, beyond) = (each(35.0, 56.0), each(0.0, 10.0, 150.0), each(2.0, 30.0, 150.0))
  for way in [Vector { x: 1.0 }, Vector { y: -1.0 }] {
    var round = around_boulder(radius, [(:mame, way * -(radius + before))])
    goal = shore.middle + way * (radius + beyond)
    for _ in 0..5 * ticks_a_second {
      only_paddle(edit round, goal)
      expect gap_of(round, 0) >= 0.0
    }

    expect round.youngster().position.distance_to(goal) < 1.0
  }
}

test "led through a boulder at any gliding pace, she gets round it without a splash" {
  (radius, is_pointer_on_line) = (each(35.0, 46.0, 56.0), each(false, true))
  for pace in [20.0, 45.0, 70.0, 85.0, 100.0, 110.0] {
    for y in [0.0, -3.0, 25.0] {
      var round = around_boulder(radius, [(:mame, Vector { x: -200.0, y })])
      goal = shore.middle + Vector { x: 200.0, y }
      for tick in 0..(30.0 * 400.0 / pace).to_int_clamped() + 180 {
        here = round.youngster().position
        on_line = shore.middle + Vector { x: min(pace * F64(tick) / 30.0 - 200.0, 200.0), y }
        only_paddle(
          edit round,
          if is_pointer_on_line { on_line } else { here + (goal - here).at_most(pace / 1.7) },
        )
        expect (pace, y, round.is_gliding(), gap_of(round, 0) >= 0.0) == (pace, y, true, true)
      }

      expect round.youngster().position.distance_to(goal) < 1.0
    }
  }
}

test "a key held against a boulder, from rest and head on, takes her round it" {
  (radius, gap, lead) = (each(36.0, 56.0), each(0.0, 10.0), each(50.0, 170.0))
  var round = around_boulder(radius, [(:mame, Vector { x: -radius - gap })]), ticks = 0
  while round.youngster().position.x < shore.middle.x + radius and ticks < 200 {
    only_paddle(edit round, round.youngster().position + Vector { x: lead })
    ticks += 1
  }

  // A dash still splashes.
  expect ticks < 4 * ticks_a_second and round.is_gliding() == (lead == 50.0)
}

test "a sharp turn beside a boulder that isn't in her way still splashes" {
  var round = around_boulder(50.0, [(:mame, Vector { x: -100.0, y: 70.0 })])
  for _ in 0..30 {
    only_paddle(edit round, round.youngster().position + Vector { x: 62.0 })
  }

  for _ in 0..3 {
    only_paddle(edit round, round.youngster().position + Vector { y: 62.0 })
  }

  expect not round.is_gliding()
}

test "with the pointer held on a boulder, she comes to rest against it" {
  offset = each(Vector {}, Vector { x: -30.0 }, Vector { x: 30.0 }, Vector { x: 5.0, y: -48.0 })
  var round = around_boulder(50.0, [(:mame, Vector { x: -200.0 })])
  for _ in 0..6 * ticks_a_second { only_paddle(edit round, shore.middle + offset) }
  expect 0.0 <= gap_of(round, 0) < 20.0 and round.youngster().velocity.length() < 2.0
}

test "an elder who squeezes her against a boulder doesn't push her in, and isn't moved by her" {
  (y, aim) = (each(0.0, 9.0), each(none, some(shore.middle)))
  goro = (Character.goro, Vector { x: -150.0, y })
  var round = around_boulder(50.0, [(:mame, Vector { x: -50.0 }), goro])
  var alone = around_boulder(50.0, [(:mame, Vector { x: 220.0 }), goro])
  var warm = copy round.water, nearest = 100.0
  warm.feed(shore.middle + Vector { x: -58.0 }, 40.0, 1.0)
  for _ in 0..4 * ticks_a_second {
    set_water(edit round, warm)
    set_water(edit alone, warm)
    round.advance(aim)
    alone.advance(alone.youngster().position)
    expect gap_of(round, 0) >= 0.0 and round.troop.monkeys[1] == alone.troop.monkeys[1]
    nearest = min(nearest, round.youngster().position.distance_to(round.troop.monkeys[1].position))
  }

  expect nearest < 45.0
}

test "in a wild mountain round, nobody enters a boulder, and no seat passes straight to a junior" {
  set_time_limit(120s)
  number = each(5, 17, 23, 9998)
  var round = Round(number, kind: :mountain), brushes = 0
  var before = copy round.troop.monkeys
  players.play_wildly(edit round, number + 1, now => {
    for who, monkey in now.troop.monkeys {
      expect now.pool.shore.extent(monkey.position) < 1.0
      expect monkey.position.distance_to(before[who].position) < 20.0
      for boulder in now.pool.boulders {
        expect boulder.center.distance_to(monkey.position) >= boulder.radius
        if boulder.gap_to(monkey.position) < 15.0 { brushes += 1 }
      }

      if before[who].seat is some(seat) { expect (now.troop.sitter(seat) else who) >= who }
      if monkey.seat is some(seat) { expect monkey.is_at(now.pool.seats[seat]) }
    }

    before = now.troop.monkeys
  })

  expect brushes > 20
  for index, warmth in round.diary.heat_map() {
    if round.pool.boulders.any(boulder => boulder.holds(grid.nth_cell(index).center())) {
      expect warmth == 0
    }
  }
}
