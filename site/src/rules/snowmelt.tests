import ./coach
import ./pool { Pool }
import ./round { Round, only_move_water, set_water, staged }
import ./shore
import ./ticks { ticks_a_second }
import ./troop { Troop }
import ./warmth
import ./water { Water }

// Cold water, with a full wake that was gathered at this place.
pub fn water_with_full_wake(place: Vector) -> Water {
  var water = Water()
  water.feed(grid.cell_at(place).center(), 4.0, 1.0)
  for _ in 0..60 { water.stir(place, 0.0) }
  water
}

// Mame alone in a cold spring, with a full wake, already moving at the given velocity.
fn with_full_wake(spring: Pool, place: Vector, velocity: Vector) -> Round {
  var troop = Troop()
  troop.join(:mame, place)
  troop.make(0, :swim(place, velocity), boulders: [])
  staged(spring, water_with_full_wake(place), troop)
}

test "a glide across a tongue's middle costs half her heat, the hint says so, and she isn't pushed" {
  set_time_limit(120s)
  (number, pace) = (each(1..=8), each(50.0, 85.0, 110.0))
  spring = Pool { ..Pool(number, kind: :mountain), boulders: [] }
  for stream in spring.streams {
    across = (stream.tip - stream.mouth).turned().with_length(1.0)
    start = (stream.mouth + stream.tip) / 2.0 - across * 37.0
    var round = with_full_wake(spring, start, across * pace)
    var mild = with_full_wake(Pool { ..spring, streams: [] }, start, across * pace)
    expect warmth.degrees(round.water.wake).to_fixed(1) == "44.0"
    while round.youngster().position.distance_to(start) < 74.0 {
      aim = round.youngster().position + across * (pace / 1.7)
      round.advance(aim)
      mild.advance(aim)
      from_spine = (round.youngster().position.distance_to(start) - 37.0).abs()
      if from_spine < 35.9 { expect coach.hint(round) == :snowmelt }
      if from_spine > 36.1 { expect coach.hint(round) != :snowmelt }
      expect round.youngster() == mild.youngster()
    }

    expect warmth.degrees(round.water.wake) <= 39.0 and warmth.degrees(mild.water.wake) > 43.0
  }
}

test "a tongue keeps its water cold, and the hint is silent about a wake that has no heat" {
  spring = Pool(1, kind: :mountain)
  place = (spring.streams[0].mouth + spring.streams[0].tip) / 2.0
  var round = with_full_wake(spring, place, Vector {})
  var water = Water()
  water.chill(icy_cells(spring.streams))
  water.chill_wake(1.0)
  set_water(edit round, water)
  expect water == Water() and coach.hint(round) != :snowmelt

  water.feed(place, 1e12, 0.5)
  set_water(edit round, water)
  for _ in 0..ticks_a_second { only_move_water(edit round) }
  expect round.water.at(grid.cell_at(place)) < 5000
  expect round.water.at(grid.cell_at(shore.middle)) > 45_000
}
