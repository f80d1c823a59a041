import ./cast { Character }
import ./shore
import ./troop { Troop }

const spring = Pool(1)

// This seat has no vent near it.
const ledge = 2

// Goro has sat on the ledge for so long that he's rested, and Hana swims beside it.
fn troop_with(sitter: Int) -> Troop {
  var troop = Troop()
  troop.join(:hana, inward(50.0))
  troop.join(:goro, inward(50.0))
  for _ in 0..600 {
    troop.make(sitter, :sit(ledge, spring.seats[ledge]), boulders: [])
  }

  troop
}

fn wish_of(troop: Troop, who: Int, water: Water) -> Spot? {
  wish(troop.monkeys[who], troop.seniors_of(who), spring, water)
}

fn inward(distance: F64) -> Vector {
  spring.seats[ledge] + (shore.middle - spring.seats[ledge]).with_length(distance)
}

fn warmed_at(place: Vector, strength: F64) -> Water {
  var water = Water()
  water.feed(place, 40.0, strength)
  water
}

test "each monkey feels as far as her own reach, and no further" {
  (character, reach) = each(
    (Character.mame, 70.0),
    (Character.goro, 96.0),
    (Character.ume, 132.0),
    (Character.kenta, 104.0),
    (Character.hana, 120.0),
    (Character.taro, 84.0),
    (Character.sumi, 112.0),
  )
  (cell, middle) = (Cell { column: 70, row: 60 }, Vector { x: 423.0, y: 363.0 })
  for way in [Vector { x: 1.0 }, Vector { y: -1.0 }, Vector { x: -0.6, y: 0.8 }] {
    expect can_feel(Monkey { character, rank: 1, position: middle + way * (reach - 0.1) }, cell)
    expect not can_feel(Monkey { character, rank: 1, position: middle + way * (reach + 0.1) }, cell)
  }
}

test "a sitter stays put in water that's all alike" {
  expect wish_of(troop_with(1), 1, Water())?.seat == ledge
}

test "warm water within reach draws a sitter out, and toward it" {
  spot = wish_of(troop_with(1), 1, warmed_at(inward(70.0), 0.8)) else panic("he has no wish")
  expect spot.seat is none and spot.place.distance_to(inward(70.0)) < 25.0
}

test "a patch as wide as a ribbon is noticed anywhere within reach, on every side" {
  character = each(Character.all)
  monkey = Monkey { character, rank: 1, position: shore.middle }
  for degrees in 0..360 by 15 {
    for distance in [30.0, 0.7 * character.reach, character.reach - 12.0] {
      place = shore.middle + Vector.from_angle(F64(degrees).to_radians()) * distance
      var water = Water()
      water.feed(place, 27.0, 0.5)
      spot = wish(monkey, [], spring, water) else panic("nothing was felt at {degrees} degrees")
      expect spot.place.distance_to(place) < 20.0
    }
  }
}

test "the hottest water goes unnoticed if it's out of reach" {
  expect wish_of(troop_with(1), 1, warmed_at(inward(140.0), 1.0))?.seat == ledge
}

test "it takes more than slightly warmer water to beat a warm seat" {
  var water = warmed_at(spring.seats[ledge], 0.6)
  water.feed(inward(85.0), 40.0, 0.68)
  expect wish_of(troop_with(1), 1, water)?.seat == ledge
  water.feed(inward(85.0), 40.0, 0.9)
  expect wish_of(troop_with(1), 1, water)?.seat is none
}

test "a senior wishes for a junior's warm seat, but a junior doesn't wish for a senior's" {
  water = warmed_at(spring.seats[ledge], 0.8)
  expect wish_of(troop_with(0), 1, water)?.seat == ledge
  expect wish_of(troop_with(1), 0, water)?.seat is none
}

test "a long swim makes a cool seat better than warm water" {
  water = warmed_at(inward(100.0), 0.3)
  var troop = Troop()
  troop.join(:hana, inward(50.0))
  expect wish_of(troop, 0, water)?.seat is none
  for _ in 0..600 { troop.make(0, :swim(inward(50.0), Vector {}), boulders: []) }
  expect wish_of(troop, 0, water)?.seat == ledge
}

test "a fresh swimmer in the warmest water doesn't leave it for a cold seat" {
  var troop = Troop()
  troop.join(:hana, inward(70.0))
  place = grid.cell_at(inward(70.0)).center()
  expect wish_of(troop, 0, warmed_at(place, 0.9)) is none
}

test "a rested elder stays put for hot water behind a boulder, and gets up for it in plain view" {
  seat = spring.seats[ledge]
  ume = Monkey { character: :ume, rank: 1, position: seat, seat: ledge, ticks: 600 }
  rocky = Pool { ..spring, boulders: [Boulder { center: inward(68.0), radius: 35.0 }] }
  (turn, stays) = each((0.0, true), (0.9, false))
  patch = seat + Vector.from_angle((shore.middle - seat).angle() + turn) * 120.0

  // The water is at 36 degrees, and the middle of the patch at 43.
  var water = Water()
  water.feed(seat, 1e9, 0.2)
  water.feed(grid.cell_at(patch).center(), 18.0, 0.875)
  expect (wish(ume, [], rocky, water)?.seat == ledge) == stays
  expect wish(ume, [], spring, water) is some(Spot { seat: none, .. })
}

test "a weary swimmer doesn't feel a warm seat behind a boulder" {
  ume = Monkey { character: :ume, rank: 1, position: inward(120.0), ticks: 600 }
  rocky = Pool { ..spring, boulders: [Boulder { center: inward(68.0), radius: 35.0 }] }
  water = warmed_at(spring.seats[ledge], 0.8)
  expect wish(ume, [], spring, water)?.seat == ledge
  expect wish(ume, [], rocky, water) is none
}
