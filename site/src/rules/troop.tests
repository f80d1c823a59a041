const ledge = Vector { x: 100.0, y: 100.0 }

// Mame has rank 1, Hana 2 and Goro 3.
fn three() -> Troop {
  var troop = Troop()
  troop.join(:mame, Vector { x: 300.0 })
  troop.join(:hana, Vector { x: 400.0 })
  troop.join(:goro, Vector { x: 500.0 })
  troop
}

fn seats(troop: Troop) -> List<Int?> { troop.monkeys.map(monkey => monkey.seat) }

expect three().monkeys.map(monkey => monkey.rank) == [1, 2, 3]

test "a seat goes to a senior, and never to a junior" {
  var troop = three()
  troop.make(1, :sit(4, ledge), boulders: [])
  troop.make(0, :sit(4, ledge), boulders: [])
  expect seats(troop) == [none, 4, none]
  troop.make(2, :sit(4, ledge), boulders: [])
  expect seats(troop) == [none, none, 4]
}

test "the youngest may have a seat once its sitter has swum off" {
  var troop = three()
  troop.make(2, :sit(4, ledge), boulders: [])
  troop.make(2, :swim(Vector { x: 600.0 }, Vector {}), boulders: [])
  troop.make(0, :sit(4, ledge), boulders: [])
  expect seats(troop) == [4, none, none]
}

test "a seat isn't free until its sitter is more than 28 units from it" {
  (distance, is_free) = each((0.0, false), (27.9, false), (28.1, true))
  var troop = three()
  troop.make(2, :sit(4, ledge), boulders: [])
  troop.make(2, :swim(ledge + Vector { x: distance }, Vector {}), boulders: [])
  troop.make(1, :sit(4, ledge), boulders: [])
  expect (troop.sitter(4) == 1) == is_free
}

test "a senior who only swims by turns nobody out" {
  var troop = three()
  troop.make(0, :sit(4, ledge), boulders: [])
  troop.make(2, :swim(ledge, Vector {}), boulders: [])
  troop.make(0, :sit(4, ledge), boulders: [])
  expect seats(troop) == [4, none, none] and troop.monkeys[0].ticks == 1
}

test "a junior who swims into a senior is the one who is moved" {
  x = each(490.0, 500.0)
  var troop = three()
  troop.make(0, :swim(Vector { x }, Vector {}), boulders: [])
  for _ in 0..30 {
    troop.make(0, :swim(troop.monkeys[0].position, Vector {}), boulders: [])
  }

  expect troop.monkeys[2].position == Vector { x: 500.0 }
  expect troop.monkeys[0].position.distance_to(Vector { x: 500.0 }) > 45.0
}

test "a senior swims straight through a junior's place" {
  var troop = three()
  troop.make(2, :swim(Vector { x: 305.0 }, Vector {}), boulders: [])
  expect troop.monkeys[2].position == Vector { x: 305.0 }
}

test "a monkey's ticks start again when she sits down or gets up" {
  var troop = three()
  for _ in 0..3 { troop.make(0, :sit(1, ledge), boulders: []) }
  expect troop.monkeys[0].ticks == 2
  troop.make(0, :swim(ledge, Vector {}), boulders: [])
  expect troop.monkeys[0].ticks == 0
}
