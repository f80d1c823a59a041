const vent = Vector { x: 201.0, y: 363.0 }

fn warmed() -> Water {
  var water = Water()
  for _ in 0..20 { water.feed(vent, 40.0, 0.5) }
  water
}

fn warmth_at(water: Water, x: F64) -> Warmth { water.at(grid.cell_at(Vector { x, y: vent.y })) }

fn hottest(water: Water) -> Warmth { max(water.cells.max() else 0, water.wake) }

// Swims from the vent to 300 units east of it.
fn after_swim(step: F64, churn: F64) -> Water {
  var water = warmed(), place = vent
  while place.x < vent.x + 300.0 {
    water.stir(place, churn)
    water.settle()
    place.x += step
  }

  water
}

test "a vent warms the water over it, and no further" {
  expect warmth_at(warmed(), vent.x) > 99_000
  expect warmth_at(warmed(), vent.x + 45.0) == 0
}

test "a current carries heat downstream" {
  var water = warmed()
  for _ in 0..20 { water.flow(_ => Vector { x: cell_size }) }
  expect warmth_at(water, vent.x + 120.0) == warmth_at(warmed(), vent.x)
  expect warmth_at(water, vent.x) == 0
}

test "still water spreads its heat, and loses it" {
  var water = warmed()
  for _ in 0..60 { water.settle() }
  expect warmth_at(water, vent.x + 45.0) > 0
  expect water.cells.sum() < warmed().cells.sum() * 9 / 10
}

test "a glide carries heat far, and a splash doesn't" {
  expect warmth_at(after_swim(3.0, 0.0), vent.x + 280.0) > 65_000
  expect warmth_at(after_swim(9.0, 0.9), vent.x + 280.0) < 10_000
}

test "splashing on a hot patch mixes it away" {
  var water = warmed()
  for _ in 0..30 { water.stir(vent, 1.0) }
  expect warmth_at(water, vent.x) < 25_000
}

test "no stroke or current, however wild, raises the hottest water" (
  place: Vector,
  churn: F64,
  travel: Vector,
) {
  var water = warmed()
  peak = hottest(water)
  water.stir(vent, churn)
  water.stir(place, churn)
  water.flow(_ => travel)
  expect hottest(water) <= peak
}

// This one is as small as they come, and its edge is 5 units east of the vent.
const rock = Boulder { center: vent + Vector { x: 40.0 }, radius: 35.0 }

test "no ribbon or splash changes the water behind a boulder, or draws on it" {
  churn = each(0.0, 0.5, 1.0)
  var water = Water(boulders: [rock])
  water.feed(vent, 30.0, 1.0)
  var hot_behind = copy water
  hot_behind.feed(vent + Vector { x: 78.0 }, 8.0, 1.0)
  before = copy hot_behind
  for _ in 0..10 {
    water.stir(vent, churn)
    hot_behind.stir(vent, churn)
  }

  expect hot_behind.cells != before.cells
  for index, warmth in hot_behind.cells {
    is_hidden = rock.blocks(vent, grid.nth_cell(index).center())
    expect warmth == if is_hidden { before.cells[index] } else { water.cells[index] }
  }
}

test "no current, however strong, carries heat through a boulder" {
  travel = Vector { x: each(2.0, 9.0, 90.0) }
  var water = Water(boulders: [rock])
  water.feed(vent, 20.0, 1.0)
  for _ in 0..60 {
    water.flow(_ => travel)
    expect warmth_at(water, vent.x + 90.0) == 0
  }
}

test "a boulder takes no heat, and doesn't cool the water beside it" {
  var water = Water(boulders: [rock])
  water.feed(vent, 1e12, 0.5)
  for _ in 0..20 {
    water.flow(_ => Vector { x: 2.0, y: -1.0 })
    water.settle()
  }

  expect water.cells[0] > 45_000
  for index, warmth in water.cells {
    expect warmth == if rock.holds(grid.nth_cell(index).center()) { 0 } else { water.cells[0] }
  }
}
