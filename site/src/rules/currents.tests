import ./shore

test "the current runs from the great vent toward the seat beside it" (number: pool.SpringNumber) {
  spring = Pool(number)
  vent = spring.great_vent()
  flow = Currents(spring).velocity(grid.cell_at(vent))
  toward_seat = (spring.seat_by_great_vent() - vent).with_length(1.0)
  expect flow.x * toward_seat.x + flow.y * toward_seat.y > 0.8 * flow.length() > 10.0
}

test "a swimmer drags the water after her, and it's calm again later" {
  var currents = Currents(Pool(1))
  middle = grid.cell_at(shore.middle)
  at_rest = currents.velocity(middle)
  for step in -20..20 {
    currents.paddle(shore.middle + Vector { x: 3.0 * F64(step) }, Vector { x: 90.0 }, 1.0 / 30.0)
    currents.advance(1.0 / 30.0)
  }

  expect currents.velocity(middle).x > at_rest.x + 10.0
  for _ in 0..300 { currents.advance(1.0 / 30.0) }
  expect currents.velocity(middle) == at_rest
}

test "the circling that carries an elder is how the water moves when nobody stirs it" (
  number: pool.SpringNumber,
  degrees: u16,
) {
  spring = Pool(number)
  currents = Currents(spring)
  for extent in [0.1, 0.5, 0.95] {
    cell = grid.cell_at(spring.shore.place(F64(degrees).to_radians(), extent))
    expect calm_velocity(spring, cell) == currents.velocity(cell)
  }
}

test "the water runs along a boulder's edge, and neither it nor an eddy runs through" {
  spring = Pool(each(1..=12), kind: :mountain)
  var currents = Currents(spring), across = 0.0, along = 0.0
  for boulder in spring.boulders {
    currents.paddle(boulder.center + Vector { x: boulder.radius }, Vector { y: 270.0 }, 1.0)
  }

  currents.advance(1.0 / 30.0)
  for boulder in spring.boulders {
    for touched in grid.patch(boulder.center, boulder.radius + 2.0) {
      (place, flow) = (touched.cell.center(), currents.velocity(touched.cell))
      if boulder.gap_to(place) < -cell_size { expect flow.length() < 0.000001 }
      outward = (place - boulder.center).with_length(1.0)
      across += flow.dot(outward).abs()
      along += flow.dot(outward.turned()).abs()
    }
  }

  expect across < 0.25 * along
}
