test "a number always gives the same spring, and the next number another" {
  expect Pool(12) == Pool(12)
  expect Pool(12).seats != Pool(13).seats
}

expect [1, 2, 4, 8].map(number => Pool(number).elders.size) == [2, 3, 4, 6]

test "in every spring, the seats and vents are in the water and well apart" {
  for number in 1..=last_spring {
    pool = Pool(number)
    places = pool.seats + pool.vents.map(vent => vent.place)
    for i, place in places {
      expect pool.shore.extent(place) < swimming_extent
      expect places[..i].all(other => other.distance_to(place) > 45.0)
    }
  }
}

test "no elder is in a spring twice, and there's always a seat to spare" (number: SpringNumber) {
  pool = Pool(number)
  expect Set.of(pool.elders).size == pool.elders.size
  expect not pool.elders.has(cast.youngster)
  expect pool.elders.size + 1 < pool.seats.size
}

test "a small vent rests and runs by turns, and the great one never rests" {
  small = Vent { place: Vector {}, flow: :fitful(0.0) }
  expect small.vigor(8.0) == 0.5 and small.vigor(24.0) == 0.0
  expect Vent { ..small, flow: :steady }.vigor(24.0) == 1.0
}
