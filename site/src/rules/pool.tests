test "a number always gives the same spring, and the next number another" {
  expect Pool(12) == Pool(12)
  expect Pool(12).seats != Pool(13).seats
}

// Records and shared addresses go by a spring's number, so the figures in the next two tests are
// those of the first release. If one fails, mend the code, and leave the figures as they are.
test "spring 42 is as it was released" {
  pool = Pool(42)
  expect pool.elders == [:kenta, :taro, :hana, :ume] and pool.turning == -1.0
  expect pool.vents.map(vent => rounded(vent.place)) == [(231, 163), (766, 368), (395, 625)]
  expect (rounded(pool.great_vent()), rounded(pool.seat_by_great_vent()))
    == ((231, 163), (168, 224))
  expect pool.seats.map(rounded) == [
    (168, 224), (290, 134), (466, 107), (610, 156), (724, 290), (759, 446), (638, 542), (480, 609),
    (317, 618), (178, 535), (132, 400),
  ]
}

test "all 9,999 springs are as they were released" {
  set_time_limit(120s)
  var digest: u64 = 0
  for number in 1..=9999 {
    for byte in layout(Pool(number)).bytes { digest = digest *% 1_000_003 +% u64(byte) }
  }

  expect digest == 1_396_074_458_500_823_505
}

test "all 9,999 mountain springs are as they were released" {
  set_time_limit(120s)
  expect mountain_digest() == "d5f994b1e44ce839"
}

fn mountain_digest() -> Text {
  var digest: u64 = 0
  for number in 1..=9999 {
    pool = Pool(number, kind: :mountain)
    figures = pool.boulders.flat_map(it => [it.center.x, it.center.y, it.radius])
      + pool.streams.flat_map(it => [it.mouth.x, it.mouth.y, it.tip.x, it.tip.y])
    text = "{layout(pool)} {figures.map(figure => figure.to_fixed(1)).join(" ")}"
    for byte in text.bytes { digest = digest *% 1_000_003 +% u64(byte) }
  }

  digest.hex(16)
}

fn rounded(place: Vector) -> (Int, Int) {
  (place.x.round().to_int_clamped(), place.y.round().to_int_clamped())
}

// All that a player could tell of a pool. It's rounded, since a sine's last digit may change.
fn layout(pool: Pool) -> Text {
  outline = List.filled_by(12, hour => pool.shore.place(tau * F64(hour) / 12.0, 1.0))
  places = (outline + pool.seats + pool.vents.map(vent => vent.place)).map(
    place => "{place.x.to_fixed(1)},{place.y.to_fixed(1)}"
  )
  vigors = pool.vents.flat_map(vent => List.filled_by(8, i => vent.vigor(F64(5 * i)).to_fixed(2)))
  elders = pool.elders.map(elder => "{elder.title}")
  "{pool.turning.to_fixed(0)} {(places + vigors + elders).join(" ")}"
}

expect [1, 2, 4, 8].map(number => Pool(number).elders.size) == [2, 3, 4, 6]

test "in every spring, the seats and vents are in the water and well apart" {
  set_time_limit(120s)
  kind = each(Kind.all)
  for number in 1..=last_spring {
    pool = Pool(number, kind: kind)
    places = pool.seats + pool.vents.map(vent => vent.place)
    for i, place in places {
      expect pool.shore.extent(place) < swimming_extent
      expect places[..i].all(other => other.distance_to(place) > 45.0)
    }
  }
}

test "no elder is in a spring twice, and there's always a seat to spare" (number: SpringNumber) {
  pool = Pool(number)
  expect Set.of(pool.elders).size == pool.elders.size
  expect not pool.elders.has(cast.youngster)
  expect pool.elders.size + 1 < pool.seats.size
}

test "a small vent rests and runs by turns, and the great one never rests" {
  small = Vent { place: Vector {}, flow: :fitful(0.0) }
  expect small.vigor(8.0) == 0.5 and small.vigor(24.0) == 0.0
  expect Vent { ..small, flow: :steady }.vigor(24.0) == 1.0
}
