import ./cast
import ./pool { last_spring, swimming_extent }

fn circle(center: Vector, radius: F64) -> List<Vector> {
  List.filled_by(40, i => center + Vector.from_angle(tau * F64(i) / 40.0) * radius)
}

test "a valley spring has no boulders and no streams" (number: pool.SpringNumber) {
  expect Pool(number).boulders.is_empty() and Pool(number).streams.is_empty()
}

test "every mountain spring has two to five boulders, and Goro can swim round each" {
  set_time_limit(120s)
  expect cast.elders.all(elder => elder.size <= 32.0)
  var counts = Set<Int>()
  for number in 1..=last_spring {
    spring = Pool(number, kind: :mountain)
    counts.add(spring.boulders.size)
    for i, boulder in spring.boulders {
      expect 2.0 * boulder.radius >= 70.0 and boulder.gap_to(middle) > 40.0
      expect spring.seats.all(seat => boulder.gap_to(seat) > 64.0)
      expect spring.vents.all(vent => boulder.gap_to(vent.place) > 64.0)
      for other in spring.boulders[..i] {
        expect (other.radius - boulder.radius).abs() >= 5.0
        expect other.center.distance_to(boulder.center) > other.radius + boulder.radius + 64.0
      }

      // His middle stays where he may swim, and his far shoulder stays off the bank.
      for (distance, limit) in [(32.0, swimming_extent), (64.0, 1.0)] {
        lap = circle(boulder.center, boulder.radius + distance)
        expect lap.all(place => spring.shore.extent(place) < limit)
      }
    }
  }

  expect counts == Set.of([2, 3, 4, 5])
}

test "every mountain spring has one or two streams from the bank, clear of the seats and vents" {
  set_time_limit(120s)
  var counts = Set<Int>()
  rim = circle(Vector {}, 28.0)
  for number in 1..=last_spring {
    spring = Pool(number, kind: :mountain)
    counts.add(spring.streams.size)
    for stream in spring.streams {
      expect spring.shore.extent(stream.mouth).is_near(1.0, 0.000001)
      expect spring.shore.extent(stream.tip) < 0.85
      for place in spring.seats + spring.vents.map(vent => vent.place) + [middle] {
        expect rim.all(offset => stream.chill_at(place + offset) == 0.0)
      }
    }
  }

  expect counts == Set.of([1, 2])
}
