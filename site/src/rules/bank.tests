import ./pool { Kind, SpringNumber, last_spring }

test "in every spring the button is in the picture, off the swimming water, and beside the seat" {
  set_time_limit(5m)
  kind = each(Kind.all)
  for number in 1..=last_spring {
    spring = Pool(number, kind: kind)
    place = button_place(spring, spring.seat_by_great_vent())
    expect 39.2 <= place.x <= 864.0 - 39.2 and 39.2 <= place.y <= 720.0 - 39.2
    expect place.distance_to(spring.seat_by_great_vent()).is_near(78.4, 0.001)
    expect spring.shore.extent(place) > pool.swimming_extent
  }
}

fn within_circle(center: Vector, degrees: u16, part: u8) -> Vector {
  center + Vector.from_angle(F64(degrees).to_radians()) * (39.1 * F64(part) / 255.0)
}

test "no straight line from where the mouse keeps her seated to any of the button leads her off" (
  number: SpringNumber,
  from: (u16, u8),
  to: (u16, u8),
) {
  spring = Pool(number)
  (seat, button) = (spring.seat_by_great_vent(), button_place(spring, spring.seat_by_great_vent()))
  (start, end) = (within_circle(seat, from.0, from.1), within_circle(button, to.0, to.1))
  for step in 0..=100 {
    mouse = start + (end - start) * (F64(step) / 100.0)
    expect mouse.distance_to(seat) <= 39.2 or is_on_way(mouse, seat, button)
  }
}

test "a mouse that goes any other way leads her" {
  (seat, button) = (Vector { x: 100.0, y: 100.0 }, Vector { x: 178.4, y: 100.0 })
  for (x, y) in [(60.0, 100.0), (70.0, 130.0), (100.0, 140.0), (139.0, 60.0), (218.0, 100.0)] {
    expect not is_on_way(Vector { x, y }, seat, button)
  }
}
