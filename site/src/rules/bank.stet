// Where a mouse finds the button that soaks. Crossing the pool to reach it would lead her off the
// seat, so it's a disc on the bank, which just touches the circle in which a pointer leaves her be.
import math { tau }
import ./grid
import ./pool { Pool }
import ./swimming { staying_distance }
import ./vector { Vector }

pub const button_radius = staying_distance

// The button leaves this much of the great vent in view.
const vent_room = 24.0

// The button's middle, which is as far from the water as the picture has room for.
pub fn button_place(pool: Pool, seat: Vector) -> Vector {
  List
      .filled_by(72, i => seat + Vector.from_angle(tau * F64(i) / 72.0) * (2.0 * button_radius))
      .filter(place => has_room(pool, place))
      .max_by(place => (1000.0 * pool.shore.extent(place)).to_int_clamped())
    else panic("there's room on the water's side of any seat")
}

fn has_room(pool: Pool, place: Vector) -> Bool {
  button_radius <= place.x <= grid.width - button_radius
    and button_radius <= place.y <= grid.height - button_radius
    and place.distance_to(pool.great_vent()) >= button_radius + vent_room
}

// Whether a mouse has left the seat's circle, but is on a straight line from it to the button.
pub fn is_on_way(mouse: Vector, seat: Vector, button: Vector) -> Bool {
  // A mouse that would keep her in the seat is never ignored.
  claim if mouse.distance_to(seat) <= 28.0 * 1.4 { not result }

  mouse.distance_to(seat) > staying_distance
    and mouse.distance_to(mouse.nearest_between(seat, button)) <= button_radius
}
