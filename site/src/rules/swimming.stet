// Turns what a monkey wants into her next move.
import ./feeling { Spot }
import ./pool { Pool, swimming_extent }
import ./ticks { tick_seconds }
import ./troop { Monkey, Move, is_held_by }
import ./vector { Vector }
import ./water { Water }

// A monkey who is this close to a seat can climb into it.
pub const seat_radius = 28.0

// The youngster's speed, for each unit that the pointer leads her by.
const eagerness = 1.7
const drifting_speed = 24.0

// Up to this speed she glides, and keeps the heat in her wake.
pub const gliding_speed = 110.0

// An elder with no wish goes with the `current`, which is the velocity of the water that she's in.
pub fn elder_move(elder: Monkey, wish: Spot?, pool: Pool, current: Vector) -> Move {
  spot = wish else return swim(elder, current, pool)
  if spot.seat is some(seat) and elder.position.distance_to(spot.place) <= seat_radius {
    return :sit(seat, spot.place)
  }

  swim(elder, ((spot.place - elder.position) * 3.0).at_most(elder.character.pace), pool)
}

// `aim` is where the player is leading her. Without one, she drifts toward warmth as the others do.
pub fn youngster_move(
  youngster: Monkey,
  elders: [Monkey],
  aim: Vector?,
  pool: Pool,
  water: Water,
  current: Vector,
) -> Move {
  if pool.seat_near(youngster.position, seat_radius) is some(seat)
      and not is_held_by(elders, seat) {
    place = pool.seats[seat]
    if (aim else place).distance_to(place) <= seat_radius * 1.4 { return :sit(seat, place) }
  }

  velocity = if aim is some(target) {
    ((target - youngster.position) * eagerness).at_most(youngster.character.pace)
  } else if feeling.wish(youngster, elders, pool, water) is some(spot) {
    (spot.place - youngster.position).at_most(drifting_speed)
  } else {
    current
  }

  swim(youngster, velocity, pool)
}

// Eases toward the wanted velocity, so that nobody starts or stops dead.
fn swim(monkey: Monkey, wanted: Vector, pool: Pool) -> Move {
  velocity = monkey.velocity + (wanted - monkey.velocity) * 0.18
  place = pool.shore.confine(monkey.position + velocity * tick_seconds, swimming_extent)
  :swim(place, (place - monkey.position) / tick_seconds)
}

// How roughly a stroke treats the water, from 0 to 1. Speed churns it, and so does a sharp turn.
pub fn churn(before: Vector, after: Vector) -> F64 {
  haste = (after.length() - gliding_speed) / 120.0
  swerve = (after.x * before.y - after.y * before.x).abs() / tick_seconds / 40_000.0 - 0.4
  max(haste, swerve).clamp(0.0, 1.0)
}

expect churn(Vector { x: 100.0 }, Vector { x: 100.0, y: 3.0 }) == 0.0
expect churn(Vector { x: 170.0 }, Vector { x: 170.0 }) == 0.5
expect churn(Vector { x: 100.0 }, Vector { x: 95.0, y: 15.0 }) > 0.5
