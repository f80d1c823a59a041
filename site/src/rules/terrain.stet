// Where a mountain spring's streams and boulders go. Each is tried at random until it fits.
import math { tau }
import random { Rng }
import ./boulder { Boulder }
import ./pool { Pool, has_room_to_start }
import ./shore { middle }
import ./snowmelt { Stream }
import ./vector { Vector }

// No two boulders in a spring have the same one.
const radii: List<F64> = [36.0, 41.0, 46.0, 51.0, 56.0]

// There's this much open water all round a boulder. The largest elder is 64 across.
pub const passage = 68.0

// How far a tongue keeps from the middle of a seat or a vent.
const stream_margin = 34.0
const start_margin = 44.0
const longest_tongue = 340.0
const stream_tries = 6000
const boulder_tries = 60

pub fn with_terrain(bare: Pool, edit rng: Rng) -> Pool {
  claim if has_room_to_start(bare) { has_room_to_start(result) }

  loop {
    var pool = copy bare
    add_stream(edit pool, edit rng, crosses_route: true)

    // Some shores leave no room for that one, and get an ordinary stream in its place.
    if pool.streams.is_empty() or rng.below(2) == 0 { add_stream(edit pool, edit rng) }
    for radius in rng.sample(radii, 2 + rng.below(4)) { add_boulder(edit pool, edit rng, radius) }
    if pool.boulders.size >= 2 { return pool }
  }
}

fn fixtures(pool: Pool) -> List<Vector> { pool.seats + pool.vents.map(vent => vent.place) }

// The route that's crossed is the one that wins in the valley: from the best seat, straight through
// the middle.
fn add_stream(edit pool: Pool, edit rng: Rng, crosses_route: Bool = false) {
  best_seat_place = pool.seat_by_great_vent()
  for _ in 0..stream_tries {
    mouth = pool.shore.place(tau * rng.float(), 1.0)
    tip = if crosses_route {
      crossing = best_seat_place + (middle - best_seat_place) * (0.3 + 0.5 * rng.float())
      crossing + (crossing - mouth).with_length(45.0 + 40.0 * rng.float())
    } else {
      heading = Vector.from_angle((middle - mouth).angle() + rng.float() - 0.5)
      mouth + heading * (160.0 + 90.0 * rng.float())
    }

    stream = Stream { mouth, tip }
    if has_room_for_stream(pool, stream) {
      pool.streams.push(stream)
      return
    }
  }
}

fn has_room_for_stream(pool: Pool, stream: Stream) -> Bool {
  spine = stream.tip - stream.mouth

  // She has to be able to pass in front of the top elder with her wake still hot.
  best_seat_place = pool.seat_by_great_vent()
  doorstep = best_seat_place + (middle - best_seat_place).with_length(60.0)
  spine.length() <= longest_tongue
    and stream.gap_to(doorstep) >= 8.0
    and stream.gap_to(middle) >= start_margin
    and fixtures(pool).all(place => stream.gap_to(place) >= stream_margin)
    and pool.streams.all(other => every step in 0..=10 {
      other.gap_to(stream.mouth + spine * (F64(step) / 10.0)) >= 2.0 * passage
    })
}

fn add_boulder(edit pool: Pool, edit rng: Rng, radius: F64) {
  claim if has_room_to_start(old pool) { has_room_to_start(pool) }

  for _ in 0..boulder_tries {
    boulder = Boulder {
      center: pool.shore.place(tau * rng.float(), 0.25 + 0.5 * rng.float()),
      radius,
    }

    if has_room_for_boulder(pool, boulder) {
      pool.boulders.push(boulder)
      return
    }
  }
}

fn has_room_for_boulder(pool: Pool, boulder: Boulder) -> Bool {
  claim if result {
    not boulder.holds(middle) and every seat in pool.seats { not boulder.holds(seat) }
  }

  Boulder { center, radius } = boulder
  boulder.gap_to(middle) >= start_margin
    and pool.boulders.all(other => other.gap_to(center) >= radius + passage)
    and pool.streams.all(stream => stream.gap_to(center) >= radius)
    and fixtures(pool).all(place => boulder.gap_to(place) >= passage)
    and every step in 0..24 {
      pool.shore.extent(center + Vector.from_angle(tau * F64(step) / 24.0) * (radius + passage))
        < 1.0
    }
}
