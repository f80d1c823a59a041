// The layout of a spring, all of which follows from its kind and its number.
import math { tau }
import random { Rng }
import ./boulder { Boulder, is_outside }
import ./cast { Character }
import ./shore { Shore, middle }
import ./snowmelt { Stream }
import ./terrain
import ./vector { Vector }

pub const last_spring = 9999
pub type SpringNumber = Int where 1 <= it <= last_spring, "Springs are numbered from 1 to 9999."

// Only a mountain spring has boulders and streams.
pub table Kind | title: Str {
  valley       | "Valley"
  mountain     | "Mountain"
}

const seat_count = 11
const seat_extent = 0.88
const vent_distance = 86.0

// Nobody swims further out than this.
pub const swimming_extent = 0.93

// The great vent never rests. A small one comes and goes, and `phase` says when.
pub type Flow = steady | fitful(phase: F64)
pub data Vent { place: Vector, flow: Flow }

const vent_cycle_seconds = 32.0

// How hard the vent is running, from 0 to 1.
pub fn Vent.vigor(self, seconds: F64) -> F64 {
  match @flow {
    :steady => 1.0
    :fitful(phase) =>
      0.5 * (0.1 + 1.5 * (tau * (seconds / vent_cycle_seconds + phase)).sin()).clamp(0.0, 1.0)
  }
}

// `turning` is 1 if the water circles clockwise, and -1 if not. The great vent and its seat come
// first in their lists, and the elders are listed from the lowest rank up.
pub data Pool {
  kind: Kind,
  number: SpringNumber,
  shore: Shore,
  turning: F64,
  seats: List<Vector>,
  vents: List<Vent>,
  elders: List<Character>,
  boulders: List<Boulder> = [],
  streams: List<Stream> = [],
}

// No boulder stands where a monkey may begin a round.
pub spec fn has_room_to_start(pool: Pool) -> Bool {
  is_outside(pool.boulders, middle) and every seat in pool.seats { is_outside(pool.boulders, seat) }
}

// Of the generator's methods, this keeps to those whose results Stet promises not to change, so
// that a number gives the same spring in every release.
pub fn Pool.new(number: SpringNumber, kind: Kind = :valley) -> Pool {
  claim has_room_to_start(result)

  var rng = random.new(if kind == :valley { number } else { last_spring + number })
  shore = Shore(edit rng)
  turning = if rng.float() < 0.5 { 1.0 } else { -1.0 }
  angles = seat_angles(shore, edit rng)

  // Each vent is just upstream of a seat, so that its plume washes over that seat.
  var vents = List<Vent>()
  phase = rng.float()
  for (seat, flow) in [(0, Flow.steady), (4, Flow.fitful(phase)), (7, Flow.fitful(phase + 0.5))] {
    vents.push(Vent { place: upstream_of(shore, angles[seat], turning), flow })
  }

  bare = Pool {
    kind,
    number,
    shore,
    turning,
    seats: angles.map(angle => shore.place(angle, seat_extent)),
    vents,
    elders: rng.sample(cast.elders, elder_count(number)),
  }

  if kind == :valley { bare } else { terrain.with_terrain(bare, edit rng) }
}

// Seats are spaced by distance along the shore, since equal angles would bunch them up.
fn seat_angles(shore: Shore, edit rng: Rng) -> List<F64> {
  first = tau * rng.float()
  angles = List.filled_by(361, degrees => first + F64(degrees).to_radians())
  var distances: List<F64> = [0.0]
  for i in 1..angles.size {
    step = shore.place(angles[i], seat_extent).distance_to(shore.place(angles[i - 1], seat_extent))
    distances.push(distances[i - 1] + step)
  }

  spacing = distances[360] / F64(seat_count)
  List.filled_by(seat_count, seat => {
    wanted = spacing * (F64(seat) + 0.15 * rng.float())
    angles[distances.partition_point(distance => distance < wanted)]
  })
}

fn upstream_of(shore: Shore, seat_angle: F64, turning: F64) -> Vector {
  seat = shore.place(seat_angle, seat_extent)
  var angle = seat_angle
  while shore.place(angle, seat_extent).distance_to(seat) < vent_distance {
    angle -= 0.01 * turning
  }

  shore.place(angle, seat_extent)
}

// The first springs are the quietest.
pub table elder_count(number: SpringNumber) -> Size {
  1     => 2
  2..=3 => 3
  4..=6 => 4
  else  => 4 + number % 3
}

pub fn Pool.great_vent(self) -> Vector { @vents[0].place }

// The great vent's plume makes this seat the warmest, so a round finds it to be the best seat. It's
// for when there's no round yet to ask.
pub fn Pool.seat_by_great_vent(self) -> Vector { @seats[0] }

pub fn Pool.seat_near(self, place: Vector, distance: F64) -> Int? {
  @seats.find_where(seat => place.distance_to(seat) <= distance)
}
