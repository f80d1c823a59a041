// The outline of a pool: an oval with a few bays and headlands.
import math { tau }
import random { Rng }
import ./grid
import ./vector { Vector }

pub const middle = Vector { x: grid.width / 2.0, y: grid.height / 2.0 + 6.0 }
const half_width = 362.0
const half_height = 288.0

// The shore swings in and out `count` times on its way round.
data Ripple { count: F64, height: F64, phase: F64 }

pub type Shore { ripples: List<Ripple> }

pub fn Shore.new(edit rng: Rng) -> Shore {
  var ripples = List<Ripple>()
  for (count, height) in [(2.0, 0.03), (3.0, 0.06), (4.0, 0.03), (5.0, 0.02)] {
    ripples.push(Ripple {
      count,
      height: height * (0.4 + 0.6 * rng.float()),
      phase: tau * rng.float(),
    })
  }

  Shore { ripples }
}

fn Shore.bulge(self, angle: F64) -> F64 {
  1.0 + @ripples.sum(ripple => ripple.height * (ripple.count * angle + ripple.phase).cos())
}

// `extent` is 0 in the middle of the pool and 1 on the shore.
pub fn Shore.place(self, angle: F64, extent: F64) -> Vector {
  outward = Vector { x: angle.cos() * half_width, y: angle.sin() * half_height }
  middle + outward * (extent * @bulge(angle))
}

pub fn Shore.extent(self, place: Vector) -> F64 {
  outward = Vector { x: (place.x - middle.x) / half_width, y: (place.y - middle.y) / half_height }
  outward.length() / @bulge(outward.angle())
}

// The place itself if it's no further out than `limit`, and otherwise one that's drawn in to there.
pub fn Shore.confine(self, place: Vector, limit: F64) -> Vector {
  extent = @extent(place)
  if extent <= limit { place } else { middle + (place - middle) * (limit / extent) }
}

test "the whole shore is in the picture, and its extent is 1" (seed: u32, degrees: u16) {
  var rng = random.new(seed)
  shore = Shore(edit rng)
  place = shore.place(F64(degrees).to_radians(), 1.0)
  expect 15.0 < place.x < grid.width - 15.0 and 15.0 < place.y < grid.height - 15.0
  expect shore.extent(place).is_near(1.0, 0.000001)
  expect shore.extent(shore.confine(place, 0.8)).is_near(0.8, 0.000001)
}
