// How the water moves: a slow circling of the whole pool, and the eddies behind a swimmer.
//
// The motion is kept as a stream function, which is a landscape whose contours the water follows,
// faster where they're closer. Water that moves in this way never piles up or drains away, so there
// is no pressure to solve for.
import ./boulder { Boulder }
import ./grid { Cell, cell_count, cell_size, columns, rows }
import ./pool { Pool }
import ./terrain
import ./vector { Vector }

const circling = 4200.0
const eddy_radius = 46.0
const eddy_spacing = 38.0
const eddy_seconds = 1.5
const faintest_spin = 40.0

data Eddy { place: Vector, spin: F64 }

// `openness` falls to 0 at the shore and at each boulder, which keeps eddies from running into the
// rocks.
pub type Currents {
  calm: List<F64>,
  openness: List<F64>,
  stream: List<F64>,
  eddies: List<Eddy> = [],
  distance_since_eddy: F64 = 0.0,
  side: F64 = 1.0,
}
  claim @stream.size == cell_count

pub fn Currents.new(pool: Pool) -> Currents {
  calm = List.filled_by(cell_count, index => calm_stream(pool, grid.nth_cell(index).center()))
  openness = List.filled_by(cell_count, index => openness_at(pool, grid.nth_cell(index).center()))
  Currents { calm, openness, stream: calm }
}

fn openness_at(pool: Pool, place: Vector) -> F64 {
  var openness = ((1.0 - pool.shore.extent(place)) * 8.0).clamp(0.0, 1.0)
  for boulder in pool.boulders { openness *= 1.0 - sway(boulder, place) }
  openness
}

// A boulder's hold on the water, from 1 at its edge to 0 before the next boulder or the bank.
fn sway(boulder: Boulder, place: Vector) -> F64 {
  nearness = (1.0 - boulder.gap_to(place) / terrain.passage).clamp(0.0, 1.0)
  nearness * nearness
}

// The landscape is level under each boulder, so the contours go round it.
fn calm_stream(pool: Pool, place: Vector) -> F64 {
  var height = circling_stream(pool, place)
  for boulder in pool.boulders {
    part = sway(boulder, place)
    if part > 0.0 {
      height += (circling_stream(pool, boulder.center) - height) * part
    }
  }

  height
}

fn circling_stream(pool: Pool, place: Vector) -> F64 {
  extent = pool.shore.extent(place)
  -pool.turning * circling * min(extent * extent, 1.2)
}

// The velocity of the pool's own circling, without anyone's eddies.
pub fn calm_velocity(pool: Pool, cell: Cell) -> Vector {
  (place, across, down) = (cell.center(), Vector { x: cell_size }, Vector { y: cell_size })
  Vector {
    x: (calm_stream(pool, place + down) - calm_stream(pool, place - down)) / (2.0 * cell_size),
    y: (calm_stream(pool, place - across) - calm_stream(pool, place + across)) / (2.0 * cell_size),
  }
}

// In units a second.
pub fn Currents.velocity(self, cell: Cell) -> Vector {
  if cell.column == 0 or cell.column == columns - 1 or cell.row == 0 or cell.row == rows - 1 {
    return Vector {}
  }

  index = cell.index()
  Vector {
    x: (@stream[index + columns] - @stream[index - columns]) / (2.0 * cell_size),
    y: (@stream[index - 1] - @stream[index + 1]) / (2.0 * cell_size),
  }
}

// A swimmer sheds eddies to left and right by turns, which drag the water after her.
pub fn Currents.paddle(edit self, swimmer: Vector, velocity: Vector, seconds: F64) {
  @distance_since_eddy += velocity.length() * seconds
  if @distance_since_eddy < eddy_spacing { return }

  sideways = Vector { x: -velocity.y, y: velocity.x }.with_length(20.0)
  spin = velocity.length() * (8.0 + velocity.length() / 14.0)
  @eddies.push(Eddy { place: swimmer + sideways * @side, spin: spin * @side })
  @distance_since_eddy = 0.0
  @side = -@side
}

pub fn Currents.advance(edit self, seconds: F64) {
  @eddies = @eddies
    .map(eddy => Eddy {
      place: eddy.place + @velocity(grid.cell_at(eddy.place)) * seconds,
      spin: eddy.spin * (1.0 - seconds / eddy_seconds),
    })
    .filter(eddy => eddy.spin.abs() > faintest_spin)

  @stream.copy_from(@calm)
  for eddy in @eddies {
    for touched in grid.patch(eddy.place, eddy_radius) {
      index = touched.cell.index()
      @stream[index] += eddy.spin * touched.weight * @openness[index]
    }
  }
}
