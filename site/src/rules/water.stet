// The heat in the spring, and the ways in which it moves. Nothing here clamps a temperature: since
// this file can't panic, every value that it stores is proved to fit in a Warmth.
import ./boulder { Boulder, is_clear_line }
import ./grid { Cell, Touched, cell_count, cell_size, columns, rows }
import ./vector { Vector }
import ./warmth { Warmth, blend, share, vent_warmth }

must not panic

// The water changes once a tick, and these are the fractions by which it does so.
const spreading = share(0.12)
const cooling = share(0.002)
const gathering = share(0.3)
const calm_loss = 0.0012
const churned_loss = 0.07
const icy_loss = 0.11

const ribbon_radius = 27.0
const splash_radius = 66.0

type CellIndex = Int where 0 <= it < cell_count

// The wake is the pocket of water that travels with the swimmer. `gaps` has the distance from each
// cell's middle to the nearest boulder, so that most cells needn't look for one. A cell whose
// middle is in a boulder is dry, and neither takes heat nor gives it.
pub type Water {
  pub readonly cells: List<Warmth>,
  pub readonly wake: Warmth,
  boulders: List<Boulder>,
  gaps: List<F64>,
}
  claim @cells.size == cell_count and @gaps.size == cell_count
  claim every method except [feed] { adds_no_heat(old self, self) }

pub spec fn Water.is_no_hotter_than(self, limit: Int) -> Bool {
  @wake <= limit and every warmth in @cells { warmth <= limit }
}

// The hottest water after a change is no hotter than the hottest before it.
pub spec fn adds_no_heat(before: Water, after: Water) -> Bool {
  every limit: Int {
    if before.is_no_hotter_than(limit) { after.is_no_hotter_than(limit) }
  }
}

// No cell has changed that a boulder hides from the swimmer.
pub spec fn spares_hidden_water(before: Water, after: Water, swimmer: Vector) -> Bool {
  every cell: Cell {
    is_clear_line(before.boulders, swimmer, cell.center()) or after.at(cell) == before.at(cell)
  }
}

pub fn Water.new(boulders: [Boulder] = []) -> Water {
  gaps = List.filled_by(cell_count, index => gap_at(boulders, grid.nth_cell(index).center()))
  Water { cells: List.filled(cell_count, 0), wake: 0, boulders, gaps }
}

fn gap_at(boulders: [Boulder], place: Vector) -> F64 {
  var gap = grid.width
  for boulder in boulders { gap = min(gap, boulder.gap_to(place)) }
  gap
}

pub fn Water.at(self, cell: Cell) -> Warmth {
  claim result == @cells[144 * cell.row + cell.column]

  @cells[cell.index()]
}

// Lets in a vent's water. Nothing else adds heat.
pub fn Water.feed(edit self, vent: Vector, radius: F64, strength: F64) {
  for touched in grid.patch(vent, radius) {
    index = touched.cell.index()
    if @gaps[index] < 0.0 { continue }
    @cells[index] = blend(@cells[index], vent_warmth, share(strength * touched.weight))
  }
}

// Carries the heat along. `travel` gives how far the water in a cell has just moved.
pub fn Water.flow(edit self, travel: fn(Cell) -> Vector) {
  @cells = List.filled_by(cell_count, index => {
    cell = grid.nth_cell(index)
    way = travel(cell)
    is_by_boulder = @gaps[index] < way.x.abs() + way.y.abs() + 1.5 * cell_size
    @between_cells(cell.center() - way, index, is_by_boulder)
  })
}

// The warmth that one cell gets from another. If a boulder is in the way, it keeps its own.
fn Water.passed(self, from: CellIndex, to: CellIndex) -> Warmth {
  @cells[if @are_parted(from, to) { to } else { from }]
}

fn Water.are_parted(self, one: CellIndex, other: CellIndex) -> Bool {
  @gaps[other] < 0.0
    or not is_clear_line(@boulders, grid.nth_cell(one).center(), grid.nth_cell(other).center())
}

// The warmth that a cell gets from any place, as a blend of the four cells around that place.
fn Water.between_cells(self, place: Vector, to: CellIndex, is_by_boulder: Bool) -> Warmth {
  claim every limit: Int {
    if @is_no_hotter_than(limit) { result <= limit }
  }

  (x, y) = (place.x / cell_size - 0.5, place.y / cell_size - 0.5)
  (column, row) = (x.to_int_clamped(0, columns - 2), y.to_int_clamped(0, rows - 2))
  (rightward, downward) = (share(x - F64(column)), share(y - F64(row)))
  index = row * columns + column
  if is_by_boulder {
    top = blend(@passed(index, to), @passed(index + 1, to), rightward)
    bottom = blend(@passed(index + columns, to), @passed(index + columns + 1, to), rightward)
    return blend(top, bottom, downward)
  }

  upper = blend(@cells[index], @cells[index + 1], rightward)
  lower = blend(@cells[index + columns], @cells[index + columns + 1], rightward)
  blend(upper, lower, downward)
}

// Each cell shares some heat with its neighbors, and loses some to the winter air.
pub fn Water.settle(edit self) {
  @cells = List.filled_by(cell_count, index => {
    cell = grid.nth_cell(index)
    blend(blend(@at(cell), @around(cell, 1), spreading), 0, cooling)
  })
}

// The mean of the four cells that are `gap` cells away.
fn Water.around(self, cell: Cell, gap: u8) -> Warmth {
  claim every limit: Int {
    if @is_no_hotter_than(limit) { result <= limit }
  }

  to = cell.index()
  left = to - min(gap, cell.column)
  right = to + min(gap, columns - 1 - cell.column)
  above = to - columns * min(gap, cell.row)
  below = to + columns * min(gap, rows - 1 - cell.row)
  if @gaps[to] < F64(gap) * cell_size {
    (@passed(left, to) + @passed(right, to) + @passed(above, to) + @passed(below, to)) / 4
  } else {
    (@cells[left] + @cells[right] + @cells[above] + @cells[below]) / 4
  }
}

// Snowmelt cools the water that it runs into.
pub fn Water.chill(edit self, icy_cells: [Touched]) {
  claim @wake == old @wake and every index, was in old @cells { 0 <= @cells[index] <= was }

  for touched in icy_cells {
    @cells[touched.cell.index()] = blend(@at(touched.cell), 0, share(icy_loss * touched.weight))
  }
}

// `chill` is how icy it is where the swimmer is, from 0 to 1.
pub fn Water.chill_wake(edit self, chill: F64) {
  claim 0 <= @wake <= old @wake and identical(@cells, old @cells)

  @wake = blend(@wake, 0, share(icy_loss * chill))
}

// A swimmer passes through. `churn` runs from 0 for a glide to 1 for a wild splash.
pub fn Water.stir(edit self, swimmer: Vector, churn: F64) {
  claim spares_hidden_water(old self, self, swimmer)

  beneath = @at(grid.cell_at(swimmer))
  gathered = blend(@wake, max(@wake, beneath), gathering)
  @wake = blend(gathered, 0, share(calm_loss + churned_loss * churn))
  @lay_ribbon(swimmer, 1.0 - churn)
  @splash(swimmer, churn)
}

fn Water.lay_ribbon(edit self, swimmer: Vector, strength: F64) {
  for touched in grid.patch(swimmer, ribbon_radius) {
    if not is_clear_line(@boulders, swimmer, touched.cell.center()) { continue }
    here = @at(touched.cell)
    portion = share(0.5 * strength * touched.weight)
    @cells[touched.cell.index()] = blend(here, max(here, @wake), portion)
  }
}

// Mixes the water near the swimmer with water from further off.
fn Water.splash(edit self, swimmer: Vector, churn: F64) {
  for touched in grid.patch(swimmer, splash_radius) {
    cell = touched.cell
    portion = share(0.4 * churn * touched.weight)
    if portion == 0 or not is_clear_line(@boulders, swimmer, cell.center()) { continue }
    @cells[cell.index()] = blend(@at(cell), @around(cell, 9), portion)
  }
}
