// Finds the lines along which the water has a given warmth, by marching squares.
import ../rules/grid { cell_size, columns, rows }
import ../rules/vector { Vector }
import ../rules/warmth { Warmth }

// Each two points of the result are the ends of one short line.
pub fn contour(cells: [Warmth], level: Warmth) -> List<Vector> {
  var ends = List<Vector>()
  for row in 0..rows - 1 {
    for column in 0..columns - 1 {
      index = row * columns + column
      is_warm = cells[index] >= level
      is_crossed = (cells[index + 1] >= level) != is_warm
        or (cells[index + columns] >= level) != is_warm
        or (cells[index + columns + 1] >= level) != is_warm
      if is_crossed { add_crossings(edit ends, cells, level, index) }
    }
  }

  ends
}

// Goes round the square whose top left corner is the given cell. A line that enters it also leaves,
// so the crossings come in pairs.
fn add_crossings(edit ends: List<Vector>, cells: [Warmth], level: Warmth, index: Int) {
  corners = [index, index + 1, index + columns + 1, index + columns]
  for i, from in corners {
    to = corners[(i + 1) % 4]
    if (cells[from] >= level) == (cells[to] >= level) { continue }
    part = F64(level - cells[from]) / F64(cells[to] - cells[from])
    start = grid.nth_cell(from).center()
    ends.push(start + (grid.nth_cell(to).center() - start) * part)
  }
}

test "one warm cell is ringed by a diamond, at the distance where the level is reached" {
  var cells: List<Warmth> = List.filled(grid.cell_count, 0)
  cell = grid.Cell { column: 7, row: 3 }
  cells[cell.index()] = 40_000
  ends = contour(cells, 10_000)
  expect ends.size == 8
  expect ends.all(end => end.distance_to(cell.center()) == 0.75 * cell_size)
}
