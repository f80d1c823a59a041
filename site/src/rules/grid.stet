// The picture is divided into square cells, and the water has a temperature in each.
import ./vector { Vector }

pub const columns = 144
pub const rows = 120
pub const cell_count = columns * rows
pub const cell_size = 6.0
pub const width = F64(columns) * cell_size
pub const height = F64(rows) * cell_size

pub type Column = Int where 0 <= it < columns
pub type Row = Int where 0 <= it < rows
pub data Cell { column: Column, row: Row }

// A place outside the picture belongs to the nearest cell.
pub fn cell_at(place: Vector) -> Cell {
  Cell {
    column: (place.x / cell_size).to_int_clamped(0, columns - 1),
    row: (place.y / cell_size).to_int_clamped(0, rows - 1),
  }
}

// Lists with an item for each cell go row by row.
pub fn Cell.index(self) -> Int { @row * columns + @column }

pub fn nth_cell(index: Int) -> Cell {
  require 0 <= index < cell_count

  Cell { column: index % columns, row: index / columns }
}

pub fn Cell.center(self) -> Vector {
  Vector { x: F64(@column) + 0.5, y: F64(@row) + 0.5 } * cell_size
}

// A cell in a round patch. Its weight falls smoothly from 1 in the middle to 0 at the edge.
pub data Touched { cell: Cell, weight: F64 }

pub fn patch(center: Vector, radius: F64) -> List<Touched> {
  corner = Vector { x: radius, y: radius }
  (first, last) = (cell_at(center - corner), cell_at(center + corner))
  var touched = List<Touched>()
  for row in first.row..=last.row {
    for column in first.column..=last.column {
      cell = Cell { column, row }
      offset = (cell.center() - center) / radius
      closeness = 1.0 - offset.x * offset.x - offset.y * offset.y
      if closeness > 0.0 {
        touched.push(Touched { cell, weight: closeness * closeness })
      }
    }
  }

  touched
}

expect cell_at(Vector { x: 13.0, y: 5.9 }) == Cell { column: 2, row: 0 }
expect cell_at(Vector { x: -50.0, y: 9000.0 }) == Cell { column: 0, row: rows - 1 }
expect patch(Vector { x: 33.0, y: 33.0 }, 7.0).size == 5
expect patch(Vector { x: 3.0, y: 3.0 }, 7.0).size == 3
