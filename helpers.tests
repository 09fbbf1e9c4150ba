// Helpers that the tests share. The models are written from the spec, and are slow on purpose.

import ./mask { Cell, Mask }
import ./symmetry { Symmetry }

// Reads rows such as "#./##", where # is a cell of the mask.
pub fn mask_of(drawing: Str) -> Mask {
  rows = drawing.split('/').list()
  Mask.of(rows[0].size, rows.size, cell => rows[cell.y][cell.x] == '#')
}

pub fn cells_of(drawing: Str) -> List<Cell> { mask_of(drawing).cells() }

pub fn model_is_one_piece(cells: [Cell]) -> Bool {
  var reached = copy cells.first_items(1)
  while cells.first_where(cell => not reached.has(cell) and is_beside(cell, reached))
      is some(next) {
    reached.push(next)
  }

  cells.size > 0 and reached.size == cells.size
}

pub fn is_beside(cell: Cell, others: [Cell]) -> Bool {
  others.any(other => (other.x - cell.x).abs() + (other.y - cell.y).abs() == 1)
}

// Where a symmetry takes these cells of a grid, in reading order. This flips whole rows and
// columns, where the code works out each cell's position.
pub fn model_image(cells: [Cell], width: Size, height: Size, kind: Symmetry) -> List<Cell> {
  rows = List.filled_by(height, y => List.filled_by(width, x => cells.has(Cell { x, y })))
  columns = List.filled_by(width, x => rows.map(row => row[x]))
  image = match kind {
    :left_right => rows.map(row => row.reversed())
    :top_bottom => rows.reversed()
    :half_turn => rows.reversed().map(row => row.reversed())
    :quarter_turn => columns.reversed()
    :diagonal => columns
    :antidiagonal => columns.reversed().map(column => column.reversed())
  }

  grid(width, height).filter(cell => image[cell.y][cell.x])
}

// Every cell of a grid, in reading order.
pub fn grid(width: Size, height: Size) -> List<Cell> {
  List.filled_by(width * height, n => Cell { x: n % width, y: n / width })
}
