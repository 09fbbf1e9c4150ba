// Sets of cells on a rectangular grid.

// x counts columns from the left and y counts rows from the top, both from 0.
pub data Cell { x: Int, y: Int }

internal type Mask {
  internal readonly width: Size,
  internal readonly height: Size,
  rows: List<List<Bool>>,
}
  claim @rows.size == @height
  claim every row in @rows { row.size == @width }

pub Mask is Equal

internal fn Mask.blank(width: Size, height: Size) -> Mask {
  claim result.width == width and result.height == height
  claim every cell: Cell { not result.has(cell) }

  Mask { width, height, rows: List.filled(height, List.filled(width, false)) }
}

// Returns the cells of a grid that pass a test.
internal fn Mask.of(width: Size, height: Size, includes: pure fn(Cell) -> Bool) -> Mask {
  rows = List.filled_by(height, y => List.filled_by(width, x => includes(Cell { x, y })))
  Mask { width, height, rows }
}

// A cell that's off the grid is never in the mask.
internal fn Mask.has(self, cell: Cell) -> Bool {
  0 <= cell.x < @width and 0 <= cell.y < @height and @rows[cell.y][cell.x]
}

internal fn Mask.add(edit self, cell: Cell) {
  require 0 <= cell.x < @width and 0 <= cell.y < @height
  claim @is_sized_like(old self)
  claim @room() == (old self).room() - if (old self).has(cell) { 0 } else { 1 }
  claim every other: Cell { @has(other) == (other == cell or (old self).has(other)) }

  @rows[cell.y][cell.x] = true
}

// Lists the cells in reading order.
internal fn Mask.cells(self) -> List<Cell> {
  claim every cell: Cell { result.has(cell) == @has(cell) }

  var cells = List<Cell>()
  for y in 0..@height {
    invariant every cell: Cell { cells.has(cell) == (@has(cell) and cell.y < y) }

    for x in 0..@width {
      invariant every cell: Cell {
        cells.has(cell) == (@has(cell) and (cell.y < y or (cell.y == y and cell.x < x)))
      }

      if @has(Cell { x, y }) { cells.push(Cell { x, y }) }
    }
  }

  cells
}

internal fn Mask.has_all(self, other: Mask) -> Bool {
  claim result == other.is_within(self)

  other.cells().all(cell => @has(cell))
}

internal fn Mask.union(self, other: Mask) -> Mask {
  proved require @is_sized_like(other)
  claim result.is_sized_like(self)
  claim every cell: Cell { result.has(cell) == (@has(cell) or other.has(cell)) }

  Mask.of(@width, @height, cell => @has(cell) or other.has(cell))
}

internal fn Mask.intersection(self, other: Mask) -> Mask {
  claim result.is_sized_like(self)
  claim every cell: Cell { result.has(cell) == (@has(cell) and other.has(cell)) }

  Mask.of(@width, @height, cell => @has(cell) and other.has(cell))
}

internal spec fn Mask.is_within(self, other: Mask) -> Bool {
  every cell: Cell {
    if @has(cell) { other.has(cell) }
  }
}

internal spec fn Mask.is_sized_like(self, other: Mask) -> Bool {
  @width == other.width and @height == other.height
}

// How many more cells could be added, which shows that a search ends.
internal spec fn Mask.room(self) -> Int {
  opaque

  claim result >= 0

  @rows.sum(row => row.count(is_set => not is_set))
}
