// Sets of cells on a rectangular grid.

// x counts columns from the left and y counts rows from the top, both from 0.
pub data Cell { x: Int, y: Int }

internal type Mask {
  internal readonly width: Size,
  internal readonly height: Size,
  internal readonly rows: List<List<Bool>>,
}
  claim @rows.size == @height
  claim every row in @rows { row.size == @width }

pub Mask is Equal

internal fn Mask.blank(width: Size, height: Size) -> Mask {
  claim result.width == width and result.height == height
  claim every cell: Cell { not result.has(cell) }

  Mask { width, height, rows: List.filled(height, List.filled(width, false)) }
}

// Returns the cells of a grid that pass a test.
internal inline fn Mask.of(width: Size, height: Size, includes: pure fn(Cell) -> Bool) -> Mask {
  rows = List.filled_by(height, y => List.filled_by(width, x => includes(Cell { x, y })))
  Mask { width, height, rows }
}

// A cell that's off the grid is never in the mask.
internal fn Mask.has(self, cell: Cell) -> Bool {
  0 <= cell.x < @width and 0 <= cell.y < @height and @rows[cell.y][cell.x]
}

// How many cells the grid has.
internal fn Mask.area(self) -> Size {
  proved require @is_countable()
  claim @room() <= result

  proof sum_bounds(@rows, row => row.count(is_set => not is_set), 0, @width)
  @width * @height
}

internal fn Mask.is_empty(self) -> Bool {
  claim result == every cell: Cell { not @has(cell) }

  prove every y in 0..@height {
    every x in 0..@width {
      if @rows[y][x] {
        any cell: Cell { @has(cell) }
      }
    }
  } by {
    has_a_cell(self, Cell { x, y })
  }

  not @rows.any(row => row.has(true))
}

internal fn Mask.add(edit self, cell: Cell) {
  require 0 <= cell.x < @width and 0 <= cell.y < @height
  claim @is_sized_like(old self)
  claim @room() == (old self).room() - if (old self).has(cell) { 0 } else { 1 }
  claim @cell_count() == (old self).cell_count() + if (old self).has(cell) { 0 } else { 1 }
  claim every other: Cell { @has(other) == (other == cell or (old self).has(other)) }

  @rows[cell.y][cell.x] = true
}

// Lists the cells in reading order.
internal fn Mask.cells(self) -> List<Cell> {
  claim every cell: Cell { result.has(cell) == @has(cell) }
  claim result.size == @cell_count()

  var cells = List<Cell>()
  for y in 0..@height {
    spec above = cells.size
    for x in 0..@width {
      invariant cells.size == above + @rows[y][..x].count(is_set => is_set)
      invariant every cell: Cell {
        cells.has(cell) == (@has(cell) and (cell.y < y or (cell.y == y and cell.x < x)))
      }

      if @has(Cell { x, y }) { cells.push(Cell { x, y }) }
    }
  }

  cells
}

internal fn Mask.has_all(self, other: Mask) -> Bool {
  claim result == other.is_within(self)

  other.cells().all(cell => @has(cell))
}

internal fn Mask.union(self, other: Mask) -> Mask {
  proved require @is_sized_like(other)
  claim result.is_sized_like(self)
  claim every cell: Cell { result.has(cell) == (@has(cell) or other.has(cell)) }

  Mask.of(@width, @height, cell => @has(cell) or other.has(cell))
}

internal fn Mask.intersection(self, other: Mask) -> Mask {
  claim result.is_sized_like(self)
  claim every cell: Cell { result.has(cell) == (@has(cell) and other.has(cell)) }

  Mask.of(@width, @height, cell => @has(cell) and other.has(cell))
}

internal fn Mask.complement(self) -> Mask {
  claim result.is_sized_like(self)
  claim every cell: Cell { result.has(cell) == (@is_on_grid(cell) and not @has(cell)) }

  Mask.of(@width, @height, cell => not @has(cell))
}

// Counts the cells that are in just one of the masks.
internal fn Mask.count_differences(self, other: Mask) -> Int {
  proved require @is_sized_like(other) and @is_countable()
  claim result == @cells_apart(other)

  var total = 0
  for y, row in @rows {
    invariant total == range_list(0, y).sum(above => @cells_apart_in_row(other, above))
    invariant total <= @width * y

    total += count_unequal(row, other.rows[y])
  }

  total
}

fn count_unequal(a: [Bool], b: [Bool]) -> Int {
  require a.size == b.size
  claim result == range_list(0, a.size).count(x => a[x] != b[x])

  var total = 0
  for x in 0..a.size {
    if a[x] != b[x] { total += 1 }
  }

  total
}

// How many cells are in one mask and not in the other.
internal spec fn Mask.cells_apart(self, other: Mask) -> Int {
  range_list(0, @height).sum(y => @cells_apart_in_row(other, y))
}

internal spec fn Mask.cells_apart_in_row(self, other: Mask, y: Int) -> Int {
  require 0 <= y < @height
  claim result >= 0

  range_list(0, @width).count(x => @has(Cell { x, y }) != other.has(Cell { x, y }))
}

internal spec fn Mask.is_on_grid(self, cell: Cell) -> Bool {
  0 <= cell.x < @width and 0 <= cell.y < @height
}

// Whether a count of the grid's cells fits in a Size.
internal spec fn Mask.is_countable(self) -> Bool { @width * @height <= Size.largest() }

internal spec fn Mask.overlaps(self, other: Mask) -> Bool {
  any cell: Cell { @has(cell) and other.has(cell) }
}

// The part of the mask that's in a list.
internal spec fn Mask.only(self, cells: [Cell]) -> Mask {
  claim result.is_sized_like(self)
  claim every cell: Cell { result.has(cell) == (@has(cell) and cells.has(cell)) }

  rows = range_list(0, @height).map(y => {
    range_list(0, @width).map(x => @has(Cell { x, y }) and cells.has(Cell { x, y }))
  })

  prove every y in 0..@height { rows[y].size == @rows[y].size }
  Mask { width: @width, height: @height, rows }
}

internal spec fn Mask.is_within(self, other: Mask) -> Bool {
  every cell: Cell {
    if @has(cell) { other.has(cell) }
  }
}

internal spec fn Mask.is_sized_like(self, other: Mask) -> Bool {
  @width == other.width and @height == other.height
}

// How many cells are in the mask.
internal spec fn Mask.cell_count(self) -> Int {
  opaque

  claim result >= 0

  @rows.sum(row => row.count(is_set => is_set))
}

// How many more cells could be added, which shows that a search ends.
internal spec fn Mask.room(self) -> Int {
  opaque

  claim result >= 0

  @rows.sum(row => row.count(is_set => not is_set))
}

internal proof fn same_cells_are_equal(a: Mask, b: Mask) {
  require a.is_sized_like(b) and a.is_within(b) and b.is_within(a)
  claim a == b

  prove every y in 0..a.height { a.rows[y] == b.rows[y] } by {
    prove every x in 0..a.width { a.rows[y][x] == b.rows[y][x] } by {
      agree_at(a, b, Cell { x, y })
    }
  }
}

internal proof fn distance_is_symmetric(a: Mask, b: Mask) {
  require a.is_sized_like(b)
  claim a.cells_apart(b) == b.cells_apart(a)
}

internal proof fn only_equal_masks_are_0_apart(a: Mask, b: Mask) {
  require a.is_sized_like(b)
  claim a.cells_apart(b) >= 0 and (a.cells_apart(b) == 0) == (a == b)

  if a.cells_apart(b) == 0 {
    prove every y in 0..a.height { a.cells_apart_in_row(b, y) == 0 }
  }
}

proof fn agree_at(a: Mask, b: Mask, cell: Cell) {
  require a.is_within(b) and b.is_within(a)
  claim a.has(cell) == b.has(cell)
}

proof fn has_a_cell(mask: Mask, example: Cell) {
  require mask.has(example)
  claim any cell: Cell { mask.has(cell) }
}
