// The mirrors and turns that a body can be asked to look the same under.

import ./mask { Cell, Mask }

// diagonal mirrors in the line from the top left corner, and antidiagonal in the one from the top
// right.
pub table Symmetry | needs_square: Bool {
  left_right       | false
  top_bottom       | false
  half_turn        | false
  quarter_turn     | true
  diagonal         | true
  antidiagonal     | true
}

// A cell has at most seven twins.
internal type GroupSize = Int where 0 <= it <= 8

internal spec fn is_symmetric(mask: Mask, symmetries: [Symmetry]) -> Bool {
  every symmetry in symmetries {
    every cell: Cell {
      if mask.has(cell) { mask.has(image(symmetry, cell, mask.width, mask.height)) }
    }
  }
}

// Whether each symmetry takes the mask's grid onto itself.
internal spec fn suits(mask: Mask, symmetries: [Symmetry]) -> Bool {
  mask.width == mask.height or every symmetry in symmetries { not symmetry.needs_square }
}

// Returns where a symmetry takes a cell, on a grid of this size.
internal fn image(symmetry: Symmetry, cell: Cell, width: Size, height: Size) -> Cell {
  require 0 <= cell.x < width and 0 <= cell.y < height
  claim never panics

  Cell { x, y } = cell
  from_right = width - 1 - x
  from_bottom = height - 1 - y
  match symmetry {
    :left_right => Cell { x: from_right, y }
    :top_bottom => Cell { x, y: from_bottom }
    :half_turn => Cell { x: from_right, y: from_bottom }
    :quarter_turn => Cell { x: from_bottom, y: x }
    :diagonal => Cell { x: y, y: x }
    :antidiagonal => Cell { x: from_bottom, y: from_right }
  }
}

internal fn has_symmetries(mask: Mask, symmetries: [Symmetry]) -> Bool {
  claim result == is_symmetric(mask, symmetries)

  cells = mask.cells()
  symmetries.all(
    symmetry => cells.all(cell => mask.has(image(symmetry, cell, mask.width, mask.height)))
  )
}

// Adds a cell and its twins, which are the cells that the symmetries take it to, alone or one after
// another. A cell that's already in the mask is taken to have its twins. most_added counts down to
// show that the recursion is shallow.
internal fn add_with_twins(
  edit mask: Mask,
  cell: Cell,
  symmetries: [Symmetry],
  most_added: GroupSize = 8,
) {
  proved require missing_twins(mask, cell) <= most_added
  proved require mask.is_on_grid(cell) and suits(mask, symmetries)
  claim mask.has(cell) and (old mask).is_within(mask) and mask.is_sized_like(old mask)
  claim every symmetry in symmetries {
    every added: Cell {
      if mask.has(added) and not (old mask).has(added) {
        mask.has(image(symmetry, added, mask.width, mask.height))
      }
    }
  }

  // Only twins are added, so the mask stays inside any symmetric limit.
  claim every limit: Mask {
    if limit.is_sized_like(mask)
        and is_symmetric(limit, symmetries)
        and limit.has(cell)
        and (old mask).is_within(limit) {
      mask.is_within(limit)
    }
  }

  claim if (old mask).has(cell) { mask == old mask } else { mask.room() < (old mask).room() }
  claim terminates
  decreases most_added

  if mask.has(cell) { return }
  mask.add(cell)
  for symmetry in symmetries {
    invariant every each in symmetries {
      every added: Cell {
        if added != cell and mask.has(added) and not (old mask).has(added) {
          mask.has(image(each, added, mask.width, mask.height))
        }
      }
    }

    proof fewer_twins_are_missing(old mask, mask, cell, symmetry)
    add_with_twins(
      edit mask,
      image(symmetry, cell, mask.width, mask.height),
      symmetries,
      most_added - 1,
    )
  }
}

// Of the eight places that symmetries could take a cell to, how many aren't in the mask.
spec fn missing_twins(mask: Mask, cell: Cell) -> Int {
  claim 0 <= result <= 8

  missing_flips(mask, cell)
    + if mask.width == mask.height { missing_flips(mask, Cell { x: cell.y, y: cell.x }) } else { 0 }
}

spec fn missing_flips(mask: Mask, cell: Cell) -> Int {
  if not mask.is_on_grid(cell) { return 0 }
  Cell { x, y } = cell
  (from_right, from_bottom) = (mask.width - 1 - x, mask.height - 1 - y)
  missing(mask, cell)
    + missing(mask, Cell { x: from_right, y })
    + missing(mask, Cell { x, y: from_bottom })
    + missing(mask, Cell { x: from_right, y: from_bottom })
}

spec fn missing(mask: Mask, cell: Cell) -> Int {
  opaque

  claim 0 <= result <= 1

  Int(not mask.has(cell))
}

proof fn fewer_twins_are_missing(before: Mask, after: Mask, cell: Cell, symmetry: Symmetry) {
  require before.is_within(after) and before.is_sized_like(after) and suits(after, [symmetry])
  require after.has(cell) and not before.has(cell)
  claim missing_twins(after, image(symmetry, cell, after.width, after.height))
    < missing_twins(before, cell)

  prove every other: Cell { missing(after, other) <= missing(before, other) }
}

internal fn add_all_with_twins(edit mask: Mask, cells: [Cell], symmetries: [Symmetry]) {
  proved require suits(mask, symmetries) and every cell in cells { mask.is_on_grid(cell) }
  claim (old mask).is_within(mask) and mask.is_sized_like(old mask)
  claim every cell in cells { mask.has(cell) }
  claim if is_symmetric(old mask, symmetries) { is_symmetric(mask, symmetries) }
  claim every limit: Mask {
    if limit.is_sized_like(mask)
        and is_symmetric(limit, symmetries)
        and every cell in cells { limit.has(cell) }
        and (old mask).is_within(limit) {
      mask.is_within(limit)
    }
  }

  claim if cells.is_empty() { mask == old mask }
  claim mask == old mask or mask.room() < (old mask).room()

  for cell in cells { add_with_twins(edit mask, cell, symmetries) }
}

// Returns the smallest symmetric mask that has all of this one.
internal fn with_twins(mask: Mask, symmetries: [Symmetry]) -> Mask {
  proved require suits(mask, symmetries)
  claim mask.is_within(result) and result.is_sized_like(mask) and is_symmetric(result, symmetries)
  claim every limit: Mask {
    if limit.is_sized_like(mask) and is_symmetric(limit, symmetries) and mask.is_within(limit) {
      result.is_within(limit)
    }
  }

  var whole = Mask.blank(mask.width, mask.height)
  add_all_with_twins(edit whole, mask.cells(), symmetries)
  whole
}

// Doing any symmetry four times brings a cell back, so none takes a cell into a symmetric mask from
// outside it.
internal proof fn complement_is_symmetric(mask: Mask, symmetries: [Symmetry]) {
  require is_symmetric(mask, symmetries) and suits(mask, symmetries)
  claim is_symmetric(mask.complement(), symmetries)

  prove every kind in symmetries {
    every cell: Cell {
      if mask.is_on_grid(cell) and mask.has(image(kind, cell, mask.width, mask.height)) {
        mask.has(cell)
      }
    }
  }
}

// Every other claim takes image's word for what a symmetry does, so this checks it. A symmetry
// moves the grid as one stiff sheet, and puts the top corners where its name says. A cell can then
// land in just one place, which is as many steps from each of those corners as it was before.
internal proof fn the_grid_moves_as_one(symmetry: Symmetry, cell: Cell, width: Size, height: Size) {
  require 0 <= cell.x < width and 0 <= cell.y < height
  require width == height or not symmetry.needs_square

  spec landed = top_corners_after(symmetry, width, height)
  claim every place: Cell {
    (place == image(symmetry, cell, width, height))
      == (0 <= place.x < width
        and 0 <= place.y < height
        and steps(place, landed.0) == steps(cell, Cell { x: 0, y: 0 })
        and steps(place, landed.1) == steps(cell, Cell { x: width - 1, y: 0 }))
  }
}

// Where the top left and top right corners land.
spec fn top_corners_after(symmetry: Symmetry, width: Size, height: Size) -> (Cell, Cell) {
  (top_left, top_right) = (Cell { x: 0, y: 0 }, Cell { x: width - 1, y: 0 })
  (bottom_left, bottom_right) = (Cell { x: 0, y: height - 1 }, Cell { x: width - 1, y: height - 1 })
  match symmetry {
    :left_right => (top_right, top_left)
    :top_bottom => (bottom_left, bottom_right)
    :half_turn => (bottom_right, bottom_left)
    :quarter_turn => (top_right, bottom_right)
    :diagonal => (top_left, bottom_left)
    :antidiagonal => (bottom_right, top_right)
  }
}

spec fn steps(a: Cell, b: Cell) -> Int { (a.x - b.x).abs() + (a.y - b.y).abs() }
