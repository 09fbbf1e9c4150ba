// Finds the connected pieces of a mask. Cells are joined by their sides, and not by their corners.

import ./mask { Cell, Mask }
import ./symmetry { Symmetry, image, is_symmetric }

internal spec fn touches(a: Cell, b: Cell) -> Bool {
  (a.x == b.x and (a.y == b.y + 1 or b.y == a.y + 1))
    or (a.y == b.y and (a.x == b.x + 1 or b.x == a.x + 1))
}

// A mask is one piece if its cells can be laid down one by one, each touching an earlier one.
internal spec fn is_one_piece(mask: Mask) -> Bool {
  any order: Order { lists(order.cells, mask) and is_laid_touching(order.cells) }
}

// Unlike a plain List, this has no largest size, so it always has room for one more cell.
spec data Order { cells: List<Cell> }

internal spec fn lists(order: [Cell], mask: Mask) -> Bool {
  every cell: Cell { mask.has(cell) == order.has(cell) }
}

spec fn is_laid_touching(order: [Cell]) -> Bool {
  order.size > 0 and every i in 1..order.size {
    any j in 0..i { touches(order[j], order[i]) }
  }
}

internal spec fn borders(cell: Cell, mask: Mask) -> Bool {
  any other: Cell { mask.has(other) and touches(other, cell) }
}

// No other cell of the mask touches the piece.
internal spec fn is_whole(piece: Mask, mask: Mask) -> Bool {
  every a: Cell {
    every b: Cell {
      if piece.has(a) and mask.has(b) and touches(a, b) { piece.has(b) }
    }
  }
}

// The cells all lie in one piece of the mask.
internal spec fn connects(mask: Mask, cells: Mask) -> Bool {
  any part: Mask {
    is_one_piece(part) and cells.is_within(part) and part.is_within(mask)
  }
}

// The list has the cells of one of the mask's pieces.
internal spec fn is_piece_of(cells: [Cell], mask: Mask) -> Bool {
  is_laid_touching(cells) and every a in cells {
    mask.has(a) and every b: Cell {
      if mask.has(b) and touches(a, b) { cells.has(b) }
    }
  }
}

internal fn neighbors(cell: Cell) -> [Cell; 4] {
  proved require -1 <= cell.x <= Size.largest() and -1 <= cell.y <= Size.largest()
  claim every other: Cell { result.has(other) == touches(cell, other) }

  Cell { x, y } = cell
  [Cell { x, y: y - 1 }, Cell { x: x - 1, y }, Cell { x: x + 1, y }, Cell { x, y: y + 1 }]
}

// Returns the piece of the mask that start is in.
internal fn piece_at(mask: Mask, start: Cell) -> Mask {
  require mask.has(start)
  claim result.has(start) and result.is_within(mask) and result.is_sized_like(mask)
  claim is_one_piece(result) and is_whole(result, mask)

  var piece = Mask.blank(mask.width, mask.height)
  _order = flood(mask, start, edit piece)

  // The order of the flood is what shows that it's one piece.
  proof order_shows_one_piece(_order, piece)
  piece
}

// Lists the cells of each piece. The largest piece is first, and ties are in reading order.
internal fn largest_first(mask: Mask) -> List<List<Cell>> {
  claim every piece in result { is_piece_of(piece, mask) }
  claim every cell: Cell {
    if mask.has(cell) {
      any piece in result { piece.has(cell) }
    }
  }

  var seen = Mask.blank(mask.width, mask.height), pieces = List<List<Cell>>()
  for cell in mask.cells() {
    invariant is_whole(seen, mask) and seen.is_within(mask)
    invariant every other: Cell {
      if seen.has(other) {
        any piece in pieces { piece.has(other) }
      }
    }

    if not seen.has(cell) { pieces.push(flood(mask, cell, edit seen)) }
  }

  prove mask.is_within(seen)
  pieces.sort_by(piece => -piece.size)
  pieces
}

// Spreads from start over the cells that haven't been seen, and returns them, nearest first.
fn flood(mask: Mask, start: Cell, edit seen: Mask) -> List<Cell> {
  require mask.has(start)
  proved require seen.is_sized_like(mask)
  claim seen.is_sized_like(old seen)
  claim is_laid_touching(result) and result[0] == start
  claim every cell in result { mask.has(cell) }
  claim every cell in result { cell == start or not (old seen).has(cell) }
  claim every cell: Cell { seen.has(cell) == ((old seen).has(cell) or result.has(cell)) }
  claim every a in result {
    every b: Cell {
      if mask.has(b) and touches(a, b) { seen.has(b) }
    }
  }

  var found: List<Cell> = [start], done = 0
  seen.add(start)
  while done < found.size {
    decreases Size.largest() - done

    // No cell is found twice, so the list can't outgrow the grid.
    invariant seen.room() + found.size <= (old seen).room() + 1
    invariant is_laid_touching(found) and found[0] == start
    invariant every cell in found { mask.has(cell) }
    invariant every cell in found { cell == start or not (old seen).has(cell) }

    // Every neighbor of a finished cell has been seen, so the piece is whole at the end.
    invariant every i in 0..done {
      every b: Cell {
        if mask.has(b) and touches(found[i], b) { seen.has(b) }
      }
    }

    for next in neighbors(found[done]) {
      if mask.has(next) and not seen.has(next) {
        seen.add(next)
        found.push(next)
      }
    }

    done += 1
  }

  found
}

internal proof fn is_never_blank(mask: Mask) {
  require is_one_piece(mask)
  claim any cell: Cell { mask.has(cell) }

  prove every order: Order {
    if lists(order.cells, mask) and is_laid_touching(order.cells) { mask.has(order.cells[0]) }
  }
}

// One piece is still one piece when it gains a cell that's beside it.
internal proof fn stays_one_piece(before: Mask, after: Mask, added: Cell) {
  require is_one_piece(before) and borders(added, before)
  require every cell: Cell { after.has(cell) == (cell == added or before.has(cell)) }
  claim is_one_piece(after)

  prove every order: Order {
    if lists(order.cells, before) and is_laid_touching(order.cells) { is_one_piece(after) }
  } by {
    one_more_is_laid_touching(order.cells, added)
  }
}

proof fn one_more_is_laid_touching(order: [Cell], added: Cell) {
  require is_laid_touching(order) and any j in 0..order.size { touches(order[j], added) }
  claim is_laid_touching(order + [added])
}

internal proof fn order_shows_one_piece(cells: [Cell], mask: Mask) {
  require lists(cells, mask) and is_laid_touching(cells)
  claim is_one_piece(mask)
}

// Cells that touch have images that touch.
internal proof fn image_borders_too(cell: Cell, mask: Mask, kind: Symmetry) {
  require mask.is_on_grid(cell) and borders(cell, mask) and is_symmetric(mask, [kind])
  claim borders(image(kind, cell, mask.width, mask.height), mask)
}

// If a connected part of a mask has one cell in a piece, it lies wholly in that piece.
internal proof fn stays_in_piece(part: Mask, piece: Mask, mask: Mask) {
  require is_one_piece(part) and part.is_within(mask) and is_whole(piece, mask)
  require part.overlaps(piece)
  claim part.is_within(piece)

  prove every order: Order {
    if lists(order.cells, part) and is_laid_touching(order.cells) { part.is_within(piece) }
  } by {
    prove every i in 0..order.cells.size {
      piece.has(order.cells[i]) == piece.has(order.cells[0])
    } by {
      cells_stay_together(piece, mask, order.cells, i)
    }
  }
}

internal proof fn only_all_of_a_piece_is_whole(part: Mask, piece: Mask) {
  require is_one_piece(part) and is_one_piece(piece) and part.is_within(piece)
  claim if is_whole(part, piece) { piece.is_within(part) }

  is_never_blank(part)
  if is_whole(part, piece) { stays_in_piece(piece, part, piece) }
}

internal proof fn connected_cells_stay_in_piece(cells: Mask, piece: Mask, mask: Mask) {
  require connects(mask, cells) and is_whole(piece, mask) and cells.overlaps(piece)
  claim cells.is_within(piece)

  prove every part: Mask {
    if is_one_piece(part) and cells.is_within(part) and part.is_within(mask) {
      cells.is_within(piece)
    }
  } by {
    stays_in_piece(part, piece, mask)
  }
}

proof fn cells_stay_together(piece: Mask, mask: Mask, order: [Cell], i: Int) {
  require is_laid_touching(order) and is_whole(piece, mask) and 0 <= i < order.size
  require every cell in order { mask.has(cell) }
  claim piece.has(order[i]) == piece.has(order[0])
  decreases i

  if order[..i].find_where(cell => touches(cell, order[i])) is some(j) {
    cells_stay_together(piece, mask, order, j)
  }
}

// A piece of a symmetric mask is symmetric if it has the twins of any one of its cells.
internal proof fn piece_is_symmetric(piece: Mask, mask: Mask, root: Cell, symmetries: [Symmetry]) {
  require is_one_piece(piece) and is_whole(piece, mask)
  require piece.is_within(mask) and piece.is_sized_like(mask) and is_symmetric(mask, symmetries)
  require piece.has(root)
  require every kind in symmetries { piece.has(image(kind, root, mask.width, mask.height)) }
  claim is_symmetric(piece, symmetries)

  prove every order: Order {
    if lists(order.cells, piece) and is_laid_touching(order.cells) {
      is_symmetric(piece, symmetries)
    }
  } by {
    prove every kind in symmetries {
      every cell in order.cells { piece.has(image(kind, cell, mask.width, mask.height)) }
    } by {
      prove every i in 0..order.cells.size {
        piece.has(image(kind, order.cells[i], mask.width, mask.height))
          == piece.has(image(kind, order.cells[0], mask.width, mask.height))
      } by {
        images_stay_together(piece, mask, order.cells, kind, i)
      }
    }
  }
}

// Cells that touch have images that touch, so the images are all in the piece or all outside it.
proof fn images_stay_together(piece: Mask, mask: Mask, order: [Cell], kind: Symmetry, i: Int) {
  require is_laid_touching(order) and is_whole(piece, mask) and 0 <= i < order.size
  require every cell in order {
    mask.has(cell) and mask.has(image(kind, cell, mask.width, mask.height))
  }

  claim piece.has(image(kind, order[i], mask.width, mask.height))
    == piece.has(image(kind, order[0], mask.width, mask.height))
  decreases i

  if order[..i].find_where(cell => touches(cell, order[i])) is some(j) {
    images_stay_together(piece, mask, order, kind, j)
  }
}

// However one piece is divided into two parts, some cell of one touches a cell of the other. This
// checks the definition of is_one_piece against what it's for: nothing floats loose.
internal proof fn no_part_floats_loose(mask: Mask, part: Set<Cell>, inside: Cell, outside: Cell) {
  require is_one_piece(mask) and mask.has(inside) and mask.has(outside)
  require part.has(inside) and not part.has(outside)
  claim not is_cut_off(part, mask)

  if is_cut_off(part, mask) {
    prove every order: Order {
      if lists(order.cells, mask) and is_laid_touching(order.cells) {
        part.has(inside) == part.has(outside)
      }
    } by {
      prove every i in 0..order.cells.size { part.has(order.cells[i]) == part.has(order.cells[0]) }
    }
  }
}

spec fn is_cut_off(part: Set<Cell>, mask: Mask) -> Bool {
  every a: Cell {
    every b: Cell {
      if mask.has(a) and mask.has(b) and touches(a, b) { part.has(a) == part.has(b) }
    }
  }
}
