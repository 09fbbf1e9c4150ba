// Chooses the connected area of a template that all of its bodies grow in.

import ./mask { Cell, Mask }
import ./pieces {
  is_never_blank, is_one_piece, is_piece_of, largest_first, order_shows_one_piece, piece_at,
  piece_is_symmetric, stays_in_piece,
}
import ./symmetry { Symmetry, has_symmetries, image, is_symmetric }

internal spec fn is_body_between(
  body: Mask,
  least: Mask,
  most: Mask,
  symmetries: [Symmetry],
) -> Bool {
  least.is_within(body) and is_body_in(body, most, symmetries)
}

spec fn is_body_in(body: Mask, most: Mask, symmetries: [Symmetry]) -> Bool {
  is_one_piece(body)
    and is_symmetric(body, symmetries)
    and body.is_sized_like(most)
    and body.is_within(most)
}

// Any body lies in one piece of the allowed cells, and that piece is then a body too.
internal fn largest_body(allowed: Mask, solid: Mask, symmetries: [Symmetry]) -> Mask? {
  proved require is_symmetric(allowed, symmetries) and solid.is_within(allowed)
  claim every body: Mask {
    if is_body_between(body, solid, allowed, symmetries) { result is not none }
  }

  claim if result is some(largest) { is_body_between(largest, solid, allowed, symmetries) }
  claim if result is some(largest) {
    every body: Mask {
      if is_one_piece(body) and body.is_within(allowed) and body.overlaps(largest) {
        body.is_within(largest)
      }
    }
  }

  start = try (solid.cells().first() else cell_of_largest_symmetric_piece(allowed, symmetries))
  piece = piece_at(allowed, start)
  prove every body: Mask {
    if is_one_piece(body) and body.is_within(allowed) and body.overlaps(piece) {
      body.is_within(piece)
    }
  } by {
    stays_in_piece(body, piece, allowed)
  }

  prove every body: Mask {
    if is_body_in(body, allowed, symmetries) and body.has(start) {
      is_symmetric(piece, symmetries) and body.is_within(piece)
    }
  } by {
    stays_in_piece(body, piece, allowed)
    piece_is_symmetric(piece, allowed, start, symmetries)
  }

  if has_symmetries(piece, symmetries) and piece.has_all(solid) { piece } else { none }
}

// A symmetry of the mask takes each piece to a whole piece, so one cell shows where that goes.
fn cell_of_largest_symmetric_piece(mask: Mask, symmetries: [Symmetry]) -> Cell? {
  proved require is_symmetric(mask, symmetries)
  claim if result is some(cell) {
    any body: Mask { is_body_in(body, mask, symmetries) and body.has(cell) }
  } else {
    every body: Mask { not is_body_in(body, mask, symmetries) }
  }

  prove every body: Mask {
    if is_body_in(body, mask, symmetries) {
      any cell: Cell { body.has(cell) }
    }
  } by {
    is_never_blank(body)
  }

  found = largest_first(mask)
  for done, piece in found {
    invariant every body: Mask {
      every cell: Cell {
        if is_body_in(body, mask, symmetries) and body.has(cell) {
          every i in 0..done { not found[i].has(cell) }
        }
      }
    }

    proof one_cell_shows_symmetry(piece, mask, symmetries)
    cell = piece[0]
    if symmetries.all(kind => piece.has(image(kind, cell, mask.width, mask.height))) { return cell }
  }

  none
}

proof fn one_cell_shows_symmetry(cells: [Cell], mask: Mask, symmetries: [Symmetry]) {
  require is_piece_of(cells, mask) and is_symmetric(mask, symmetries)
  require cells.size <= Size.max_items()
  claim if every kind in symmetries { cells.has(image(kind, cells[0], mask.width, mask.height)) } {
    any body: Mask { is_body_in(body, mask, symmetries) and body.has(cells[0]) }
  } else {
    every body: Mask {
      if is_body_in(body, mask, symmetries) {
        every cell in cells { not body.has(cell) }
      }
    }
  }

  piece = mask.only(cells)
  order_shows_one_piece(cells, piece)
  if every kind in symmetries { cells.has(image(kind, cells[0], mask.width, mask.height)) } {
    piece_is_symmetric(piece, mask, cells[0], symmetries)
  }

  prove every body: Mask {
    every cell in cells {
      if is_body_in(body, mask, symmetries) and body.has(cell) { is_symmetric(piece, symmetries) }
    }
  } by {
    stays_in_piece(body, piece, mask)
    piece_is_symmetric(piece, mask, cell, symmetries)
  }
}
