import ./helpers { is_beside, mask_of, model_is_one_piece }

test "cells that meet at a corner aren't joined" {
  expect piece_at(mask_of("##./..#/.##"), Cell { x: 0, y: 0 }) == mask_of("##./.../...")
}

test "a piece doesn't wrap around the grid's edge" {
  expect largest_first(mask_of("#.#/#../..#")).map(piece => piece.size) == [2, 1, 1]
}

test "the pieces are connected, apart, and cover the mask" (rows: [[Bool; 5]; 4]) {
  mask = Mask.of(5, 4, cell => rows[cell.y][cell.x])
  found = largest_first(mask)
  expect found.flat_map(piece => piece).sorted_by(cell => (cell.y, cell.x)) == mask.cells()
  for i, piece in found {
    expect model_is_one_piece(piece)
    for earlier in found[..i] {
      expect earlier.size >= piece.size and not piece.any(cell => is_beside(cell, earlier))
    }
  }
}
