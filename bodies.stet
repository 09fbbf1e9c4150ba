// Chooses a body's cells, by chance or from two parents.

import random { Rng }

import ./joining { join }
import ./layout { Layout }
import ./mask { Cell, Mask }
import ./pieces { is_never_blank, is_whole, largest_first, only_all_of_a_piece_is_whole }
import ./symmetry { add_with_twins }
import ./topping { top_up }

pub type Percent = Int where 0 <= it <= 100

internal fn grow(layout: Layout, fill: Percent, min_size: Size, edit rng: Rng) -> Mask {
  claim layout.allows(result)
  claim is_topped_up(result, min_size, layout)
  claim before top_up(_, size, _, _, _, _) { size == min_size }

  var wanted = copy layout.solid
  for cell in layout.choices {
    invariant layout.fits(wanted)

    if rng.below(100) < fill { add_with_twins(edit wanted, cell, layout.symmetries) }
  }

  var required = copy layout.solid
  if required.is_empty() {
    proof is_never_blank(layout.fullest)
    heart = choose_heart(wanted, layout.fullest, edit rng)
    add_with_twins(edit required, heart, layout.symmetries)
    add_with_twins(edit wanted, heart, layout.symmetries)
  }

  var body = join(required, wanted, layout.fullest, layout.symmetries)
  top_up(edit body, min_size, layout.fullest, layout.fullest, layout.symmetries, rng)
  proof only_all_of_a_piece_is_whole(body, layout.fullest)
  body
}

internal fn breed(
  layout: Layout,
  mother: Mask,
  father: Mask,
  mutation: Percent,
  min_size: Size,
  edit rng: Rng,
) -> Mask {
  proved require layout.allows(mother) and layout.allows(father)
  claim layout.allows(result)
  claim is_child(result, mother, father, mutation)
  claim is_topped_up_child(result, min_size, layout, mother, father, mutation)

  // The cells that come first in a top-up are just the parents'.
  claim before top_up(_, size, favored, _, _, _) {
    size == min_size
      and every cell: Cell { favored.has(cell) == (mother.has(cell) or father.has(cell)) }
  }

  inherited = mother.union(father)
  var required = mother.intersection(father)
  var wanted = copy required
  for cell in layout.choices {
    invariant layout.fits(wanted) and required.is_within(wanted)
    invariant if mutation == 0 { wanted.is_within(inherited) }

    chance = if inherited.has(cell) { 50 } else { mutation }
    if rng.below(100) < chance { add_with_twins(edit wanted, cell, layout.symmetries) }
  }

  if required.is_empty() {
    proof is_never_blank(mother)
    heart = choose_heart(wanted, inherited, edit rng)
    add_with_twins(edit required, heart, layout.symmetries)
    add_with_twins(edit wanted, heart, layout.symmetries)
  }

  // One parent has every required cell and is one piece, so a bridge never needs a new cell.
  prove required.is_within(mother) or required.is_within(father)
  var body = join(required, wanted, inherited.union(wanted), layout.symmetries)

  // Without mutation, a child stays small before it takes a cell that neither parent has.
  limit = if mutation == 0 { inherited } else { layout.fullest }
  top_up(edit body, min_size, inherited, limit, layout.symmetries, rng)
  proof only_all_of_a_piece_is_whole(body, layout.fullest)
  body
}

// A child keeps every cell that both parents share. Without mutation, it has none that neither has.
internal spec fn is_child(body: Mask, mother: Mask, father: Mask, mutation: Int) -> Bool {
  every cell: Cell {
    (if mother.has(cell) and father.has(cell) { body.has(cell) })
      and (if mutation == 0 and body.has(cell) { mother.has(cell) or father.has(cell) })
  }
}

// Whether a body is as large as was asked, or else as large as any body of its layout.
internal spec fn is_topped_up(body: Mask, min_size: Int, layout: Layout) -> Bool {
  body.cell_count() >= min_size or layout.fullest.is_within(body)
}

// Without mutation, a child may be smaller than that, if no cell of a parent is left beside it.
internal spec fn is_topped_up_child(
  body: Mask,
  min_size: Int,
  layout: Layout,
  mother: Mask,
  father: Mask,
  mutation: Int,
) -> Bool {
  is_topped_up(body, min_size, layout)
    or (mutation == 0 and is_whole(body, mother) and is_whole(body, father))
}

// Picks a cell to build a body around, when no cell is required. It comes from the largest piece
// that has a candidate, so that little is thrown away as specks.
fn choose_heart(wanted: Mask, candidates: Mask, edit rng: Rng) -> Cell {
  proved require any cell: Cell { candidates.has(cell) }
  claim candidates.has(result)

  for piece in largest_first(wanted) {
    if piece.first_where(cell => candidates.has(cell)) is some(heart) { return heart }
  }

  cells = candidates.cells()
  cells[rng.below(cells.size)]
}
