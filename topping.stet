// Tops up a body that's too small, with cells beside it.

import random { Rng }

import ./mask { Cell, Mask }
import ./pieces {
  borders, image_borders_too, is_one_piece, is_whole, neighbors, stays_one_piece, touches,
}
import ./symmetry { Symmetry, image, is_symmetric, suits }

// Adds cells of the limit until the body has at least min_size, or none is left beside it. Each is
// picked by chance, from the favored ones while there are any. rng is only read, so that topping up
// one try doesn't change the tries that come after it.
internal fn top_up(
  edit body: Mask,
  min_size: Size,
  favored: Mask,
  limit: Mask,
  symmetries: [Symmetry],
  rng: Rng,
) {
  proved require is_one_piece(body) and is_symmetric(body, symmetries)
  proved require body.is_within(limit) and body.is_sized_like(limit) and favored.is_within(limit)
  proved require is_symmetric(limit, symmetries)
    and suits(limit, symmetries)
    and limit.is_countable()
  claim is_one_piece(body) and is_symmetric(body, symmetries)
  claim (old body).is_within(body) and body.is_within(limit) and body.is_sized_like(limit)

  // It's too small only if there's no cell left that it may take.
  claim body.cell_count() >= min_size or is_whole(body, limit)

  // It stops as soon as it's large enough.
  claim if (old body).cell_count() >= min_size { body == old body }
  claim if symmetries.is_empty() { body.cell_count() <= max((old body).cell_count(), min_size) }
  claim before add_group(so_far, _, _, _) { so_far.cell_count() < min_size }

  // It takes another cell only when no favored one is beside it.
  claim before add_group(so_far, next, _, _) { favored.has(next) or is_whole(so_far, favored) }

  if min_size == 0 { return }  // Most calls have no smallest size, and needn't pay for a count.

  var newest = body.cells(), size = newest.size, own_rng = branch_of(rng)
  var rim = Rim { favored: [], others: [] }

  // Each round adds at least one cell. Counting them lets an importer see that the loop ends.
  for round in 0..min_size {
    invariant size >= round
    invariant size == body.cell_count() and every cell in newest { body.has(cell) }
    invariant (old body).is_within(body) and body.is_within(limit) and body.is_sized_like(limit)
    invariant every cell: Cell {
      if body.has(cell) and not newest.has(cell) { rim.covers(cell, body, favored, limit) }
    }

    if size >= min_size { return }
    rim.add_beside(newest, body, favored, limit)
    next = draw(edit rim.favored, body, edit own_rng)
      else draw(edit rim.others, body, edit own_rng)
      else return
    newest = add_group(edit body, next, symmetries, proof_only(limit))
    size += newest.size
  }
}

// A plain copy would draw the same numbers that the next try is about to.
fn branch_of(rng: Rng) -> Rng {
  var ahead = copy rng
  random.new(ahead.next())
}

// The cells that a body could take next. One is listed for each side that it shares with the body,
// and may still be listed after it's taken.
data Rim { favored: List<Cell>, others: List<Cell> }

fn Rim.add_beside(edit self, cells: [Cell], body: Mask, favored: Mask, limit: Mask) {
  proved require @is_around(body, favored, limit) and every cell in cells { body.has(cell) }
  claim @is_around(body, favored, limit)
  claim every cell: Cell {
    if cells.has(cell) or (old self).covers(cell, body, favored, limit) {
      @covers(cell, body, favored, limit)
    }
  }

  for cell in cells {
    for next in neighbors(cell) {
      if body.has(next) or not limit.has(next) { continue }
      if favored.has(next) { @favored.push(next) } else { @others.push(next) }
    }
  }
}

// Whether it lists only cells that the body may take.
spec fn Rim.is_around(self, body: Mask, favored: Mask, limit: Mask) -> Bool {
  (every cell in @favored {
    favored.has(cell) and limit.has(cell) and borders(cell, body)
  }) and every cell in @others { limit.has(cell) and borders(cell, body) }
}

// Whether it lists all that the body may take beside this cell.
spec fn Rim.covers(self, cell: Cell, body: Mask, favored: Mask, limit: Mask) -> Bool {
  every next: Cell {
    if touches(cell, next) and limit.has(next) and not body.has(next) {
      if favored.has(next) { @favored.has(next) } else { @others.has(next) }
    }
  }
}

// Takes cells out of the list by chance, until it finds one that the body doesn't have.
fn draw(edit cells: List<Cell>, body: Mask, edit rng: Rng) -> Cell? {
  claim if result is some(cell) {
    (old cells).has(cell) and not body.has(cell)
  } else {
    cells.is_empty()
  }

  claim every cell in cells { (old cells).has(cell) }
  claim every cell in old cells { cells.has(cell) or body.has(cell) or result == cell }

  while not cells.is_empty() {
    decreases cells.size
    invariant every cell in old cells { cells.has(cell) or body.has(cell) }

    cell = cells.swap_remove(rng.below(cells.size))
    if not body.has(cell) { return cell }
  }

  none
}

// Adds a new cell and its twins, and lists them. add_with_twins doesn't say what it added, and
// finding out would take a pass over the whole grid for each cell.
fn add_group(
  edit body: Mask,
  cell: Cell,
  symmetries: [Symmetry],
  limit: ProofOnly<Mask>,
) -> List<Cell> {
  proved require is_one_piece(body) and is_symmetric(body, symmetries)
  proved require body.is_within(limit) and body.is_sized_like(limit)
  proved require is_symmetric(limit, symmetries) and suits(limit, symmetries)
  proved require limit.has(cell) and not body.has(cell) and borders(cell, body)
  claim is_one_piece(body) and is_symmetric(body, symmetries)
  claim body.is_within(limit) and body.is_sized_like(limit)
  claim every other: Cell {
    body.has(other) == ((old body).has(other) or result.has(other))
  }

  claim result.has(cell) and body.cell_count() == (old body).cell_count() + result.size
  claim if symmetries.is_empty() { result.size == 1 }

  var group: List<Cell> = [cell], done = 0
  body.add(cell)
  proof stays_one_piece(old body, body, cell)
  while done < group.size {
    decreases Size.largest() - done
    invariant is_one_piece(body) and body.is_sized_like(limit)
    invariant body.cell_count() == (old body).cell_count() + group.size
    invariant every other: Cell {
      body.has(other) == ((old body).has(other) or group.has(other))
    }

    invariant every twin in group { limit.has(twin) and borders(twin, old body) }
    invariant every i in 0..done {
      every kind in symmetries { body.has(image(kind, group[i], body.width, body.height)) }
    }

    for kind in symmetries {
      twin = image(kind, group[done], body.width, body.height)
      proof image_borders_too(group[done], old body, kind)
      if not body.has(twin) {
        spec before = body
        body.add(twin)
        proof stays_one_piece(before, body, twin)
        group.push(twin)
      }
    }

    done += 1
  }

  group
}
