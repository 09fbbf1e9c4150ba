// Tops up a body that's too small, with cells beside it.

import random { Rng }

import ./mask { Cell, Mask }
import ./pieces { neighbors }
import ./symmetry { Symmetry, image }

// Adds cells of the limit until the body has at least min_size, or none is left beside it. Each is
// picked by chance, from the favored ones while there are any. rng is only read, so that topping up
// one try doesn't change the tries that come after it.
internal fn top_up(
  edit body: Mask,
  min_size: Size,
  favored: Mask,
  limit: Mask,
  symmetries: [Symmetry],
  rng: Rng,
) {
  if min_size == 0 { return }  // Most calls have no smallest size, and needn't pay for a count.

  var newest = body.cells(), size = newest.size, own_rng = branch_of(rng)
  var rim = Rim { favored: [], others: [] }
  while size < min_size {
    decreases min_size - size

    for cell in newest { rim.add_beside(cell, body, favored, limit) }
    next = draw(edit rim.favored, body, edit own_rng)
      else draw(edit rim.others, body, edit own_rng)
      else return
    newest = add_group(edit body, next, symmetries)
    size += newest.size
  }
}

// A plain copy would draw the same numbers that the next try is about to.
fn branch_of(rng: Rng) -> Rng {
  var ahead = copy rng
  random.new(ahead.next())
}

// The cells that a body could take next. One is listed for each side that it shares with the body,
// and may still be listed after it's taken.
data Rim { favored: List<Cell>, others: List<Cell> }

fn Rim.add_beside(edit self, cell: Cell, body: Mask, favored: Mask, limit: Mask) {
  for next in neighbors(cell) {
    if body.has(next) or not limit.has(next) { continue }
    if favored.has(next) { @favored.push(next) } else { @others.push(next) }
  }
}

// Takes cells out of the list by chance, until it finds one that the body doesn't have.
fn draw(edit cells: List<Cell>, body: Mask, edit rng: Rng) -> Cell? {
  while not cells.is_empty() {
    decreases cells.size

    cell = cells.swap_remove(rng.below(cells.size))
    if not body.has(cell) { return cell }
  }

  none
}

// Adds a new cell and its twins, and lists them. add_with_twins doesn't say what it added, and
// finding out would take a pass over the whole grid for each cell.
fn add_group(edit body: Mask, cell: Cell, symmetries: [Symmetry]) -> List<Cell> {
  var group: List<Cell> = [cell], done = 0
  body.add(cell)
  while done < group.size {
    decreases Size.largest() - done

    for kind in symmetries {
      twin = image(kind, group[done], body.width, body.height)
      if not body.has(twin) {
        body.add(twin)
        group.push(twin)
      }
    }

    done += 1
  }

  group
}
