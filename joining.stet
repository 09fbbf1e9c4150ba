// Turns scattered cells into one symmetric piece, by bridging to those that have to stay and
// dropping the specks.

import ./mask { Cell, Mask }
import ./pieces {
  connected_cells_stay_in_piece, connects, is_one_piece, is_whole, neighbors, piece_at,
  piece_is_symmetric, touches,
}
import ./symmetry { Symmetry, add_all_with_twins, is_symmetric, suits }

// Returns one piece with all the required cells, the bridges between them, and the wanted cells
// that are joined to those. Bridges stay inside the limit, which has to connect the required cells.
internal fn join(required: Mask, take wanted: Mask, limit: Mask, symmetries: [Symmetry]) -> Mask {
  proved require not required.is_empty() and limit.is_countable()
  proved require required.is_sized_like(limit) and wanted.is_sized_like(limit)
  proved require required.is_within(wanted) and wanted.is_within(limit)
  proved require is_symmetric(required, symmetries) and is_symmetric(wanted, symmetries)
  proved require is_symmetric(limit, symmetries)
    and suits(limit, symmetries)
    and connects(limit, required)
  claim is_one_piece(result) and is_symmetric(result, symmetries)
  claim required.is_within(result) and result.is_within(limit) and result.is_sized_like(limit)

  targets = required.cells()
  root = targets[0]
  area = wanted.area()
  var cells = wanted

  // A round of bridges links every target to the root or to one of its twins, and links at least
  // one more to the root itself. The root has at most seven twins, so there are only a few rounds.
  // The proof only needs each round to add a cell.
  for round in 0..area + 1 {
    invariant cells.room() <= area - round
    invariant is_symmetric(cells, symmetries)
      and cells.is_within(limit)
      and cells.is_sized_like(limit)

    body = piece_at(cells, root)
    if targets.all(cell => body.has(cell)) {
      proof piece_is_symmetric(body, cells, root, symmetries)
      return body
    }

    routes = cheapest_routes(root, cells, limit)
    proof connected_cells_stay_in_piece(required, routes.reached, limit)
    bridges = plan_bridges(body, targets, routes, symmetries)
    added = bridges.cells()
    spec before = cells

    // This keeps the search for the invariant's proof short.
    prove every cell in added { limit.has(cell) }
    add_all_with_twins(edit cells, added, symmetries)

    // The body was a whole piece, and a bridge now touches it, so a cell has been added.
    prove cells.room() < before.room() by {
      prove bridges.is_within(cells) and not is_whole(body, bridges)
      prove not is_whole(body, cells)  // It was whole before, so the cells can't be the same.
    }
  }

  never
}

// For each cell of the limit, the next cell on its way to the root.
type Routes {
  limit: read Mask,
  next: List<List<Cell?>>,
  root: ProofOnly<Cell>,
  reached: ProofOnly<Mask>,
  lengths: ProofOnly<Lengths>,
}
  claim @reached.is_within(@limit) and is_grid_like(@next, @limit)
  claim lead_to_root(@next, @root, @reached, @lengths)

// How many steps each cell's route has.
spec data Lengths { by_cell: SpecMap<Cell, Length> }
spec data Length { steps: Int }

spec fn Lengths.at(self, cell: Cell) -> Int { @by_cell.get(cell)?.steps else 0 }

spec fn is_grid_like(next: [List<Cell?>], mask: Mask) -> Bool {
  next.size == mask.height and every row in next { row.size == mask.width }
}

// Each cell that's reached, apart from the root, steps to a neighbor whose route is shorter.
spec fn lead_to_root(next: [List<Cell?>], root: Cell, reached: Mask, lengths: Lengths) -> Bool {
  every cell: Cell {
    if reached.has(cell) and cell != root {
      0 <= cell.y < next.size
        and 0 <= cell.x < next[cell.y].size
        and next[cell.y][cell.x] is some(step)
        and reached.has(step)
        and touches(step, cell)
        and 0 <= lengths.at(step) < lengths.at(cell)
    }
  }
}

// Finds the routes that have to add the fewest cells. A cell that's already there costs nothing, so
// it goes to the front of the queue.
fn cheapest_routes(root: Cell, cells: Mask, limit: Mask) -> Routes {
  require limit.has(root)
  proved require limit.is_countable()
  claim result.limit == limit and result.root == root
  claim result.reached.has(root) and is_whole(result.reached, limit)

  var next = List.filled(limit.height, List<Cell?>.filled(limit.width, none))
  var seen = Mask.blank(limit.width, limit.height), queue = Deque<Cell>()
  spec var lengths = Lengths { by_cell: SpecMap<Cell, Length>() }
  seen.add(root)
  queue.push_back(root)

  // No cell is queued twice, so the queue is empty by the last pass.
  for visited in 0..limit.area() {
    invariant seen.room() + queue.size <= limit.area() - visited
    invariant every cell in queue { seen.has(cell) }
    invariant seen.is_within(limit)
      and seen.is_sized_like(limit)
      and is_grid_like(next, limit)
      and seen.has(root)
    invariant every cell: Cell { lengths.at(cell) >= 0 }
    invariant lead_to_root(next, root, seen, lengths)
    invariant every a: Cell {
      every b: Cell {
        if seen.has(a) and limit.has(b) and touches(a, b) { seen.has(b) or queue.items().has(a) }
      }
    }

    from = queue.pop_front() else break
    spec work = seen.room() + queue.size
    for side, to in neighbors(from) {
      invariant every i in 0..side {
        seen.has(neighbors(from)[i]) or not limit.has(neighbors(from)[i])
      }

      invariant seen.room() + queue.size == work
      invariant every cell in queue { seen.has(cell) }
      invariant seen.is_within(limit)
        and seen.is_sized_like(limit)
        and is_grid_like(next, limit)
        and seen.has(root)
        and seen.has(from)
      invariant every cell: Cell { lengths.at(cell) >= 0 }
      invariant lead_to_root(next, root, seen, lengths)
      invariant every a: Cell {
        every b: Cell {
          if seen.has(a) and limit.has(b) and touches(a, b) {
            seen.has(b) or queue.items().has(a) or a == from
          }
        }
      }

      if seen.has(to) or not limit.has(to) { continue }
      seen.add(to)
      next[to.y][to.x] = from
      spec lengths = Lengths {
        by_cell: lengths.by_cell.with_entry(to, Length { steps: lengths.at(from) + 1 }),
      }

      if cells.has(to) { queue.push_front(to) } else { queue.push_back(to) }
    }
  }

  Routes {
    limit,
    next,
    root: proof_only(root),
    reached: proof_only(seen),
    lengths: proof_only(lengths),
  }
}

// Follows each target's route until it meets the body or an earlier bridge. The twins of a bridge
// count too, or each side of a mirror would get its own bridge and a copy of the other's.
fn plan_bridges(body: Mask, targets: [Cell], routes: Routes, symmetries: [Symmetry]) -> Mask {
  proved require is_symmetric(routes.limit, symmetries) and suits(routes.limit, symmetries)
  proved require every target in targets { routes.reached.has(target) }
  proved require body.has(routes.root)
  claim result.is_within(routes.limit)

  // Unless the body has every target, a bridge has a new cell beside it.
  claim targets.all(target => body.has(target)) or not is_whole(body, result)

  spec lengths = routes.lengths
  var bridges = Mask.blank(routes.limit.width, routes.limit.height)
  for done, target in targets {
    invariant if is_whole(body, bridges) {
      bridges.is_within(body) and every i in 0..done { body.has(targets[i]) }
    }

    // The route is added only when it's complete, so that it can't stop at its own twin.
    var route = List<Cell>(), at = target
    while not body.has(at) and not bridges.has(at) {
      decreases Size.largest() - route.size

      // Each step is nearer the root, so the route can't go round in a circle.
      invariant route.size + lengths.at(at) <= lengths.at(target)
      invariant routes.reached.has(at) and every cell in route { routes.limit.has(cell) }
      invariant if route.last() is some(last) {
        touches(at, last) and not body.has(last)
      } else {
        at == target
      }

      route.push(at)
      at = routes.next[at.y][at.x] else never
    }

    add_all_with_twins(edit bridges, route, symmetries)
  }

  bridges
}
