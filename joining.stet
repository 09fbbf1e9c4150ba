// Turns scattered cells into one symmetric piece, by bridging to those that have to stay and
// dropping the specks.

import ./mask { Cell, Mask }
import ./pieces { is_one_piece, neighbors, piece_at, piece_is_symmetric }
import ./symmetry { Symmetry, add_with_twins, is_symmetric }

// Returns one piece with all the required cells, the bridges between them, and the wanted cells
// that are joined to those. Bridges stay inside the limit, which has to connect the required cells.
internal fn join(required: Mask, wanted: Mask, limit: Mask, symmetries: [Symmetry]) -> Mask {
  require not required.is_empty() and wanted.has_all(required)
  proved require required.is_sized_like(limit) and wanted.is_sized_like(limit)
  proved require required.is_within(wanted) and wanted.is_within(limit)
  proved require is_symmetric(required, symmetries) and is_symmetric(wanted, symmetries)
  proved require is_symmetric(limit, symmetries)
  claim is_one_piece(result) and is_symmetric(result, symmetries)
  claim required.is_within(result) and result.is_within(limit) and result.is_sized_like(limit)

  targets = required.cells()
  root = targets[0]
  var cells = copy wanted

  // A round of bridges links every target to the root or to one of its twins, and links at least
  // one more to the root itself. The root has at most seven twins, so there are only a few rounds.
  loop {
    invariant is_symmetric(cells, symmetries)
      and cells.is_within(limit)
      and cells.is_sized_like(limit)

    body = piece_at(cells, root)
    if body.has_all(required) {
      proof piece_is_symmetric(body, cells, root, symmetries)
      return body
    }

    bridges = plan_bridges(body, targets, cheapest_routes(root, cells, limit), symmetries)
    for cell in bridges.cells() { add_with_twins(edit cells, cell, symmetries) }
  }
}

// For each cell of the limit, the next cell on its way to the root.
type Routes { limit: read Mask, next: List<List<Cell?>> }
  claim every row in @next {
    every step in row {
      if step is some(cell) { @limit.has(cell) }
    }
  }

// Finds the routes that have to add the fewest cells. A cell that's already there costs nothing, so
// it goes to the front of the queue.
fn cheapest_routes(root: Cell, cells: Mask, limit: Mask) -> Routes {
  require limit.has(root)
  claim result.limit == limit

  var next = List.filled(limit.height, List<Cell?>.filled(limit.width, none))
  var seen = Mask.blank(limit.width, limit.height), queue = Deque<Cell>()
  seen.add(root)
  queue.push_back(root)
  while queue.pop_front() is some(from) {
    decreases seen.room() + queue.size
    invariant every cell in queue { limit.has(cell) }
    invariant every row in next {
      every step in row {
        if step is some(cell) { limit.has(cell) }
      }
    }

    for to in neighbors(from) {
      invariant every cell in queue { limit.has(cell) }

      if seen.has(to) or not limit.has(to) { continue }
      seen.add(to)
      next[to.y][to.x] = from
      if cells.has(to) { queue.push_front(to) } else { queue.push_back(to) }
    }
  }

  Routes { limit, next }
}

// Follows each target's route until it meets the body or an earlier bridge. The twins of a bridge
// count too, or each side of a mirror would get its own bridge and a copy of the other's.
fn plan_bridges(body: Mask, targets: [Cell], routes: Routes, symmetries: [Symmetry]) -> Mask {
  proved require is_symmetric(routes.limit, symmetries)
  proved require every target in targets { routes.limit.has(target) }
  claim result.is_within(routes.limit)

  var bridges = Mask.blank(routes.limit.width, routes.limit.height)
  for target in targets {
    // The route is added only when it's complete, so that it can't stop at its own twin.
    var route = List<Cell>(), at = target
    while not body.has(at) and not bridges.has(at) {
      invariant routes.limit.has(at) and every cell in route { routes.limit.has(cell) }

      route.push(at)
      at = routes.next[at.y][at.x] else panic("the limit connects the required cells")
    }

    for cell in route { add_with_twins(edit bridges, cell, symmetries) }
  }

  bridges
}
