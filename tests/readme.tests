// Checks the figures in README.md. test/readme.sh runs its programs.

import emblems { Cell, Emblem, Roster, Template }

import ./fixtures { creatures, row, size_of, squares }

fn users_turned_away(min_distance: Size, users: Size) -> List<Int> {
  var roster = Roster.start(creatures(), min_distance)
  List.filled_by(users, i => i + 1).filter(user_id => roster.grow(1, seed: user_id).is_empty())
}

test "the first template holds few, and may have room after it has turned a user away" {
  expect users_turned_away(min_distance: 10, users: 25) == [19, 20, 21, 23, 24, 25]
  expect users_turned_away(min_distance: 5, users: 234) == [233, 234]
}

test "the example of a smallest size has no speck" {
  template = squares(5)
  mother = template.grow(seed: 5, min_size: 8)
  father = template.grow(seed: 2, min_size: 8)
  child = mother.breed(father, seed: 3, min_size: 8)
  team = template.grow_set(count: 8, min_distance: 5, seed: 1, min_size: 8)
  expect mother.body_cells().size == 8 and template.grow(seed: 5).body_cells().size == 3
  expect team.size == 8 and (team + [father, child]).all(emblem => emblem.body_cells().size >= 8)
}

// A body's cells, moved up against the top and the left.
fn shape_of(emblem: Emblem) -> List<Cell> {
  cells = emblem.body_cells()
  left = cells.map(cell => cell.x).min() else panic("a body is never blank")
  cells.map(cell => Cell { x: cell.x - left, y: cell.y - cells[0].y })
}

fn mirrored_squares() -> Template { squares(5, [:left_right]) }

// Returns ##.## in this row, over #####.
fn castle(y: Int) -> List<Cell> { [0, 1, 3, 4].map(x => Cell { x, y }) + row(y + 1, 5) }

test "a moved copy counts as different, in a set and in a roster" {
  set = mirrored_squares().grow_set(8, min_distance: 10, seed: 17, min_size: 8)
  expect set.size == 8 and set[0].body_cells() == castle(3) and set[1].body_cells() == castle(2)
  expect set[0].distance(set[1]) == 10
  expect Roster.start(mirrored_squares(), 10, members: set).members == set
}

test "sets repeat a shape as often as the README says" {
  (count, min_distance, repeating) = each((8, 10, 6), (30, 5, 59))
  sets =
    List.filled_by(100, i => mirrored_squares().grow_set(count, min_distance, i + 1, min_size: 8))
  expect sets.count(set => Set.of(set.map(shape_of)).size < set.size) == repeating
}

// Breeds 30 emblems among themselves. With fresh blood, one is replaced in each generation.
fn herd_after(generations: Size, min_size: Size, has_fresh_blood: Bool = false) -> List<Emblem> {
  template = squares(7)
  var herd = List.filled_by(30, i => template.grow(i + 1, min_size: min_size))
  for generation in 0..generations {
    herd = List.filled_by(30, i => {
      mate = herd[(i + 1 + generation % 29) % 30]
      herd[i].breed(mate, seed: 30 * generation + i, min_size: min_size)
    })

    if has_fresh_blood { herd[0] = template.grow(31 + generation, min_size: min_size) }
  }

  herd
}

fn mean_size(herd: [Emblem]) -> Int { herd.sum(size_of) / herd.size }

test "a closed herd dwindles to specks, and later fills its template" {
  expect mean_size(herd_after(0, min_size: 0)) == 13
  expect mean_size(herd_after(each(10, 100), min_size: 0)) < 3
  expect mean_size(herd_after(1000, min_size: 0)) == 49
}

test "a smallest size stops the dwindling, but not the filling" {
  expect herd_after(10, min_size: 8).all(emblem => emblem.body_cells().size >= 8)
  expect mean_size(herd_after(300, min_size: 8)) == 49
}

test "a smallest size and fresh blood keep a herd varied, and neither is enough alone" {
  herd = herd_after(1000, min_size: 8, has_fresh_blood: true)
  expect mean_size(herd) == 13 and Set.of(herd.map(emblem => emblem.body_cells())).size == 30
  expect mean_size(herd_after(100, min_size: 0, has_fresh_blood: true)) < 4
}

test "with no solid cell, a symmetric body is bridged to its own image" {
  (turned, plain) = (squares(9, [:half_turn]), squares(9))
  bodies = List.filled_by(1000, i => turned.grow(i + 1, fill: 0).body_cells())
  expect Set.of(bodies).size == 25 and bodies.map(cells => cells.size).max() == 32
  for seed in 1..=1000 { expect plain.grow(seed, fill: 0).body_cells().size == 1 }
}

test "with no solid cell, a low fill favors the top" {
  template = squares(8)
  bodies = List.filled_by(1000, i => template.grow(i + 1, fill: 10, min_size: 8).body_cells())
  expect bodies.count(cells => cells.all(cell => cell.y < 4)) == 509
  expect bodies.count(cells => cells.all(cell => cell.y >= 4)) == 157
}
