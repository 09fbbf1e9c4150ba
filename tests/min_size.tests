// Topping up a body to a smallest size, in each call that takes one.

import emblems { Cell, Emblem, Roster, Symmetry, Template }
import random

import ../helpers { cells_of }
import ./fixtures { bar, bars, row, size_of, squares }
import ./models { Drawing, random_drawing, sample_drawings }

fn added_cells(before: Emblem, after: Emblem) -> List<Cell> {
  after.body_cells().filter(cell => not before.body_cells().has(cell))
}

fn keeps_all(before: Emblem, after: Emblem) -> Bool { added_cells(after, before).is_empty() }

test "a bar is topped up as far as its template allows" (seed: i128) {
  expect bars().grow(seed, fill: 0) == bar(1)
  for (min_size, length) in [(1, 1), (3, 3), (5, 5), (9, 5), (1 << 56, 5)] {
    expect bars().grow(seed, fill: 0, min_size: min_size) == bar(length)
  }

  expect bars().grow(seed, fill: 100, min_size: 2) == bar(5)
}

test "large emblems are unchanged, and small ones keep their cells and stop at the size" {
  template = squares(5)
  var unchanged = 0
  for seed in 1..=1000 {
    (plain, sized) = (template.grow(seed), template.grow(seed, min_size: 8))
    if size_of(plain) >= 8 {
      expect sized == plain
      unchanged += 1
    } else {
      expect size_of(sized) == 8 and keeps_all(plain, sized)
    }
  }

  expect unchanged == 499
}

test "topped-up bodies vary in shape" {
  template = Template.parse("?????\n?????\n??#??\n?????\n?????")
  bodies = List.filled_by(100, i => template.grow(i + 1, fill: 0, min_size: 6).body_cells())
  expect bodies.all(cells => cells.size == 6)
  expect Set.of(bodies).size >= 30
}

test "a child takes cells that neither parent has, once theirs run out" {
  for seed in 1..=100 { expect bar(1).breed(bar(2), seed, min_size: 4) == bar(4) }
}

test "a child is topped up with its parents' cells first" {
  template = Template.parse("???#???")
  mother = template.restore([Cell { x: 3, y: 0 }])
  father = template.restore(row(0, 4))
  for seed in 1..=100 {
    (plain, sized) = (mother.breed(father, seed), mother.breed(father, seed, min_size: 4))
    expect size_of(sized) == 4 and keeps_all(plain, sized)
    expect added_cells(plain, sized).all(cell => cell.x < 3)
  }
}

test "a set, a roster and a litter take a smallest size, and don't remember it" {
  expect bars().grow_set(1, min_distance: 1, seed: 1, fill: 0, min_size: 3) == [bar(3)]

  var roster = Roster.start(bars(), min_distance: 1)
  expect roster.grow(1, seed: 1, fill: 0, min_size: 3) == [bar(3)]
  expect roster.breed_litter(bar(1), bar(2), 1, seed: 1, min_size: 5) == [bar(5)]
  roster.admit(bars().restore([Cell { x: 0, y: 0 }]))
  expect roster == Roster.start(bars(), 1, members: [bar(3), bar(5), bar(1)])
}

test "a set's tries are topped up before they're compared" {
  expect bars().grow_set(5, min_distance: 1, seed: each(1..5), min_size: 3).map(size_of).sorted()
    == [3, 4, 5]

  // At fill 0, it's only the top-ups that tell these apart.
  members = Template.parse("???\n?#?\n???").grow_set(9, 1, seed: 1, fill: 0, min_size: 2)
  expect members.map(size_of) == [2, 2, 2, 2]
}

test "topping up one try of a set doesn't change the later ones" {
  seed = each(1..10)
  plain = squares(9).grow_set(30, 0, seed, patience: 1)
  sized = squares(9).grow_set(30, 0, seed, patience: 1, min_size: 20)
  expect sized.size == 30 and sized[0] == squares(9).grow(seed, min_size: 20)
  expect 0 < plain.count(member => size_of(member) < 20) < 30
  for i, member in sized {
    expect keeps_all(plain[i], member) and size_of(member) == max(size_of(plain[i]), 20)
  }
}

test "without mutation, a child or a litter is topped up only with its parents' cells" (
  seed: i128,
) {
  expect bar(1).breed(bar(2), seed, mutation: 0, min_size: 4) == bar(2)
  expect bar(1).breed(bar(2), seed, mutation: 1, min_size: 9) == bar(5)

  var roster = Roster.start(bars(), min_distance: 1)
  expect roster.breed_litter(bar(1), bar(2), 3, seed, mutation: 0, min_size: 4) == [bar(2)]
}

test "without mutation, a child can't cross a gap between its parents" {
  template = Template.parse("?????")
  left = template.restore([Cell { x: 0, y: 0 }, Cell { x: 1, y: 0 }])
  right = template.restore([Cell { x: 3, y: 0 }, Cell { x: 4, y: 0 }])
  expect [left, right].has(left.breed(right, each(0..20), mutation: 0, min_size: 4))
}

test "without mutation a child may stay a speck, and with any it reaches its size" {
  template = Template.parse("???????")
  left = template.restore([Cell { x: 0, y: 0 }])
  right = template.restore(List.filled_by(5, i => Cell { x: 2 + i, y: 0 }))
  seeds = List.filled_by(100, i => i + 1)
  expect seeds.count(seed => size_of(left.breed(right, seed, mutation: 0, min_size: 4)) == 1) == 27
  expect seeds.all(seed => size_of(left.breed(right, seed, mutation: 1, min_size: 4)) >= 4)
}

test "a litter starts with its seed's topped-up child, and its later tries are as they were" {
  seed = each(1..10)
  (mother, father) = (squares(9).grow(1, fill: 60), squares(9).grow(2, fill: 60))
  var roster = Roster.start(squares(9), 0), other = copy roster
  plain = roster.breed_litter(mother, father, 20, seed, patience: 1)
  min_size = plain.map(size_of).sorted()[10]
  sized = other.breed_litter(mother, father, 20, seed, patience: 1, min_size: min_size)
  expect sized.size == 20 and sized[0] == mother.breed(father, seed, min_size: min_size)
  expect 0 < plain.count(child => size_of(child) < min_size) < 20
  for i, child in sized {
    expect keeps_all(plain[i], child) and size_of(child) == max(size_of(plain[i]), min_size)
  }
}

test "a herd doesn't shrink over the generations" {
  var herd = squares(7).grow_set(30, min_distance: 1, seed: 1, min_size: 13)
  for generation in 0..10 {
    herd = List.filled_by(30, i => {
      herd[i].breed(herd[(i + 1) % 30], seed: 30 * generation + i, min_size: 13)
    })

    expect herd.all(member => size_of(member) >= 13)
  }
}

test "a small emblem is topped up in a way that a plain model allows" {
  (fill, min_size) = (each(0, 40), each(1, 3, 6, 20))
  var rng = random.new(6)
  for seed in 0..150 {
    drawing = random_drawing(3, edit rng)
    template = drawing.parse() catch _ { continue }
    open = template.grow(1, fill: 100).body_cells()
    outcomes = drawing.every_top_up(template.grow(seed, fill).body_cells(), min_size, open)
    expect outcomes.has(template.grow(seed, fill, min_size).body_cells())
  }
}

test "every way to top up a body is taken by some seed" {
  drawing = Drawing {
    rows: ["???", "?#?", "???"],
    symmetries: Symmetry.all.first_items(each(0, 1)),
  }

  template = drawing.parse()
  grown = Set.of(List.filled_by(1000, seed => template.grow(seed, 0, min_size: 4).body_cells()))
  outcomes = drawing.every_top_up(cells_of(".../.#./..."), 4, drawing.grid())
  expect grown == outcomes
}

test "a topped-up emblem obeys the drawing, and is small only if the template is" {
  (fill, min_size) = (each(0, 40), each(4, 20, 100))
  for seed, drawing in sample_drawings(200) {
    template = drawing.parse()
    emblem = template.grow(seed, fill, min_size)
    cells = emblem.body_cells()
    expect drawing.allows(cells)
    expect template.grow(seed, fill).body_cells().all(cell => cells.has(cell))
    expect cells.size >= min_size or emblem == template.grow(1, fill: 100)
  }
}

test "a small child is topped up in a way that a plain model allows" {
  (mutation, min_size) = (each(0, 5), each(2, 4, 6, 20))
  var rng = random.new(7)
  for seed in 0..150 {
    drawing = random_drawing(3, edit rng)
    template = drawing.parse() catch _ { continue }
    (mother, father) = (template.grow(seed, fill: 20), template.grow(-seed - 1))
    inherited = mother.body_cells() + father.body_cells()
    open = if mutation == 0 { inherited } else { template.grow(1, fill: 100).body_cells() }
    plain = mother.breed(father, seed, mutation)
    child = mother.breed(father, seed, mutation, min_size)
    expect drawing.every_top_up(plain.body_cells(), min_size, open, inherited)
      .has(child.body_cells())
    expect child == father.breed(mother, seed, mutation, min_size)
  }
}
