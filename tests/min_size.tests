// Asks for a smallest size as a user would. The numbered cases are the owner's.

import emblems { Cell, Emblem, Roster, Template }

fn bars() -> Template { Template.parse("#????") }

fn bar(length: Size) -> Emblem {
  bars().restore(List.filled_by(length, x => Cell { x, y: 0 }))
}

fn square(side: Size) -> Template { Template.parse(("?".repeat(side) + "\n").repeat(side)) }
fn size_of(emblem: Emblem) -> Int { emblem.body_cells().size }

fn added_cells(before: Emblem, after: Emblem) -> List<Cell> {
  after.body_cells().filter(cell => not before.body_cells().has(cell))
}

fn keeps_all(before: Emblem, after: Emblem) -> Bool { added_cells(after, before).is_empty() }

test "case 1: a bar is topped up as far as its template allows" (seed: i128) {
  expect bars().grow(seed, fill: 0) == bar(1)
  for (min_size, length) in [(1, 1), (3, 3), (5, 5), (9, 5), (1 << 56, 5)] {
    expect bars().grow(seed, fill: 0, min_size: min_size) == bar(length)
  }

  expect bars().grow(seed, fill: 100, min_size: 2) == bar(5)
}

test "case 2: large emblems are unchanged, and small ones keep their cells and stop at the size" {
  template = square(5)
  var unchanged = 0
  for seed in 1..=1000 {
    (plain, sized) = (template.grow(seed), template.grow(seed, min_size: 8))
    if size_of(plain) >= 8 {
      expect sized == plain
      unchanged += 1
    } else {
      expect size_of(sized) == 8 and keeps_all(plain, sized)
    }
  }

  expect unchanged == 499
}

test "case 3: topped-up bodies vary in shape" {
  template = Template.parse("?????\n?????\n??#??\n?????\n?????")
  bodies = List.filled_by(100, i => template.grow(i + 1, fill: 0, min_size: 6).body_cells())
  expect bodies.all(cells => cells.size == 6)
  expect Set.of(bodies).size >= 30
}

test "case 6: a set and a roster take a smallest size, and don't remember it" {
  expect bars().grow_set(1, min_distance: 1, seed: 1, fill: 0, min_size: 3) == [bar(3)]

  var roster = Roster.start(bars(), min_distance: 1)
  expect roster.grow(1, seed: 1, fill: 0, min_size: 3) == [bar(3)]
  roster.admit(bars().restore([Cell { x: 0, y: 0 }]))
  expect roster == Roster.start(bars(), 1, members: [bar(3), bar(1)])
}

test "a set's tries are topped up before they're compared" {
  expect bars().grow_set(5, min_distance: 1, seed: each(1..5), min_size: 3).map(size_of).sorted()
    == [3, 4, 5]

  // At fill 0, it's only the top-ups that tell these apart.
  members = Template.parse("???\n?#?\n???").grow_set(9, 1, seed: 1, fill: 0, min_size: 2)
  expect members.map(size_of) == [2, 2, 2, 2]
}

test "topping up one try of a set doesn't change the later ones" {
  seed = each(1..10)
  plain = square(9).grow_set(30, 0, seed, patience: 1)
  sized = square(9).grow_set(30, 0, seed, patience: 1, min_size: 20)
  expect sized.size == 30 and sized[0] == square(9).grow(seed, min_size: 20)
  expect 0 < plain.count(member => size_of(member) < 20) < 30
  for i, member in sized {
    expect keeps_all(plain[i], member) and size_of(member) == max(size_of(plain[i]), 20)
  }
}
