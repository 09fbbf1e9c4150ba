// Breeding one child from two emblems.

import emblems { DifferentTemplates, Template }

import ../helpers { cells_of }
import ./fixtures { beetle, beetles, fringes, message_of }
import ./models { sample_drawings }

test "every generation keeps what its parents share, and obeys the drawing" {
  (mutation, min_size) = (each(0, 10, 100), each(0, 12))
  for seed, drawing in sample_drawings(200) {
    template = drawing.parse()
    var mother = template.grow(seed, fill: 20), father = template.grow(-seed - 1)
    for generation in 0..3 {
      child = mother.breed(father, seed + generation, mutation, min_size)
      cells = child.body_cells()
      expect drawing.allows(child.body_cells())
      expect mother.body_cells().all(cell => cells.has(cell) or not father.body_cells().has(cell))
      if mutation == 0 {
        expect cells.all(cell => mother.body_cells().has(cell) or father.body_cells().has(cell))
      }

      (mother, father) = (father, child)
    }
  }
}

test "parents that share no cell still have a child" {
  template = Template.parse("?????")
  mother = template.restore(cells_of("#...."))
  father = template.restore(cells_of("....#"))
  expect [mother, father].has(mother.breed(father, each(0..20), mutation: 0))
}

test "a child takes about half of each parent's own cells, even with a parent's seed" {
  (mother, father) = (fringes().grow(1), fringes().grow(2))
  child = mother.breed(father, each(1, 2, 3))
  for (parent, other) in [(mother, father), (father, mother)] {
    own = parent.body_cells().filter(cell => not other.body_cells().has(cell))
    expect 30 <= 100 * own.count(cell => child.body_cells().has(cell)) / own.size <= 70
  }
}

test "mutation adds cells that neither parent has" {
  bare = fringes().grow(1, fill: 0)
  expect bare.breed(bare, 1, mutation: 0) == bare
  expect 420 <= bare.breed(bare, 1, mutation: 10).body_cells().size <= 460
  expect bare.breed(bare, 1, mutation: 100) == fringes().grow(1, fill: 100)
}

test "a seed gives the same child, whichever parent is first" (a: Int, b: Int, seed: i128) {
  (mother, father) = (beetles().grow(a), beetles().grow(b))
  expect mother.breed(father, seed) == father.breed(mother, seed)
}

test "emblems of different templates can't breed" {
  stranger = Template.parse(each("#", beetle)).grow(1)
  expect beetles().grow(1).breed(stranger, 1) fails DifferentTemplates {}
}

test "a mate of another template is told so in words" {
  (plain, accented) = (Template.parse("#?").grow(1), Template.parse("#a").grow(1))
  expect message_of(() => plain.breed(accented, seed: 1))
    == "the emblems come from different templates"
}
