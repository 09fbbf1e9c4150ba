// Growing one emblem from a seed.

import emblems { Symmetry, Template }
import random

import ../helpers { cells_of }
import ./fixtures { beetles, combs }
import ./models { Drawing, random_drawing, sample_drawings }

test "every body is one piece that obeys the drawing and its symmetries" {
  fill = each(0, 20, 50, 100)
  for seed, drawing in sample_drawings(500) {
    expect drawing.allows(drawing.parse().grow(seed, fill).body_cells())
  }
}

test "a fill of 100 gives the largest body that obeys the drawing, or the first on a tie" {
  var rng = random.new(3)
  for _ in 0..200 {
    drawing = random_drawing(3, edit rng)
    largest =
      drawing.every_body().min_by(cells => (-cells.size, cells[0].y, cells[0].x)) else continue
    expect drawing.parse().grow(1, fill: 100).body_cells() == largest
  }
}

test "every body that obeys a drawing is grown by some seed" {
  drawing = Drawing { rows: ["???", each("?#?", "???"), "???"], symmetries: [each(Symmetry.all)] }
  template = drawing.parse()
  grown = Set.of(List.filled_by(1000, seed => template.grow(seed).body_cells()))
  expect grown == Set.of(drawing.every_body())
}

test "a cell that has twins is no likelier to be tried" {
  template = combs(800, [:left_right, :top_bottom])
  teeth = template.grow(1, fill: 30).body_cells().size - 800
  expect 23 <= 100 * teeth / 1600 <= 37
}

test "a fill of 0 adds only bridges, and one of 100 adds every cell" {
  template = Template.parse("#.#\n???\n???", [:left_right])
  expect template.grow(each(0..5), fill: 0).body_cells() == cells_of("#.#/###/...")
  expect template.grow(1, fill: 100).body_cells() == cells_of("#.#/###/###")
}

test "specks are removed, and not bridged to" {
  template = Template.parse("#" + "?".repeat(60))
  expect template.grow(each(0..20)).body_cells().size < 15
}

test "with no solid cell, the largest piece is kept" {
  template = Template.parse("?".repeat(200))
  expect template.grow(each(0..20)).body_cells().size >= 4
}

test "a ring has to close before it can be symmetric" {
  template = Template.parse("???\n?.?\n???", [each(:half_turn, :quarter_turn)])
  expect template.grow(each(0..5), fill: 0).body_cells() == cells_of("###/#.#/###")
}

test "any seed gives the same emblem each time" (seed: i128) {
  expect beetles().grow(seed) == beetles().grow(seed)
}

test "different seeds mostly give different emblems" {
  template = beetles()
  expect Set.of(List.filled_by(100, seed => template.grow(seed).body_cells())).size >= 95
}

test "a large template with thousands of solid cells to join" {
  dotted = "#???".repeat(50) + "#\n"
  drawing = (dotted + ("?".repeat(201) + "\n").repeat(3)).repeat(50) + dotted
  template = Template.parse(drawing, [:quarter_turn])
  child = template.grow(1, fill: 10).breed(template.grow(2), 3)
  expect template.restore(child.body_cells()) == child
}
