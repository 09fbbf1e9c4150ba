// An emblem's outline, colors and light.

import emblems { Cell, Light, Percent, Template }

import ../helpers { is_beside }
import ./models { sample_drawings }

test "the picture shows the body, and an outline on every cell beside it" {
  for seed, drawing in sample_drawings(100) {
    emblem = drawing.parse().grow(seed)
    cells = emblem.body_cells()
    for y, row in emblem.roles(Light.all[seed % Light.all.size]) {
      for x, role in row {
        cell = Cell { x: x - 1, y: y - 1 }
        expect role.is_body == cells.has(cell)
        expect (role is :outline) == (not cells.has(cell) and is_beside(cell, cells))
      }
    }
  }
}

test "an emblem is lit from where its caller says" {
  emblem = Template.parse("###\n###\n###").grow(1)
  top_rows = Light.all.map(light => emblem.roles(light)[1].map(role => "{role.letter}").join(""))
  expect top_rows == [".+++.", ".++#.", ".#++.", ".###."]
}

test "a mirror applies to the shape, and not to the colors" (seed: i128, fill: Percent) {
  emblem = Template.parse("D#?", [:left_right]).grow(seed, fill)
  expect emblem.body_cells().size == 3
  expect emblem.roles(:flat)[1] == [:outline, :detail, :main, :main, :outline]
}
