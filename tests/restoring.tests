// Rebuilding an emblem from its saved cells.

import emblems { Cell, InvalidBody, Template }
import random

import ../helpers { cells_of, model_is_one_piece }
import ./fixtures { beetles, message_of }
import ./models { Drawing, random_drawing }

test "a saved child comes back the same" (a: Int, b: Int, seed: Int) {
  child = beetles().grow(a).breed(beetles().grow(b), seed)
  cells = child.body_cells()
  expect beetles().restore(cells) == child
  expect beetles().restore(cells.reversed() + cells) == child
}

test "just the bodies that obey the drawing are restored" {
  drawing = Drawing { rows: [each("???", "?#?"), "?.?", "???"], symmetries: [:left_right] }
  template = drawing.parse()
  for body in drawing.every_choice() {
    if drawing.allows(body) {
      expect template.restore(body).body_cells() == body
    } else {
      expect template.restore(body) fails InvalidBody {}
    }
  }
}

test "with no solid cell, a body outside the chosen area isn't restored" {
  template = Template.parse("?.??")
  expect template.restore([Cell { x: 2, y: 0 }]).body_cells() == cells_of("..#.")
  expect template.restore([Cell { x: 0, y: 0 }]) fails InvalidBody {}
}

test "a cell that's off the grid is refused" {
  stray = Cell { x: each(-1, 1, Int.min_value(), Int.max_value()), y: 0 }
  expect Template.parse("#").restore([Cell { x: 0, y: 0 }, stray]) fails InvalidBody {}
}

test "a body that's only in the wrong area is told so" {
  expect message_of(() => Template.parse("???.???").restore(cells_of("....###"))) is some(message)
    and message.contains("area")
}

test "a refused body is told of a rule that it does break" {
  var rng = random.new(4)
  for _ in 0..200 {
    drawing = random_drawing(3, edit rng)
    template = drawing.parse() catch _ { continue }
    area = template.grow(1, fill: 100).body_cells()
    for body in drawing.every_choice() {
      message = message_of(() => template.restore(body)) else continue
      expect (message.contains("one piece") and not model_is_one_piece(body))
        or (message.contains("obeys the template") and not drawing.matches_marks(body))
        or (message.contains("symmetries") and not drawing.matches_symmetries(body))
        or (message.contains("area") and not body.all(cell => area.has(cell)))
    }
  }
}

test "a refused body is told why in words" {
  expect message_of(() => Template.parse("#?").restore(cells_of(".#")))
    == "the cells aren't one piece that obeys the template and its symmetries, in the area it uses"
}
