// Which drawings are accepted, and what a refused one is told.

import emblems { DifferentTemplates, Symmetry, Template }
import random

import ./fixtures { message_of }
import ./models { random_drawing }

test "a template is refused only if no body obeys it" {
  var rng = random.new(2)
  for _ in 0..400 {
    drawing = random_drawing(3, edit rng)
    is_accepted = {
      _ = drawing.parse()
      true
    } catch _ {
      false
    }

    expect is_accepted == drawing.every_choice().any(body => drawing.allows(body))
  }
}

test "a refused drawing is told of a fault that it has, and where" {
  var rng = random.new(5)
  for _ in 0..2000 {
    var drawing = random_drawing(8, edit rng)
    y = rng.below(drawing.rows.size)
    match rng.below(4) {
      0 => drawing.rows[y].push('?')
      1 => drawing.rows[y].insert(rng.below(drawing.rows[y].size), "x")
      2 => drawing.symmetries.extend(rng.sample(Symmetry.all, 1))
      else => {}
    }

    _ = drawing.parse() catch e {
      expect drawing.has_fault(e)
      continue
    }
  }
}

test "templates differ if a color or a listed symmetry does, even with the same bodies" {
  expect Template.parse("#?") != Template.parse("#a")
  expect Template.parse("#") != Template.parse("#", [:left_right])
  expect Template.parse("#?")
    .grow(1)
    .breed(Template.parse("#a").grow(1), 1) fails DifferentTemplates {}
}

test "a drawing that has no body is told so in words" {
  expect message_of(() => Template.parse("#.#"))
    == "no connected body fits this template and its symmetries"
}
