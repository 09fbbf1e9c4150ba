// Grows families of small pixel emblems from templates of solid, optional and empty cells.

pub module

part roster, roster_errors

must not panic
must terminate

import random

import ./bodies { is_child, is_topped_up, is_topped_up_child }
import ./clashes { are_clear, clashes, is_clear_of }
import ./drawings { has_solid, is_well_formed, letters_of, obeys }
import ./held { Held, Near, is_first_nearest }
import ./layout as layouts
import ./layout { Layout }
import ./mask { Mask }
import ./picture
import ./pieces { lists }
import ./search { Origin, is_end_of_search, misses_at_end, search, tries }
import ./symmetry

pub type Cell = mask.Cell
pub type Light = picture.Light
pub type Role = picture.Role
pub type Symmetry = symmetry.Symmetry
pub type TemplateError = layouts.TemplateError
pub type Percent = bodies.Percent
pub type Tries = search.Tries

// Growing and breeding draw different numbers from a seed. Otherwise a child that's given a
// parent's seed would repeat that parent's choices.
const growing_stream = 0
const breeding_stream = 1

// A family of emblems, which all share one copy of its layout. Every template has at least one
// body, so growing from it can't fail.
pub type Template { layout: Frozen<Layout> }

pub Template is Equal

// Two emblems are equal if they have the same template and the same body.
pub type Emblem { body: Mask, template: Template }
  // Every body is one connected piece that obeys its template and its symmetries.
  claim @template.layout.allows(@body)

pub Emblem is Equal

// Emblems can only be bred or compared within one family.
pub data DifferentTemplates {}

pub DifferentTemplates is Shown {
  fn text(self) -> Text { "the emblems come from different templates" }
}

pub data InvalidBody {}

pub InvalidBody is Shown {
  fn text(self) -> Text {
    "the cells aren't one piece that obeys the template and its symmetries, in the area it uses"
  }
}

// Reads a drawing that has a line for each row and a mark for each cell:
//
//               main  accent  detail
//     solid      #      A       D
//     optional   ?      a       d
//     empty      .
//
// Draw the whole shape, and not just half of it. An optional cell follows a solid or empty cell
// that a symmetry pairs it with.
pub fn Template.parse(drawing: Str, symmetries: [Symmetry] = []) -> Template fails TemplateError {
  spec letters = letters_of(drawing)

  // A well-formed drawing is refused only if no body obeys it.
  claim succeeds
    == (is_well_formed(letters, symmetries) and any body: Mask { obeys(body, letters, symmetries) })

  // It has the symmetries that were asked for, and no others.
  claim if succeeds {
    every kind: Symmetry { result.layout.symmetries.has(kind) == symmetries.has(kind) }
  }

  // Every emblem of the template obeys the drawing.
  claim if succeeds {
    every emblem: Emblem {
      if emblem.template == result { obeys(emblem.body, letters, symmetries) }
    }
  }

  // It asks for nothing more than the drawing does, except that with no solid cell, a body has to
  // be in the one area that it chose.
  claim if succeeds {
    every body: Mask {
      if obeys(body, letters, symmetries)
          and (has_solid(letters) or body.overlaps(result.layout.fullest)) {
        result.layout.allows(body)
      }
    }
  }

  // Each cell has the color of its letter.
  claim if succeeds { result.layout.is_colored_like(letters) }

  Template { layout: Frozen.of(Layout.parse(drawing, symmetries)) }
}

// Grows the emblem for a seed. fill is the chance that an optional cell is tried. Cells are then
// added where solid ones need joining, and specks are removed. A body of fewer than min_size cells
// is topped up with cells beside it, as far as the template allows.
pub fn Template.grow(self, seed: i128, fill: Percent = 50, min_size: Size = 0) -> Emblem {
  claim result.template == self
  claim is_topped_up(result.body, min_size, @layout.value)
  claim before bodies.grow(_, _, size, _) { size == min_size }

  var rng = random.stream(seed, growing_stream)
  Emblem { body: bodies.grow(@layout.value, fill, min_size, edit rng), template: self }
}

// Breeds a child of two emblems. A cell that just one parent has is tried half of the time, and
// mutation is the chance that a cell which neither has is tried. A child of fewer than min_size
// cells is topped up with cells beside it, its parents' first. At a mutation of 0 it takes only
// theirs, and so may stay smaller.
pub fn Emblem.breed(
  self,
  other: Emblem,
  seed: i128,
  mutation: Percent = 5,
  min_size: Size = 0,
) -> Emblem fails DifferentTemplates {
  claim fails == (@template != other.template)
  claim if succeeds { result.template == @template }
  claim if succeeds { is_child(result.body, @body, other.body, mutation) }
  claim if succeeds {
    is_topped_up_child(result.body, min_size, @template.layout.value, @body, other.body, mutation)
  }

  claim before bodies.breed(_, _, _, _, size, _) { size == min_size }

  if @template != other.template { fail DifferentTemplates {} }
  var rng = random.stream(seed, breeding_stream)
  body = bodies.breed(@template.layout.value, @body, other.body, mutation, min_size, edit rng)
  Emblem { body, template: @template }
}

// Grows up to count distinct emblems, any two of which differ in at least min_distance body cells.
// The set comes back short once patience tries in a row have been too close to a member, though a
// larger one may exist. Asking for more only adds to the end of a set. Each try is topped up to
// min_size before it's compared.
pub fn Template.grow_set(
  self,
  count: Size,
  min_distance: Size,
  seed: i128,
  fill: Percent = 50,
  patience: Tries = 1000,
  min_size: Size = 0,
) -> List<Emblem> {
  claim min(count, 1) <= result.size <= count
  claim are_of(self, result) and are_clear(bodies_of(result), [], min_distance)
  claim every member in result { is_topped_up(member.body, min_size, @layout.value) }
  claim is_end_of_search(bodies_of(result), [], count, min_distance, patience)

  // Every try is grown with the requested numbers, and none is made once patience has run out.
  claim before bodies.grow(_, chance, size, _) { chance == fill and size == min_size }
  claim bodies.breed never called
  claim before bodies.grow { misses_at_end([], min_distance, tries()) < patience }

  var rng = random.stream(seed, growing_stream), held = Held.new()
  origin = Origin.grown(fill, min_size)
  @emblems_of(search(edit held, count, min_distance, origin, @layout.value, patience, edit rng))
}

fn Template.emblems_of(self, take grown: List<Mask>) -> List<Emblem> {
  proved require every body in grown { @layout.allows(body) }
  claim bodies_of(result) == old grown and are_of(self, result)

  var list = List<Emblem>()
  list.reserve(grown.size)
  for body in take grown { list.push(Emblem { body, template: self }) }

  list
}

spec fn are_of(template: Template, list: [Emblem]) -> Bool {
  every emblem in list { emblem.template == template }
}

spec fn bodies_of(list: [Emblem]) -> [Mask] { list.map(emblem => emblem.body) }

// Counts the cells that are in one body and not in the other.
pub fn Emblem.distance(self, other: Emblem) -> Int fails DifferentTemplates {
  claim fails == (@template != other.template)
  claim if succeeds { result == @body.cells_apart(other.body) }

  if @template != other.template { fail DifferentTemplates {} }
  @body.count_differences(other.body)
}

// Returns the outlined and shaded picture, as rows from the top down. It has a margin of one cell
// for the outline, so the template's cell (x, y) is at [y + 1][x + 1].
pub fn Emblem.roles(self, light: Light = :top) -> List<List<Role>> {
  claim picture.is_picture_of(result, @body)
  claim picture.has_colors_of(result, @body, @template.layout.value)

  picture.paint(@body, @template.layout.value, light)
}

// Shows the picture with a letter for each role, for a quick look in a terminal.
pub Emblem is Shown {
  fn text(self) -> Text { picture.as_text(@roles()) }
}

// Lists the body's cells in reading order, by their positions in the template.
pub fn Emblem.body_cells(self) -> List<Cell> {
  claim every cell: Cell { result.has(cell) == @body.has(cell) }
  claim result.size == @body.cell_count()

  @body.cells()
}

// Rebuilds an emblem from its body_cells, in any order. A child has no seed of its own, so this is
// how to load one that was saved.
pub fn Template.restore(self, cells: [Cell]) -> Emblem fails InvalidBody {
  claim if succeeds {
    result.template == self and every cell: Cell { result.body.has(cell) == cells.has(cell) }
  }

  // Any emblem of this template comes back the same, however it was made.
  claim every saved: Emblem {
    if saved.template == self and lists(cells, saved.body) { succeeds and result == saved }
  }

  body = @layout.body_of(cells) else fail InvalidBody {}
  Emblem { body, template: self }
}

pub proof fn restore_undoes_body_cells(emblem: Emblem) {
  claim emblem.template.restore(emblem.body_cells()) == emblem
}
