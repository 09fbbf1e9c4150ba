// Grows families of small pixel emblems from templates of solid, optional and empty cells.

pub module

import random { Rng }

import ./joining { join }
import ./layout as layouts
import ./layout { Layout }
import ./mask { Mask }
import ./picture
import ./pieces { largest_first }
import ./symmetry { add_with_twins, is_symmetric }

pub type Cell = mask.Cell
pub type Light = picture.Light
pub type Role = picture.Role
pub type Symmetry = symmetry.Symmetry
pub type TemplateError = layouts.TemplateError
pub type Percent = Int where 0 <= it <= 100

// A family of emblems, which all share one copy of its layout. Every template has at least one
// body, so growing from it can't fail.
pub type Template { layout: Frozen<Layout> }

pub Template is Equal

// Two emblems are equal if they have the same template and the same body.
pub type Emblem { body: Mask, template: Template }
  // Every body is one connected piece that obeys its template and its symmetries.
  claim @template.layout.allows(@body)

pub Emblem is Equal

// Reads a drawing that has a line for each row and a mark for each cell:
//
//               main  accent  detail
//     solid      #      A       D
//     optional   ?      a       d
//     empty      .
//
// Draw the whole shape, and not just half of it. An optional cell follows a solid or empty cell
// that a symmetry pairs it with.
pub fn Template.parse(drawing: Str, symmetries: [Symmetry] = []) -> Template fails TemplateError {
  claim if succeeds {
    every kind in symmetries { result.layout.symmetries.has(kind) }
  }

  Template { layout: Frozen.of(Layout.parse(drawing, symmetries)) }
}

// Grows the emblem for a seed. fill is the chance that an optional cell is tried. Cells are then
// added where solid ones need joining, and specks are removed.
pub fn Template.grow(self, seed: i128, fill: Percent = 50) -> Emblem {
  claim result.template == self

  var rng = random.new(seed)
  Emblem { body: grow_body(@layout.value, fill, edit rng), template: self }
}

// Returns the outlined and shaded picture, as rows from the top down. It has a margin of one cell
// for the outline, so the template's cell (x, y) is at [y + 1][x + 1].
pub fn Emblem.roles(self, light: Light = :top) -> List<List<Role>> {
  claim picture.is_picture_of(result, @body)

  picture.paint(@body, @template.layout.value, light)
}

// Shows the picture with a letter for each role, for a quick look in a terminal.
pub Emblem is Shown {
  fn text(self) -> Text { picture.as_text(@roles()) }
}

// Lists the body's cells in reading order, by their positions in the template.
pub fn Emblem.body_cells(self) -> List<Cell> {
  claim every cell: Cell { result.has(cell) == @body.has(cell) }

  @body.cells()
}

fn grow_body(layout: Layout, fill: Percent, edit rng: Rng) -> Mask {
  claim layout.allows(result)

  var wanted = copy layout.solid
  for cell in layout.choices {
    invariant layout.fits(wanted)

    if rng.below(100) < fill { add_with_twins(edit wanted, cell, layout.symmetries) }
  }

  var required = copy layout.solid
  if required.cells().is_empty() {
    heart = choose_heart(wanted, layout.fullest, edit rng)
    add_with_twins(edit required, heart, layout.symmetries)
    add_with_twins(edit wanted, heart, layout.symmetries)
  }

  join(required, wanted, layout.fullest, layout.symmetries)
}

// Picks a cell to build a body around, when no cell is required. It comes from the largest piece
// that has a candidate, so that little is thrown away as specks.
fn choose_heart(wanted: Mask, candidates: Mask, edit rng: Rng) -> Cell {
  claim candidates.has(result)

  for piece in largest_first(wanted) {
    if piece.first_where(cell => candidates.has(cell)) is some(heart) { return heart }
  }

  cells = candidates.cells()
  cells[rng.below(cells.size)]
}
