// Grows families of small pixel emblems from templates of solid, optional and empty cells.

pub module

import random { Rng }

import ./joining { join }
import ./mask { Mask }
import ./pieces { largest_first }
import ./symmetry { add_with_twins, is_symmetric }
import ./template as templates

pub type Cell = mask.Cell
pub type Symmetry = symmetry.Symmetry
pub type Template = templates.Template
pub type TemplateError = templates.TemplateError
pub type Percent = Int where 0 <= it <= 100

// Two emblems are equal if they have the same template and the same body.
pub type Emblem { body: Mask, template: Template }
  // Every body is one connected piece that obeys its template and its symmetries.
  claim @template.allows(@body)

pub Emblem is Equal

// Grows the emblem for a seed. fill is the chance that an optional cell is tried. Cells are then
// added where solid ones need joining, and specks are removed.
pub fn grow(template: Template, seed: i128, fill: Percent = 50) -> Emblem {
  claim result.template == template

  var rng = random.new(seed)
  Emblem { body: grow_body(template, fill, edit rng), template }
}

// Lists the body's cells in reading order, by their positions in the template.
pub fn Emblem.body_cells(self) -> List<Cell> {
  claim every cell: Cell { result.has(cell) == @body.has(cell) }

  @body.cells()
}

fn grow_body(template: Template, fill: Percent, edit rng: Rng) -> Mask {
  claim template.allows(result)

  var wanted = copy template.solid
  for cell in template.choices {
    invariant template.fits(wanted)

    if rng.below(100) < fill { add_with_twins(edit wanted, cell, template.symmetries) }
  }

  var required = copy template.solid
  if required.cells().is_empty() {
    heart = choose_heart(wanted, template.fullest, edit rng)
    add_with_twins(edit required, heart, template.symmetries)
    add_with_twins(edit wanted, heart, template.symmetries)
  }

  join(required, wanted, template.fullest, template.symmetries)
}

// Picks a cell to build a body around, when no cell is required. It comes from the largest piece
// that has a candidate, so that little is thrown away as specks.
fn choose_heart(wanted: Mask, candidates: Mask, edit rng: Rng) -> Cell {
  claim candidates.has(result)

  for piece in largest_first(wanted) {
    if piece.first_where(cell => candidates.has(cell)) is some(heart) { return heart }
  }

  cells = candidates.cells()
  cells[rng.below(cells.size)]
}
