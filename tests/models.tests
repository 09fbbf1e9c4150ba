// Slow models that several files of tests judge by. They're written from the spec, so don't merge
// them with the code that they check.

import emblems { Cell, Emblem, Symmetry, Template, TemplateError }
import random

import ../helpers { grid, is_beside, model_image, model_is_one_piece }

// A template as its user wrote it, which the model judges bodies by.
pub data Drawing { rows: List<Text>, symmetries: List<Symmetry> }

pub fn Drawing.parse(self) -> Template { Template.parse(@rows.join("\n"), @symmetries) }

pub fn Drawing.grid(self) -> List<Cell> { grid(@rows[0].size, @rows.size) }

// Draws a template of up to this size, which may be impossible. A third of them have no solid cell.
pub fn random_drawing(largest: Int, edit rng: random.Rng) -> Drawing {
  symmetries = rng.sample(Symmetry.all, rng.below(3))
  width = rng.between(1, largest)
  height = if symmetries.any(kind => kind.needs_square) { width } else { rng.between(1, largest) }
  marks = ["????????.", "????????????#.", "???#"][rng.below(3)]
  var rows = List<Text>.filled(height, "")
  for edit row in rows {
    for _ in 0..width { row.push(marks[rng.below(marks.size)]) }
  }

  Drawing { rows, symmetries }
}

// Returns templates that have a body.
pub fn sample_drawings(count: Size) -> List<Drawing> {
  var rng = random.new(1), drawings = List<Drawing>()
  while drawings.size < count {
    drawing = random_drawing(8, edit rng)
    _ = drawing.parse() catch _ { continue }
    drawings.push(drawing)
  }

  drawings
}

// The models take a body as its cells, in reading order.
pub fn Drawing.allows(self, body: [Cell]) -> Bool {
  @matches_marks(body) and @matches_symmetries(body) and model_is_one_piece(body)
}

pub fn Drawing.matches_marks(self, body: [Cell]) -> Bool {
  @grid().all(cell => {
    mark = @rows[cell.y][cell.x]
    mark == '?' or body.has(cell) == (mark == '#')
  })
}

pub fn Drawing.matches_symmetries(self, body: [Cell]) -> Bool {
  @symmetries.all(kind => model_image(body, @rows[0].size, @rows.size, kind) == body)
}

// These cells, and all that the symmetries pair them with.
fn Drawing.with_twins(self, cells: [Cell]) -> List<Cell> {
  images = @symmetries.flat_map(kind => model_image(cells, @rows[0].size, @rows.size, kind))
  more = @grid().filter(cell => cells.has(cell) or images.has(cell))
  if more == cells { more } else { @with_twins(more) }
}

// Every choice of the grid's cells, whether or not it's a body.
pub fn Drawing.every_choice(self) -> List<List<Cell>> {
  (cells, width) = (@grid(), @rows[0].size)
  List.filled_by(1 << cells.size, bits => {
    cells.filter(cell => (bits >> (cell.y * width + cell.x)) & 1 == 1)
  })
}

pub fn Drawing.every_body(self) -> List<List<Cell>> {
  @every_choice().filter(body => @allows(body))
}

// Every body that topping up could give by README.md's rules, whatever the seed decides. It may
// take the open cells, and those that are favored come first.
pub fn Drawing.every_top_up(
  self,
  start: [Cell],
  min_size: Size,
  open: [Cell],
  favored: [Cell] = [],
) -> Set<List<Cell>> {
  var unfinished: List<List<Cell>> = [copy start]
  var finished = Set<List<Cell>>(), seen = Set<List<Cell>>()
  while unfinished.pop() is some(body) {
    if seen.has(body) { continue }
    seen.add(body)

    var options = open.filter(cell => not body.has(cell) and is_beside(cell, body))
    if options.any(cell => favored.has(cell)) { options.retain(cell => favored.has(cell)) }
    if body.size >= min_size or options.is_empty() {
      finished.add(body)
      continue
    }

    for next in options { unfinished.push(@with_twins(body + [next])) }
  }

  finished
}

// Whether what an error says is true of the drawing.
pub fn Drawing.has_fault(self, error: TemplateError) -> Bool {
  (width, height) = (@rows[0].size, @rows.size)
  match error {
    :uneven_row(y) => @rows.find_where(row => row.size != width) == y
    :unknown_mark(cell) => @rows[cell.y][cell.x] is not '.' | '#' | '?'
    :not_square(kind) => @symmetries.has(kind) and kind.needs_square and width != height
    :breaks_symmetry(cell) => {
      twins = @with_twins([cell])
      @rows[cell.y][cell.x] == '#' and twins.any(twin => @rows[twin.y][twin.x] == '.')
    }
    // parse's claims say that such a drawing is refused only if no body obeys it.
    :no_connected_body => {
      @rows.all(row => row.size == width and not row.has('x'))
        and (width == height or not @symmetries.any(kind => kind.needs_square))
    }
  }
}

// How many cells are in just one of the bodies.
pub fn model_distance(a: Emblem, b: Emblem) -> Int {
  (ours, theirs) = (Set.of(a.body_cells()), Set.of(b.body_cells()))
  ours.union(theirs).size - ours.intersection(theirs).size
}
