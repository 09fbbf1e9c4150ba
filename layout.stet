// Reads a template, and refuses one that no body could obey.

import ./areas { is_body_between, largest_body }
import ./drawings {
  cells_fit_in_text, has_solid, is_drawn, is_legible, is_well_formed, letters_of, obeys, seen_part,
}
import ./mask { Cell, Mask, same_cells_are_equal }
import ./pieces { is_never_blank, is_one_piece, lists, piece_at, stays_in_piece }
import ./symmetry {
  Symmetry, add_with_twins, complement_is_symmetric, has_symmetries, is_symmetric, suits,
  with_twins,
}

internal type Presence = solid | optional | empty
internal type Color = main | accent | detail
internal data Mark { presence: Presence, color: Color = :main }

table read_mark(letter: Char) -> Mark? {
  '.'  => Mark { presence: :empty }
  '#'  => Mark { presence: :solid }
  '?'  => Mark { presence: :optional }
  'A'  => Mark { presence: :solid, color: :accent }
  'a'  => Mark { presence: :optional, color: :accent }
  'D'  => Mark { presence: :solid, color: :detail }
  'd'  => Mark { presence: :optional, color: :detail }
  else => none
}

pub type TemplateError =
  | uneven_row(Int)  // This is the y of the first row that isn't as long as the top one.
  | unknown_mark(Cell)
  | not_square(Symmetry)
  | breaks_symmetry(Cell)  // This cell is solid, and a symmetry pairs it with an empty one.
  | no_connected_body

pub TemplateError is Shown {
  fn text(self) -> Text {
    match self {
      :uneven_row(y) => "row {from_one(y)} isn't as long as the first"
      :unknown_mark(cell) => "the mark at {place(cell)} isn't one of . # ? A a D d"
      :not_square(kind) => "{kind.name} symmetry needs a square template"
      :breaks_symmetry(cell) => "symmetry pairs the solid cell at {place(cell)} with an empty one"
      :no_connected_body => "no connected body fits this template and its symmetries"
    }
  }
}

fn place(cell: Cell) -> Text { "row {from_one(cell.y)}, column {from_one(cell.x)}" }

// A caller can build an error with any Int in it, so the sum needs a wider type.
fn from_one(position: Int) -> i128 { i128(position) + 1 }

// A template's marks, and what they allow once its symmetries are applied.
internal type Layout {
  marks: List<List<Mark>>,
  internal readonly symmetries: List<Symmetry>,
  // The cells that every body has: those marked solid, and their twins.
  internal readonly solid: Mask,
  // The largest body, which has all the others inside it.
  internal readonly fullest: Mask,
  // One cell from each group of optional twins, so that a group is decided just once.
  internal readonly choices: List<Cell>,
}
  claim @fullest.height == @marks.size and every row in @marks { row.size == @fullest.width }
  claim @solid.is_sized_like(@fullest) and @solid.is_within(@fullest)
  claim is_symmetric(@solid, @symmetries) and is_symmetric(@fullest, @symmetries)
  claim is_one_piece(@fullest) and suits(@fullest, @symmetries) and @fullest.is_countable()
  claim every cell in @choices { @fullest.has(cell) }
  claim every cell: Cell {
    if is_marked(@marks, cell, :solid) { @solid.has(cell) }
  }
  claim every cell: Cell {
    if @fullest.has(cell) {
      is_marked(@marks, cell, :solid) or is_marked(@marks, cell, :optional)
    }
  }

pub Layout is Equal

internal fn Layout.parse(drawing: Str, symmetries: [Symmetry] = []) -> Layout fails TemplateError {
  spec letters = letters_of(drawing)
  claim succeeds
    == (is_well_formed(letters, symmetries) and any body: Mask { obeys(body, letters, symmetries) })
  claim if succeeds {
    every kind: Symmetry { result.symmetries.has(kind) == symmetries.has(kind) }
  }

  claim if succeeds {
    every body: Mask {
      if result.allows(body) { obeys(body, letters, symmetries) }
    }
  }

  claim if succeeds {
    every body: Mask {
      if obeys(body, letters, symmetries)
          and (has_solid(letters) or body.overlaps(result.fullest)) {
        result.allows(body)
      }
    }
  }

  claim if succeeds { result.is_colored_like(letters) }

  marks = read_marks(drawing)
  height = marks.size
  width = marks.first()?.size else fail :no_connected_body
  for kind in symmetries {
    if kind.needs_square and width != height { fail :not_square(kind) }
  }

  // Order and repeats don't make a different template.
  kinds = Symmetry.all.filter(kind => symmetries.has(kind))
  drawn_solid = cells_marked(marks, width, :solid)
  drawn_empty = cells_marked(marks, width, :empty)
  empty = with_twins(drawn_empty, kinds)

  // What's outside a body is symmetric too, so it has every twin of an empty cell.
  prove every body: Mask {
    if obeys(body, letters, symmetries) { not body.overlaps(empty) }
  } by {
    complement_is_symmetric(body, kinds)
    prove drawn_empty.is_within(body.complement())
    prove empty.is_within(body.complement())
  }

  for cell in drawn_solid.cells() {
    if empty.has(cell) { fail :breaks_symmetry(cell) }
  }

  solid = with_twins(drawn_solid, kinds)
  allowed = empty.complement()
  proof complement_is_symmetric(empty, kinds)
  prove drawn_solid.is_within(allowed)
  prove every body: Mask {
    if obeys(body, letters, symmetries) { is_body_between(body, solid, allowed, kinds) }
  } by {
    prove drawn_solid.is_within(body) and is_symmetric(body, kinds) and body.is_sized_like(solid)
  }

  fullest = largest_body(allowed, solid, kinds) else fail :no_connected_body
  prove obeys(fullest, letters, symmetries)
  proof cells_fit_in_text(drawing, width)
  choices = find_choices(fullest, solid, kinds)
  Layout { marks, symmetries: kinds, solid, fullest, choices }
}

internal fn Layout.color_at(self, cell: Cell) -> Color {
  proved require @fullest.is_on_grid(cell)

  @marks[cell.y][cell.x].color
}

// Returns the body that has just these cells, if it's one that the layout allows.
internal fn Layout.body_of(self, cells: [Cell]) -> Mask? {
  claim if result is some(body) {
    @allows(body) and every cell: Cell { body.has(cell) == cells.has(cell) }
  }

  claim every saved: Mask {
    if @allows(saved) and lists(cells, saved) { result == saved }
  }

  prove every saved: Mask {
    if @allows(saved) and lists(cells, saved) { cells.size > 0 }
  } by {
    is_never_blank(saved)
  }

  start = try cells.first()
  var body = Mask.blank(@fullest.width, @fullest.height)
  for done, cell in cells {
    invariant lists(cells[..done], body)

    if not @fullest.has(cell) { return none }
    body.add(cell)
  }

  piece = piece_at(body, start)
  prove every saved: Mask {
    if @allows(saved) and lists(cells, saved) { piece == saved }
  } by {
    stays_in_piece(saved, piece, body)
    same_cells_are_equal(piece, saved)
  }

  if piece.has_all(body) and piece.has_all(@solid) and has_symmetries(piece, @symmetries) {
    piece
  } else {
    none
  }
}

// Whether a body is one piece that obeys the marks and the symmetries.
internal spec fn Layout.allows(self, body: Mask) -> Bool { is_one_piece(body) and @fits(body) }

internal spec fn Layout.fits(self, body: Mask) -> Bool {
  is_symmetric(body, @symmetries)
    and body.is_sized_like(@fullest)
    and @solid.is_within(body)
    and body.is_within(@fullest)
}

internal spec fn Layout.is_colored_like(self, letters: [List<Int>]) -> Bool {
  every cell: Cell {
    if @fullest.has(cell) {
      match @color_at(cell) {
        :main => is_drawn(letters, cell, ['#', '?'])
        :accent => is_drawn(letters, cell, ['A', 'a'])
        :detail => is_drawn(letters, cell, ['D', 'd'])
      }
    }
  }
}

spec fn is_marked(marks: [List<Mark>], cell: Cell, presence: Presence) -> Bool {
  0 <= cell.y < marks.size
    and 0 <= cell.x < marks[cell.y].size
    and marks[cell.y][cell.x].presence == presence
}

spec fn spells(letters: [List<Int>], marks: [List<Mark>]) -> Bool {
  letters.size == marks.size and every y in 0..marks.size {
    letters[y].size == marks[y].size
      and every x in 0..marks[y].size { stands_for(letters[y][x], marks[y][x]) }
  }
}

spec fn stands_for(letter: Int, mark: Mark) -> Bool {
  match (mark.presence, mark.color) {
    (:empty, _) => letter == '.'
    (:solid, :main) => letter == '#'
    (:solid, :accent) => letter == 'A'
    (:solid, :detail) => letter == 'D'
    (:optional, :main) => letter == '?'
    (:optional, :accent) => letter == 'a'
    (:optional, :detail) => letter == 'd'
  }
}

fn read_marks(drawing: Str) -> List<List<Mark>> fails TemplateError {
  claim if succeeds {
    every row in result { row.size == result[0].size }
  }

  claim succeeds == is_legible(letters_of(drawing))
  claim if succeeds { spells(letters_of(drawing), result) }

  var rows = List<List<Mark>>()
  for y, line in rows_of(drawing) {
    invariant spells(letters_of(drawing)[..y], rows)

    var row = List<Mark>()
    for x, letter in line.char_list() {
      invariant row.size == x and every i in 0..x { stands_for(utf8_chars(line)[i], row[i]) }

      row.push(read_mark(letter) else fail :unknown_mark(Cell { x, y }))
    }

    if rows.first() is some(top) and top.size != row.size { fail :uneven_row(y) }
    rows.push(row)
  }

  rows
}

// Leaves out the blank lines around a drawing, and any byte order mark above its first row.
fn rows_of(drawing: Str) -> List<Str> {
  claim result == seen_part(drawing).line_list()

  var rest = drawing
  while (rest.strip_prefix("\u{feff}") else rest.strip_prefix("\n") else rest.strip_prefix("\r"))
      is some(after) {
    decreases rest.size
    invariant seen_part(rest) == seen_part(drawing)

    rest = after
  }

  rest.trim_end_chars(line_breaks).lines()
}

const line_breaks = ascii_set("\r\n")

fn cells_marked(marks: [List<Mark>], width: Size, presence: Presence) -> Mask {
  require every row in marks { row.size == width }
  claim result.width == width and result.height == marks.size
  claim every cell: Cell { result.has(cell) == is_marked(marks, cell, presence) }

  Mask.of(width, marks.size, cell => marks[cell.y][cell.x].presence == presence)
}

fn find_choices(fullest: Mask, solid: Mask, symmetries: [Symmetry]) -> List<Cell> {
  proved require solid.is_sized_like(fullest) and suits(fullest, symmetries)
  claim every cell in result { fullest.has(cell) }

  var decided = copy solid, choices = List<Cell>()
  for cell in fullest.cells() {
    if decided.has(cell) { continue }
    choices.push(cell)
    add_with_twins(edit decided, cell, symmetries)
  }

  choices
}
