// Says what a drawing asks of a body, in the drawing's own letters. Only claims use this. They
// judge the code in layout.stet by it, so the two mustn't share their reading of the letters.

import ./mask { Cell, Mask }
import ./pieces { is_one_piece }
import ./symmetry { Symmetry, is_symmetric }

const line_ends = ascii_set("\r\n")

// The code points of each row.
internal spec fn letters_of(drawing: Str) -> [List<Int>] {
  seen_part(drawing).line_list().map(line => utf8_chars(line))
}

// A drawing runs from the first character that its author can see, to the end of its last row.
internal spec fn seen_part(text: [u8]) -> [u8] {
  claim result.size <= text.size
  decreases text.size

  if text.starts_with("\u{feff}") { return seen_part(text[3..]) }
  if text.starts_with("\n") or text.starts_with("\r") { return seen_part(text[1..]) }
  text.trim_end_chars(line_ends)
}

// A drawing is a rectangle of known letters, and a square if a symmetry needs one.
internal spec fn is_well_formed(letters: [List<Int>], symmetries: [Symmetry]) -> Bool {
  is_legible(letters) and every kind in symmetries {
    if kind is :quarter_turn | :diagonal | :antidiagonal {
      every row in letters { row.size == letters.size }
    }
  }
}

internal spec fn is_legible(letters: [List<Int>]) -> Bool {
  every row in letters {
    row.size == letters[0].size
      and every letter in row { letter is '.' | '#' | '?' | 'A' | 'a' | 'D' | 'd' }
  }
}

// Whether the drawing has one of these letters at a cell.
internal spec fn is_drawn(letters: [List<Int>], cell: Cell, options: [Int]) -> Bool {
  0 <= cell.y < letters.size
    and 0 <= cell.x < letters[cell.y].size
    and options.has(letters[cell.y][cell.x])
}

internal spec fn is_solid(letters: [List<Int>], cell: Cell) -> Bool {
  is_drawn(letters, cell, ['#', 'A', 'D'])
}

internal spec fn has_solid(letters: [List<Int>]) -> Bool {
  any cell: Cell { is_solid(letters, cell) }
}

// A body is one piece on the drawing's grid, with the symmetries, every solid cell and no empty
// one.
internal spec fn obeys(body: Mask, letters: [List<Int>], symmetries: [Symmetry]) -> Bool {
  body.height == letters.size
    and every row in letters { row.size == body.width }
    and is_one_piece(body)
    and is_symmetric(body, symmetries)
    and every cell: Cell {
      if not is_drawn(letters, cell, ['?', 'a', 'd']) { body.has(cell) == is_solid(letters, cell) }
    }
}

// A drawing has no more cells than bytes.
internal proof fn cells_fit_in_text(drawing: Str, width: Size) {
  require drawing.size <= Size.max_items()
  require every row in letters_of(drawing) { row.size == width }
  claim width * letters_of(drawing).size <= drawing.size

  text = seen_part(drawing)
  lines = text.line_list()
  prove every y in 0..lines.size { lines[y].size >= width } by { chars_fit_in_bytes(lines[y]) }

  if lines.size > 0 { lines_fit_in_text(text, width) }
}

proof fn chars_fit_in_bytes(text: [u8]) {
  claim utf8_chars(text).size <= text.size
  decreases text.size

  if text.size > 0 and utf8_whole(text, 0) { chars_fit_in_bytes(text[utf8_width(text[0])..]) }
}

proof fn lines_fit_in_text(text: [u8], width: Size) {
  require every line in text.line_list() { line.size >= width }
  claim width * text.line_list().size <= text.size
  decreases text.size

  end = text.find_or_end('\n')
  if end < text.size { lines_fit_in_text(text[end + 1..], width) }
}
