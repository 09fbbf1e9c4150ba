import ./helpers { mask_of }

test "an optional cell follows its solid or empty twin" {
  layout = Layout.parse("#??\n.??\n???", [:left_right])
  expect layout.solid == mask_of("#.#/.../...")
  expect layout.fullest == mask_of("###/.#./###")
  expect layout.choices.size == 4
}

test "capital letters are solid, and small ones are optional" {
  layout = Layout.parse("#?AaDd.")
  expect layout.solid == mask_of("#.#.#..") and layout.fullest == mask_of("######.")
}

test "optional cells that can't reach the solid ones are left out" {
  expect Layout.parse("???.#?").fullest == mask_of("....##")
}

test "with no solid cell, bodies grow in the largest area that has the symmetries" {
  expect Layout.parse("?.??.??").fullest == mask_of("..##...")
  expect Layout.parse("??.?.??", [:left_right]).fullest == mask_of("...#...")
}

test "line endings and the order of symmetries make no difference" {
  expect Layout.parse("\n#?\r\n??\r\n\r\n", [:diagonal, :left_right, :diagonal])
    == Layout.parse("#?\n??", [:left_right, :diagonal])
}

test "a byte order mark is ignored at the very start, even above blank lines" {
  (end, blank_lines) = (each("\n", "\r\n"), each(0, 1, 2))
  top = "\u{feff}{end.repeat(blank_lines)}###{end}"
  expect Layout.parse("{top}#?#") == Layout.parse("###\n#?#")
  expect Layout.parse("{top}#x#") fails :unknown_mark(Cell { x: 1, y: 1 })
}

test "a byte order mark may come just before the first row, but not before the second" {
  expect Layout.parse("\n\u{feff}###\n#?#") == Layout.parse("###\n#?#")
  expect Layout.parse("###\n\u{feff}#?#") fails :unknown_mark(Cell { x: 0, y: 1 })
}

table Unseen      | spelling: Str {
  line_feed       | "\n"
  cr_lf           | "\r\n"
  carriage_return | "\r"
  byte_order_mark | "\u{feff}"
}

// The layout that a drawing gives, or else the reason that it's refused.
fn outcome_of(drawing: Str) -> (Layout?, TemplateError?) {
  layout = Layout.parse(drawing) catch e { return (none, e) }
  (layout, none)
}

test "nothing unseen above the first row changes a template or a refusal" (above: List<Unseen>) {
  padding = above.map(unseen => unseen.spelling).join("")
  for drawing in ["###\n#?#", "#\r\n?\r\n", "x", "##\n#x", "##\n#", "#\n\n#", "#.#", ""] {
    expect outcome_of(padding + drawing) == outcome_of(drawing)
  }
}

test "a drawing that can't be read is refused" {
  expect Layout.parse("##\n#") fails :uneven_row(1)
  expect Layout.parse("##\n\n##") fails :uneven_row(1)
  expect Layout.parse("###\n##é") fails :unknown_mark(Cell { x: 2, y: 1 })
  expect Layout.parse(" #") fails :unknown_mark(Cell { x: 0, y: 0 })
}

test "a template that no body could obey is refused" {
  expect Layout.parse(each("", "\n", "...", "#.#", "#.\n.#")) fails :no_connected_body
  expect Layout.parse("?.?", [:left_right]) fails :no_connected_body
  expect Layout.parse(".?#", [:left_right]) fails :breaks_symmetry(Cell { x: 2, y: 0 })
  expect Layout.parse(".\n#", [:top_bottom]) fails :breaks_symmetry(Cell { x: 0, y: 1 })
  expect Layout.parse("##", [each(:quarter_turn, :diagonal, :antidiagonal)]) fails :not_square(_)
}

test "a refusal names the first symmetry that needs a square" {
  expect Layout.parse("##", [:half_turn, :antidiagonal, :diagonal]) fails :not_square(:antidiagonal)
  expect "{TemplateError.not_square(:diagonal)}" == "diagonal symmetry needs a square template"
}

test "messages count rows and columns from 1" {
  expect "{TemplateError.uneven_row(1)}" == "row 2 isn't as long as the first"
  expect "{TemplateError.unknown_mark(Cell { x: 2, y: 0 })}"
    == "the mark at row 1, column 3 isn't one of . # ? A a D d"
  expect "{TemplateError.breaks_symmetry(Cell { x: 0, y: 4 })}"
    == "symmetry pairs the solid cell at row 5, column 1 with an empty one"
}

test "a message can name any position" {
  far = Int.max_value()
  expect "{TemplateError.uneven_row(far)}" == "row 9223372036854775808 isn't as long as the first"
  expect "{TemplateError.unknown_mark(Cell { x: far, y: far })}".contains(
    "row 9223372036854775808, column 9223372036854775808"
  )
}
