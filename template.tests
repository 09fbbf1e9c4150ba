import ./helpers { mask_of }

test "an optional cell follows its solid or empty twin" {
  template = Template.parse("#??\n.??\n???", [:left_right])
  expect template.solid == mask_of("#.#/.../...")
  expect template.fullest == mask_of("###/.#./###")
  expect template.choices.size == 4
}

test "capital letters are solid, and small ones are optional" {
  template = Template.parse("#?AaDd.")
  expect template.solid == mask_of("#.#.#..") and template.fullest == mask_of("######.")
}

test "optional cells that can't reach the solid ones are left out" {
  expect Template.parse("???.#?").fullest == mask_of("....##")
}

test "with no solid cell, bodies grow in the largest area that has the symmetries" {
  expect Template.parse("?.??.??").fullest == mask_of("..##...")
  expect Template.parse("??.?.??", [:left_right]).fullest == mask_of("...#...")
}

test "line endings and the order of symmetries make no difference" {
  expect Template.parse("\n#?\r\n??\r\n\r\n", [:diagonal, :left_right, :diagonal])
    == Template.parse("#?\n??", [:left_right, :diagonal])
}

test "a drawing that can't be read is refused" {
  expect Template.parse("##\n#") fails :uneven_row(1)
  expect Template.parse("##\n\n##") fails :uneven_row(1)
  expect Template.parse("###\n##é") fails :unknown_mark(Cell { x: 2, y: 1 })
  expect Template.parse(" #") fails :unknown_mark(Cell { x: 0, y: 0 })
}

test "a template that no body could obey is refused" {
  expect Template.parse(each("", "\n", "...", "#.#", "#.\n.#")) fails :no_connected_body
  expect Template.parse("?.?", [:left_right]) fails :no_connected_body
  expect Template.parse(".?#", [:left_right]) fails :breaks_symmetry(Cell { x: 2, y: 0 })
  expect Template.parse("##", [each(:quarter_turn, :diagonal, :antidiagonal)]) fails :not_square(_)
}

test "messages count rows and columns from 1" {
  expect "{TemplateError.uneven_row(1)}" == "row 2 isn't as long as the first"
  expect "{TemplateError.unknown_mark(Cell { x: 2, y: 0 })}"
    == "the mark at row 1, column 3 isn't one of . # ? A a D d"
}
