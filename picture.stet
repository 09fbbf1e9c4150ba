// Outlines and shades a body, as a grid of color roles.

import ./layout { Color, Layout }
import ./mask { Cell, Mask }
import ./pieces { neighbors, touches }

// What a pixel is for. The caller picks a color for each. The letter stands for it in text.
pub table Role  | is_body: Bool | letter: Char {
  background    | false         | ' '
  outline       | false         | '.'
  main_light    | true          | '+'
  main          | true          | '#'
  main_shadow   | true          | '='
  accent_light  | true          | 'o'
  accent        | true          | 'O'
  accent_shadow | true          | '0'
  detail        | true          | '@'
}

// Where the light comes from, as the step from a cell toward it. With flat, nothing is shaded.
pub table Light | dx: Int | dy: Int {
  top           | 0       | -1
  top_left      | -1      | -1
  top_right     | 1       | -1
  flat          | 0       | 0
}

type Tone = lit | plain | shaded

// Returns the rows of the picture, which has a margin of one cell so that the outline always fits.
internal fn paint(body: Mask, layout: Layout, light: Light) -> List<List<Role>> {
  proved require body.is_sized_like(layout.fullest)
  claim is_picture_of(result, body) and has_colors_of(result, body, layout)

  List.filled_by(body.height + 2, y => {
    List.filled_by(body.width + 2, x => role_at(Cell { x: x - 1, y: y - 1 }, body, layout, light))
  })
}

internal spec fn is_picture_of(rows: [List<Role>], body: Mask) -> Bool {
  rows.size == body.height + 2 and every y, row in rows {
    row.size == body.width + 2
      and every x, role in row { shows(role, Cell { x: x - 1, y: y - 1 }, body) }
  }
}

internal spec fn has_colors_of(rows: [List<Role>], body: Mask, layout: Layout) -> Bool {
  body.is_sized_like(layout.fullest) and every y, row in rows {
    every x, role in row {
      cell = Cell { x: x - 1, y: y - 1 }
      if body.has(cell) { is_shade_of(role, layout.color_at(cell)) }
    }
  }
}

spec fn is_shade_of(role: Role, color: Color) -> Bool {
  match color {
    :main => role is :main_light | :main | :main_shadow
    :accent => role is :accent_light | :accent | :accent_shadow
    :detail => role is :detail
  }
}

// The body's roles cover just the body, and the outline covers just the other cells that touch it.
spec fn shows(role: Role, cell: Cell, body: Mask) -> Bool {
  role.is_body == body.has(cell)
    and (role is :outline)
      == (not body.has(cell) and any other: Cell { body.has(other) and touches(cell, other) })
}

fn role_at(cell: Cell, body: Mask, layout: Layout, light: Light) -> Role {
  proved require body.is_sized_like(layout.fullest)
  proved require -1 <= cell.x <= body.width and -1 <= cell.y <= body.height
  claim shows(result, cell, body)
  claim if body.has(cell) { is_shade_of(result, layout.color_at(cell)) }

  if body.has(cell) {
    return body_role(layout.color_at(cell), tone_at(cell, body, light))
  }

  if neighbors(cell).any(other => body.has(other)) { :outline } else { :background }
}

// An edge that faces the light is lit, and one that faces away is shaded. A thin limb does both, so
// it stays plain.
fn tone_at(cell: Cell, body: Mask, light: Light) -> Tone {
  proved require body.has(cell)

  faces_light = not body.has(Cell { x: cell.x + light.dx, y: cell.y + light.dy })
  faces_away = not body.has(Cell { x: cell.x - light.dx, y: cell.y - light.dy })
  if faces_light == faces_away { :plain } else if faces_light { :lit } else { :shaded }
}

table body_role(color: Color, tone: Tone) -> Role {
  :main   | :lit    => :main_light
  :main   | :plain  => :main
  :main   | :shaded => :main_shadow
  :accent | :lit    => :accent_light
  :accent | :plain  => :accent
  :accent | :shaded => :accent_shadow
  :detail | _       => :detail
}

internal fn as_text(rows: [List<Role>]) -> Text {
  var text = ""
  for y, row in rows {
    if y > 0 { text.push('\n') }
    for role in row { text.push_char(role.letter) }
  }

  text
}
