// Prints an SVG sheet of avatars, map markers, creatures and crests. Each family has a row with a
// set, and then a row with the set's first two members and their children.

import emblems { Emblem, Role, Template }
import markup

const columns = 12
const tile_size = 17

const avatar = """
  .a.......a.
  .aa?????aa.
  ..?#####?..
  ??#######??
  ??#D###D#??
  .?#d###d#?.
  ??#######??
  .??#ddd#??.
  ..??###??..
  .aaaaAaaaa.
  ..aaaaaaa..
  """

const marker = """
  ..?????..
  .??###??.
  ??#aaa#??
  ?#aaAaa#?
  ?#aADAa#?
  ?#aaAaa#?
  ??#aaa#??
  .??###??.
  ..?###?..
  ...?#?...
  ....#....
  """

const creature = """
  ..aa...aa..
  ..a?????a..
  .??#####??.
  .?#DD#DD#?.
  a?#D.#.D#?a
  aa?#####?aa
  aa??aAa??aa
  .???aAa???.
  ..???????..
  .????.????.
  .??#...#??.
  """

const crest = """
  ...?????...
  .????#????.
  .????#????.
  ????aAa????
  ???aaAaa???
  ?##AADAA##?
  ???aaAaa???
  ????aAa????
  .????#????.
  .????#????.
  ...?????...
  """

// Each list has a light, a plain and a dark tone.
data Palette { main: [Str; 3], accent: [Str; 3] }

const green = ["#b6ec7a", "#6cc24a", "#3b8a45"]
const blue = ["#9bdcf9", "#4aa3e8", "#3567b8"]
const red = ["#ff9d8a", "#e8554e", "#a83244"]
const gold = ["#ffe9a0", "#fbc04a", "#d4862f"]
const violet = ["#dcb0f7", "#a672e0", "#6f4aa8"]

fn Palette.color(self, role: Role) -> Str? {
  match role {
    :background => none
    :outline => "#23203a"
    :main_light => @main[0]
    :main => @main[1]
    :main_shadow => @main[2]
    :accent_light => @accent[0]
    :accent => @accent[1]
    :accent_shadow => @accent[2]
    :detail => "#ffffff"
  }
}

fn draw_row(members: [Emblem], sheet_row: Int, palette: Palette) -> List<Html> {
  var pixels = List<Html>()
  for column, emblem in members {
    for y, row in emblem.roles() {
      for x, role in row {
        color = palette.color(role) else continue
        (left, top) = (column * tile_size + x + 2, sheet_row * tile_size + y + 2)
        pixels.push("<rect x='{left}' y='{top}' width='1' height='1' fill='{color}'/>")
      }
    }
  }

  pixels
}

fn main() {
  families = [
    (Template.parse(avatar, [:left_right]), Palette { main: gold, accent: red }),
    (Template.parse(marker, [:left_right]), Palette { main: red, accent: gold }),
    (Template.parse(creature, [:left_right]), Palette { main: green, accent: violet }),
    (Template.parse(crest, [:left_right, :diagonal]), Palette { main: blue, accent: gold }),
  ]

  var pixels = List<Html>()
  for at, (template, palette) in families {
    members = template.grow_set(columns, min_distance: 18, seed: 1, fill: 60)
    pixels.append(draw_row(members, 2 * at, palette))

    // A set can come back short, so check that there are two parents.
    [mother, father, ..] = members else continue
    children = List.filled_by(columns - 2, seed => mother.breed(father, seed))
    pixels.append(draw_row([mother, father] + children, 2 * at + 1, palette))
  }

  (width, height) = (columns * tile_size, 2 * families.size * tile_size)
  sheet: Html = """
    <svg xmlns="http://www.w3.org/2000/svg" viewBox="0 0 {width} {height}" shape-rendering="crispEdges">
    <rect width="{width}" height="{height}" fill="#e9e4d8"/>{pixels}</svg>
    """

  Console.print(sheet.xml())
}
