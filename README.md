# emblems
A Stet package that grows families of small pixel emblems, for default avatars, map markers and game creatures. You draw a template and pick its symmetries. For each seed, it grows a connected body, removes the specks, and outlines and shades it. You get a grid of color roles, and choose the colors.

Add it to your project with `stet add PATH_TO_THIS_FOLDER pixel/emblems`.

```stet
import pixel/emblems { Template }

const drawing = """
  .a?????a.
  ??#####??
  ?#D###D#?
  ???###???
  .??aAa??.
  .?#...#?.
  """

fn main() {
  template = Template.parse(drawing, [:left_right])
  mother = template.grow(seed: 1)
  father = template.grow(seed: 2)
  child = mother.breed(father, seed: 3)
  Console.print("{child}")

  team = template.grow_set(count: 8, min_distance: 10, seed: 1)
  Console.print("{team.size} of 8 grown")
}
```
```text
     .
  ...+...
 .+++#+++.
.#=@###@=#.
 ..#=#=#..
 .##.0.##.
  .=...=.
   .   .
8 of 8 grown
```
demo/main.stet shows how to color the roles. `stet run demo/main.stet > sheet.svg` draws four families and their children.

## Templates
| | Main color | Accent | Detail, never shaded |
|-|-|-|-|
| Solid | `#` | `A` | `D` |
| Optional | `?` | `a` | `d` |

`.` is empty. Draw the whole shape, and not just half. Solid cells needn't touch, as long as optional cells can join them. A template uses just one connected area: the one with its solid cells, or with none, the largest that has the symmetries.

List any of the symmetries `:left_right`, `:top_bottom` and `:half_turn`, and for a square also `:quarter_turn`, `:diagonal` and `:antidiagonal`. A quarter turn alone makes pinwheels, and some look like swastikas, so add a mirror if nobody will review the results.

## Calls
| Call | What it does |
|-|-|
| `Template.parse(drawing, symmetries = [])` | Reads a template. It fails with a `TemplateError` if the drawing can't be read, or no body could obey it. |
| `template.grow(seed, fill = 50)` | Grows an emblem. `fill` is the percent chance that an optional cell is tried. |
| `template.grow_set(count, min_distance, seed, fill = 50, patience = 1000)` | Grows emblems that differ in at least `min_distance` body cells. **Check its size:** it comes back short after `patience` misses in a row. |
| `emblem.breed(other, seed, mutation = 5)` | Breeds a child. `mutation` is the percent chance that a cell which neither parent has is tried. |
| `emblem.distance(other)` | Counts the body cells that differ. Like `breed`, it fails if the templates differ. |
| `emblem.roles(light = :top)` | Returns the picture's rows, with a margin of one cell for the outline. The light can also be `:top_left`, `:top_right` or `:flat`. |
| `emblem.body_cells()`, `template.restore(cells)` | Lists a body's cells to save, and rebuilds the emblem from them. `restore` fails if they don't obey the template, or are outside the area that it uses. |

`fill` and `mutation` are a `Percent`, from 0 to 100. `patience` is a `Tries`, of 1 or more, and `count` and `min_distance` are a `Size`, which can't be negative. **Passing a number outside its range panics,** so check one from outside first, as in `emblems.Percent.of(n) else fail …`.

The roles are `background`, `outline`, `main`, `main_light`, `main_shadow`, `accent`, `accent_light`, `accent_shadow` and `detail`.

Growing and painting a 16 by 16 emblem takes about 20 µs. A set compares every pair, so 1,000 members take about 30 ms, and 10,000 take 2 s.

## What's proved
- Given numbers in their ranges, no call panics, and every call ends, as long as memory lasts. That's no limit on time: a large `count` or `patience` can still take very long.
- `parse` accepts a drawing exactly when some body obeys it, and it's a rectangle of known letters, and a square if a symmetry needs one.
- Every body, whether grown, bred or restored, is one connected piece. It has each requested symmetry, every cell drawn as `#`, `A` or `D`, and none drawn as `.`.
- On a grid of any size, each mirror or turn moves all the cells as one sheet, and puts the corners where its name says.
- A template has just the requested symmetries, and allows every body that obeys its drawing. If no cell is solid, it allows those in one connected area.
- Any two members of a set are distinct, and differ in at least `min_distance` body cells. Each try is grown with the given `fill`, and is kept if it's far enough from the members so far. A set has exactly `count` members, or fewer if its last `patience` tries all missed.
- A child keeps every body cell that both parents share. With no mutation, it has no cell that neither has. `breed` and `distance` fail only if the templates differ.
- `restore` gives back any emblem of its template from that emblem's cells, in any order and with any repeats. It refuses every other list.
- In `roles`, each body cell has a role of its letter's color, the outline covers exactly the other cells that share a side with the body, and no other cell has a role that `is_body`.

Two things limit those proofs:
- They rely on the claims of Stet's own libraries, which split the drawing into lines and supply the random numbers.
- A program that imports the package can't say `must not panic`, since Stet doesn't carry over the proofs that rest on this package's `proved require`s. It can say `must terminate` and `must only panic explicitly`, which also proves that its numbers are in range.

## What's only tested
- A seed gives the same emblem, child or set from one version to the next. tests/seeds.tests pins examples for each symmetry, with and without solid cells.
- `fill` and `mutation` give about the chances that they name, different seeds vary, any body of a small template can be grown, and a child takes after both parents.
- A set starts with its seed's own emblem, and asking for more keeps its earlier members.
- With no solid cell, the area that's chosen is the largest. Specks are dropped and not bridged to, and a bridge goes the long way if that adds fewer cells.
- The reason that an error gives, and the row or cell that it names, are true of the input.
- The order of `body_cells`, shading and the printed text.
