# emblems
This Stet package grows families of small pixel emblems, for default avatars, map markers and game creatures. You draw one template, and each seed then gives a picture that's related to the others. You can also breed a child from two emblems, and grow sets whose members are easy to tell apart.

Add it to your project with `stet add PATH_TO_THIS_FOLDER pixel/emblems`.

## From a drawing to a colored picture
Draw a template, pick its symmetries, and grow an emblem from a seed. The package makes a connected body, removes the specks, and outlines and shades it. It returns a grid of color roles, and you choose a color for each.

```stet
import pixel/emblems { Role, Template }

// Every body has the cells #, A and D. It may have ? and a, and never has a dot.
const drawing = """
  .a?????a.
  ??#####??
  ?#D###D#?
  ???###???
  .??aAa??.
  .?#...#?.
  """

table color_of(role: Role) -> Str {
  :background    => "⬜"
  :outline       => "⬛"
  :main_light    => "🟨"
  :main          => "🟧"
  :main_shadow   => "🟫"
  :accent_light  => "🟩"
  :accent        => "🟦"
  :accent_shadow => "🟪"
  :detail        => "🟥"
}

fn main() {
  template = Template.parse(drawing, [:left_right])
  emblem = template.grow(seed: 1)
  for row in emblem.roles() { Console.print(row.map(color_of).join("")) }
}
```
```text
⬜⬜⬜⬜⬜⬛⬜⬜⬜⬜⬜
⬜⬜⬛⬛⬛🟨⬛⬛⬛⬜⬜
⬜⬛🟨🟨🟨🟧🟨🟨🟨⬛⬜
⬛🟨🟫🟥🟧🟧🟧🟥🟫🟨⬛
⬛🟫⬛🟧🟫🟧🟫🟧⬛🟫⬛
⬜⬛⬛🟧⬛🟪⬛🟧⬛⬛⬜
⬜⬜⬛🟫⬛⬛⬛🟫⬛⬜⬜
⬜⬜⬜⬛⬜⬜⬜⬛⬜⬜⬜
```
Those nine are all the roles. For an image file, give each an RGB color instead, as demo/main.stet does. `stet run demo/main.stet > sheet.svg` draws four families and their children.

## Children and sets
A child keeps every cell that both its parents share. The members of a set differ in at least as many cells as you ask for. A set makes one *try* after another, and a try that's too like a member is a *miss*, and is left out. Printing an emblem shows a letter for each role.

```stet
import pixel/emblems { Template }

const drawing = """
  .a?????a.
  ??#####??
  ?#D###D#?
  ???###???
  .??aAa??.
  .?#...#?.
  """

fn main() {
  template = Template.parse(drawing, [:left_right])
  mother = template.grow(seed: 1)
  father = template.grow(seed: 2)
  child = mother.breed(father, seed: 3)
  Console.print("{child}")

  team = template.grow_set(count: 8, min_distance: 10, seed: 1)
  Console.print("{team.size} of 8 grown")
}
```
```text
     .
  ...+...
 .+++#+++.
.#=@###@=#.
 ..#=#=#..
 .##.0.##.
  .=...=.
   .   .
8 of 8 grown
```
To add members over time, use a [roster](#rosters). Read [Limits and surprises](#limits-and-surprises) before you settle on a template.

## Templates
A drawing has a line for each row, and a mark for each cell.

| | Main color | Accent | Detail, never shaded |
|-|-|-|-|
| Solid | `#` | `A` | `D` |
| Optional | `?` | `a` | `d` |

A `.` is an empty cell. Draw the whole shape, and not just half. Solid cells needn't touch, as long as optional cells can join them. A template uses just one connected area: the one with its solid cells, or with none, the largest that has the symmetries.

Lines may end in LF or CR LF. Blank lines around the drawing are ignored, and so is a byte order mark anywhere before its first row. An error counts rows from the drawing's first row, and not from any blank lines above it, so row 2 needn't be line 2 of your file.

List any of the symmetries `:left_right`, `:top_bottom` and `:half_turn`, and for a square also `:quarter_turn`, `:diagonal` and `:antidiagonal`.

## Calls
| Call | What it does |
|-|-|
| `Template.parse(drawing, symmetries = [])` | Reads a template. It fails with a `TemplateError` if the drawing can't be read, or no body could obey it. |
| `template.grow(seed, fill = 50, min_size = 0)` | Grows an emblem. `fill` is the percent chance that an optional cell is tried. |
| `template.grow_set(count, min_distance, seed, fill = 50, patience = 1000, min_size = 0)` | Grows emblems that differ in at least `min_distance` body cells. Check its size, since it comes back short after `patience` misses in a row, even if a full set exists. |
| `emblem.breed(other, seed, mutation = 5, min_size = 0)` | Breeds a child. `mutation` is the percent chance that a cell which neither parent has is tried. |
| `emblem.distance(other)` | Counts the body cells that differ. Like `breed`, it fails if the templates differ. |
| `emblem.roles(light = :top)` | Returns the picture's rows, with a margin of one cell for the outline. The light can also be `:top_left`, `:top_right` or `:flat`. |
| `emblem.body_cells()`, `template.restore(cells)` | Lists a body's cells to save, and rebuilds the emblem from them. `restore` fails if they don't obey the template, or are outside the area that it uses. |

`fill` and `mutation` are a `Percent`, from 0 to 100. `patience` is a `Tries`, of 1 or more, and `count`, `min_distance` and `min_size` are a `Size`, which can't be negative. Passing a number outside its range panics, so check one from outside first, as in `emblems.Percent.of(n) else fail …`.

## A smallest size
A template with few solid cells can give a body of a cell or two. Every call that takes a `fill` or a `mutation` also takes a `min_size`, in body cells:

```stet
template = Template.parse("?????\n".repeat(5))
mother = template.grow(seed: 5, min_size: 8)  // This has 8 cells, where it would have had 3.
father = template.grow(seed: 2, min_size: 8)
child = mother.breed(father, seed: 3, min_size: 8)
team = template.grow_set(count: 8, min_distance: 5, seed: 1, min_size: 8)
```
A body that's large enough stays exactly the same. One that's too small keeps its cells, and is topped up with cells beside it until it has `min_size`. A child takes its parents' cells first, and otherwise the seed decides. A symmetry adds cells in groups of up to eight, so the last group may pass the size. In a set, a roster or a litter, each try is topped up before it's compared.

A body stays smaller when there's no cell left that it may take. That's no failure, so check `body_cells().size` if it matters. It happens in two ways:
- The body already fills the area that its template uses, as it does at a `fill` of 100. That leaves out optional cells that can't be joined to it, or that a symmetry pairs with empty ones.
- It's a child with a `mutation` of 0, and no cell of either parent is left beside it. Such a child never takes a cell that neither parent has. With any other `mutation`, it takes as many as it needs.

The size belongs to the one call, so pass it again for each generation, and when you ask a roster to carry on. A body of any size can be restored, admitted to a roster or bred from.

## Rosters
A set is grown once. A `Roster` is a collection that changes, and stays easy to tell apart. It has `members`, in the order they joined, and `reserved` emblems, such as old avatars, which members keep clear of. Its `template` and `min_distance` are fixed. You can read those four fields, and only its calls change the lists.

Two emblems *clash* if they're equal, or differ in fewer than `min_distance` body cells. Reserved emblems may clash with each other.

This gives each new user an avatar, and saves and loads the roster:

```stet
import json { Json }
import pixel/emblems { Cell, Emblem, Roster, Template }

const avatars = """
  .a.......a.
  .aa?????aa.
  ..?#####?..
  ??#######??
  ??#D###D#??
  .?#d###d#?.
  ??#######??
  .??#ddd#??.
  ..??###??..
  .aaaaAaaaa.
  ..aaaaaaa..
  """

fn main() {
  template = Template.parse(avatars, [:left_right])
  var roster = Roster.start(template, min_distance: 10)
  for user_id in 1..=1000 {
    if new_avatar(edit roster, user_id) is none { Console.print("no avatar for user {user_id}") }
  }

  loaded = load(template, save(roster))
  Console.print("{loaded.members.size} users have an avatar")
}

// Returns none if this seed found no room. Each user has their own seed, which keeps this quick.
fn new_avatar(edit roster: Roster, user_id: Int) -> Emblem? {
  roster.grow(count: 1, seed: user_id).first()
}

type SavedBody = List<(Int, Int)>
data SavedRoster is Json { min_distance: Size, reserved: List<SavedBody>, members: List<SavedBody> }

fn save(roster: Roster) -> Text {
  json.encode(SavedRoster {
    min_distance: roster.min_distance,
    reserved: roster.reserved.map(save_body),
    members: roster.members.map(save_body),
  })
}

fn load(template: Template, text: Str) -> Roster {
  saved = json.decode<SavedRoster>(text)
  reserved = saved.reserved.map(body => load_body(template, body))
  members = saved.members.map(body => load_body(template, body))
  Roster.start(template, saved.min_distance, reserved, members)
}

fn save_body(emblem: Emblem) -> SavedBody { emblem.body_cells().map(cell => (cell.x, cell.y)) }

fn load_body(template: Template, body: SavedBody) -> Emblem {
  template.restore(body.map(((x, y)) => Cell { x, y }))
}
```
```text
1000 users have an avatar
```
Store each user's `body_cells`, and not their seed or position. What a seed gives depends on what the roster held at the time, and positions move when a member leaves.

| Call | What it does |
|-|-|
| `Roster.start(template, min_distance, reserved = [], members = [])` | Admits the members in order. It fails with a `StartError`, which has the position of the first emblem that's refused, and why. |
| `roster.admit(emblem)` | Adds a member at the end, or fails with a `Clash`. That has the `nearest` emblem, their `distance`, whether it `is_reserved`, and its `position` in its list. On a tie, reserved comes before member, and then the earlier one. |
| `roster.remove(emblem)`, `roster.retire(emblem)` | Frees a member's place, or moves it to the end of `reserved`. Each returns false, and changes nothing, if it wasn't a member. |
| `roster.grow(count, seed, fill = 50, patience = 1000, min_size = 0)` | Grows new members, and returns them. From a roster that holds nothing, they're what `grow_set` gives. |
| `roster.breed_litter(mother, father, count, seed, mutation = 5, patience = 1000, min_size = 0)` | Breeds new members, and returns them. The parents needn't be in the roster. The first try is what `breed` gives. |

An emblem of another template makes a call fail with `DifferentTemplates`, or `start` with a `StartError`. A refused call changes nothing. Positions count from 0 in an error's data, and from 1 in its message.

Check the size of what `grow` and `breed_litter` return, since they come back short after `patience` misses in a row. Asking again with the same seed carries on, so 5 and then 3 more gives the same as 8 at once, even across a save and a load. To do that, a call repeats the seed's earlier tries, and starts its count of misses again the first time it meets each emblem that the roster holds.

## Limits and surprises

### Shapes
- **A set or a roster can hold the same shape twice, in different places.** Cells are compared where they lie, so a moved copy counts as different: `##.##` over `#####` is 10 cells from itself one row up. From 5 by 5 optional cells, mirrored left to right with a `min_size` of 8, a shape repeats in 6 of 100 sets of 8 at distance 10, and in 59 of 100 sets of 30 at distance 5. It can't happen if the template has a solid cell on each of its four edges.
- **With no solid cell, a symmetric body is bridged to its own image,** so a low fill gives few shapes, and they're larger than you'd expect. From 9 by 9 optional cells with a half turn at fill 0, the seeds 1 to 1,000 give just 25 bodies, of up to 32 cells. With no symmetry, each of those seeds gives one cell.
- **With no solid cell, a low fill favors the top.** From 8 by 8 optional cells at fill 10 with a `min_size` of 8, 509 of the seeds 1 to 1,000 give a body that's wholly in the upper half, and 157 give one in the lower half.
- **A quarter turn alone makes pinwheels,** and some look like swastikas, so add a mirror if nobody will review the results.

### Running out of room
- **A small template holds few emblems.** With the ids 1, 2 and so on, the avatar example first turns a user away at 5,026. The smaller template at the top of this page takes only 19 users at distance 10, and 232 at distance 5. So try yours with more users than you expect. For more room, draw more optional cells or lower the distance.
- **Getting none doesn't mean that a roster is full,** only that this seed found no room. That smaller template, at distance 10, gives none to users 19 to 21, and then gives user 22 an avatar.

### Breeding for many generations
A herd that's bred only within itself can dwindle to specks, and in the end all its members look the same. These figures are for a herd of 30, from 7 by 7 optional cells.
- **It dwindles** when parents share few cells. A child gets about half of the rest, and loses those that aren't joined to its body. The herd fell from 13 cells each to under 3 by generation 10, and was still there at 100. A `min_size` stops that.
- **It fills out,** since mutation adds cells, and one that both parents have is never lost. By generation 1,000, all were the full square. With a `min_size` of 8 they were by 300. At that size, a `mutation` of 1 only delayed it, and at 0 they all became one body of 10 cells.

What helps is a `min_size` and fresh blood together. In each generation, replace a member with one that's newly grown from an unused seed. With one of the 30 replaced and a `min_size` of 8, all 30 were still different at generation 1,000, and had 13 cells on average. Fresh blood alone didn't stop the dwindling.

### Speed
These times are from an optimized build on one machine. Sets and rosters compare each new member with all the others, so ten times as many can take a hundred times as long.

| With emblems of 16 by 16, mirrored left to right | It takes about |
|-|-|
| Growing and painting one | 15 µs |
| Growing a set of 1,000 at distance 10 | 15 ms |
| Growing a set of 10,000, or of 100,000 | 0.2 s, or 30 s |
| Starting a roster of 10,000 | 0.15 s |
| Admitting one more to that roster | 0.03 ms |
| Growing one more from a fresh seed | 0.04 ms, or 0.3 ms if it's so crowded that most tries miss |
| Asking again for the seed that grew all of it | 0.1 s, or 2 s if it's crowded |

**A full roster is slow to refuse.** It can make many more tries than `patience`, even from a fresh seed, since each held emblem that it meets starts the count again. That matters once the roster holds more than about one in `patience` of the bodies that the template gives. It can then make several tries for each body that there is, such as 50,000 for the 5,472 below, and more with a larger `patience`. A try that's already held is found at once, and any other is compared with the held emblems until one clashes. Litters cost about the same.

| The roster | Getting none takes about |
|-|-|
| 10,000 members of 16 by 16, with 1,000 misses and no more | 10 to 50 ms |
| 5,472 members of the first template above, at distance 1 | 0.1 s |
| All 65,536 bodies of a template, at distance 1 | 0.4 s |
| 32,768 of those, at distance 2 | 1 to 2 s |
| 19,485 of a template's million bodies, at distance 3 | 9 s |

Every call on a full roster pays that again, so choose a template with room to spare.

## What's proved
Given numbers in their ranges, no call panics, and every call ends, as long as memory lasts. A large `count` or `patience` can still take very long.

**Templates and emblems**
- `parse` accepts a drawing exactly when it's well formed and some body obeys it. Well formed means a rectangle of known marks, or a square if a symmetry needs one, leaving out the blank lines around it and any byte order mark before its first row.
- Every body, whether grown, bred or restored, is one connected piece. It has each requested symmetry, every cell drawn as `#`, `A` or `D`, and none drawn as `.`.
- Each symmetry is the mirror or turn that its name says, on a grid of any size.
- A template has just the requested symmetries, and allows every body that obeys its drawing. If no cell is solid, it allows only those in one connected area.
- A child keeps every body cell that both parents share. At a `mutation` of 0, all its cells come from its parents.
- `breed` and `distance` fail only if the templates differ.
- `restore` gives back any emblem of its template from that emblem's cells, in any order and with any repeats. It refuses every other list.
- `roles` shows exactly the body, with each cell in the color that it was drawn in. The outline covers exactly the other cells that share a side with the body.

**A smallest size**
- Every body that's grown or bred, alone or in a set, roster or litter, has at least `min_size` cells, unless there's no cell left that it may take. [A smallest size](#a-smallest-size) gives the two ways that can happen.
- Topping up keeps all of a body's cells, and picks no more once the body has `min_size`. It passes that size only if there's a symmetry. For a child, it picks a parent's cell whenever one is beside the body. This is proved of the top-up step alone: that each call gives it the seed's usual body, and returns just what it made, is only tested.

**Sets and rosters**
- Any two members of a set are distinct, and differ in at least `min_distance` body cells.
- No member of a roster ever clashes with another member or with a reserved emblem, and all of them have its template.
- `grow_set`, and a roster's `grow` and `breed_litter`, make every try with the `fill` or `mutation` and the `min_size` that you gave, and keep exactly the tries that don't clash, in the order they're made. They return `count` emblems, or fewer only after `patience` misses in a row, counted as [Rosters](#rosters) says. That each try is a fresh one is only tested.
- A roster's `grow` and `breed_litter` return just the members that they added. Every child in a litter obeys the rules above for a body and for a child.
- `admit` accepts an emblem of its template exactly when it clashes with no member or reserved emblem. Otherwise its `Clash` names the nearest one, with ties settled as [Rosters](#rosters) says.
- `start` succeeds exactly when all the emblems have its template and no member clashes. Starting from a roster's own four fields always succeeds, and gives the same four.
- A roster's calls add only at the end of a list, take out only the member that's named, and keep the others in order. `remove` and `retire` return true exactly when it was a member.
- Every call of a roster refuses an emblem of another template, and a refused call changes nothing.

Two things limit those proofs:
- They rely on the claims of Stet's own libraries, which split the drawing into lines and supply the random numbers.
- A program that imports the package can't say `must not panic`, since Stet doesn't carry all of these proofs over to it. It can say `must terminate` and `must only panic explicitly`, which also proves that the numbers it passes are in range.

## What's only tested
- A seed gives the same emblem, child, set, newcomers or litter from one version to the next. tests/seeds.tests pins examples for each symmetry, with and without solid cells, and with and without a `min_size`.
- An emblem or child that's already large enough is the same with or without a `min_size`. A smaller one is that same body, topped up. Topping up one try doesn't change the later ones.
- Topped-up bodies vary in shape. Each cell that's picked brings only the cells that the symmetries pair it with, so a top-up passes `min_size` by at most seven.
- `fill` and `mutation` give about the chances that they name, different seeds and tries vary, any body of a small template can be grown, and a child takes after both parents.
- A set starts with its seed's own emblem, and asking for more keeps its earlier members.
- A roster that holds nothing grows what `grow_set` does. A litter starts with what `breed` gives, and is the same whichever parent is first.
- Asking a roster again carries on, and one that's saved and loaded behaves the same. test/large_checks.sh tries that with 3,000 and 4,000 members, and times a roster of 10,000 and the refusals of full ones.
- A roster's call makes no more tries than the rule on patience calls for. Only timing checks that.
- The three whole programs on this page print what's shown, which test/readme.sh checks. tests/readme.tests repeats the main trials of small templates, repeated shapes, templates with no solid cell, and herds.
- A `StartError` names the right emblem, and each error has the words that it should.
- With no solid cell, the area that's chosen is the largest. Specks are dropped and not bridged to, and a bridge goes the long way if that adds fewer cells.
- The reason that an error gives, and the row or cell that it names, are true of the input.
- `body_cells` is in reading order, shading follows the light, and an emblem prints as its roles' letters.

## Working on the package
Run `stet prove --thorough` and then `stet test --thorough --scripts` before you land a change. NOTES.md lists the rules that a change has to keep.

| Where | What belongs there |
|-|-|
| Beside a module, as in joining.tests | Tests of that module's private functions. helpers.tests has the helpers that they share. |
| tests/ | Tests of the public calls, with a file for each topic. They share the templates in fixtures.stet and the slow models in models.tests. What a seed gives is pinned in seeds.tests. |
| large_checks/ | A program of checks that pass or fail, for those that need a real clock or a very large input. |
| test/ | Shell scripts, which `stet test --scripts` runs. They run large_checks/ and this page's programs, and import the package into a new project. |
