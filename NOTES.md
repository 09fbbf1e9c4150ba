# Notes

## Open questions about the spec
None.

## Rules that must always hold
1. Every body is one connected piece, and is never blank.
2. Every body has all the cells that I marked solid, and none that I marked empty.
3. Every body has each symmetry that I asked for.
4. Any two emblems in a set differ in at least as many cells as I asked for. The set comes back short before it breaks that.
5. A child keeps every body cell that both parents share, and obeys rules 1 to 3.
6. The picture shows exactly the body, with an unbroken outline around it.
7. The same template and seed always give me the same emblem, child and set.
8. An emblem whose cells I saved can always be restored.
9. No drawing, seed or list of cells makes a call panic or run forever, and nor does any number that's in its parameter's range.
10. Whatever I do to a roster, no member ever clashes with another member or with a reserved emblem. Two emblems clash if they're equal, or differ in fewer body cells than the roster's distance.
11. Every child in a litter obeys rule 5. Mutation is never raised to fill a litter.
12. A roster never takes an emblem of another template, and a refused call changes nothing.
13. Starting from a roster's own two lists always succeeds, and gives one that behaves the same.
14. Asking a roster again carries on: 5 and then 3 more gives the same as 8 at once, however large it is, and even if I saved and loaded it in between.
15. A body is never smaller than I asked while there's a cell left that it may take.
16. With no smallest size, every seed gives the same emblem, child, set, newcomers and litter as before there was one.
17. At a mutation of 0, a child has only its parents' cells, even when it's topped up. It stays below its smallest size once no parent's cell is beside it.

## Other rules
- Cells are connected only if they share a side. Meeting at a corner doesn't count.
- Unless a smallest size is given, a whole body may be as small as a speck, even one cell.
- A body that's large enough isn't changed by a smallest size. One that's too small keeps all its cells, and takes cells beside it that its seed picks, until it's large enough or has none left that it may take.
- A cell is added together with those that the symmetries pair it with, so a topped-up body may pass its smallest size by up to seven cells.
- At each step of a child's top-up, a parent's cell that's beside the body comes first. One that isn't beside it yet has no priority, and isn't bridged to.
- In a set, a roster or a litter, each try is topped up before it's compared with the others. Topping up one try doesn't change the later ones.
- A smallest size belongs to its one call. Templates and rosters don't remember it, and smaller emblems can still be restored, admitted and bred from.
- Only body cells count when emblems differ, and not the outline or the shading.
- A set may come back short when a full one exists. The caller says how long to keep trying.
- The marks are about the body, so the outline may lie on a cell that's marked empty.
- An optional cell is solid if a symmetry pairs it with a solid cell, and empty if with an empty one. A solid cell that's paired with an empty one is refused.
- Symmetry applies to the body's shape. Colors stay where they were drawn, so a `D` on one side of a mirror gives one eye, and shading follows the light.
- A space isn't a mark, and is refused. So is a byte order mark, once the first row has begun.
- A speck is a piece that isn't joined to the body. A hole stays, and is outlined.
- Optional cells that can't be joined to the solid ones are never used. With no solid cell, only the largest connected area that has the symmetries is used, or the first in reading order on a tie. `parse` accepts such a drawing without a word, and `restore` refuses a body from any other area.
- Cells are added to join solid or shared cells, even at a fill of 0. Each takes a cheapest route to the first of them in reading order, so together the bridges may add several times the fewest cells that would do.
- Only a seed's low 64 bits count.
- Asking for a larger set, or giving it more patience, keeps the earlier members in order.
- A try that a roster already holds, as a member or reserved, uses up no patience the first time that a call meets it: the count of misses starts again. A call may therefore try for longer than `patience` says, but never for less.
- A child is the same whichever parent is first.
- A line that's bred only within itself may first dwindle to specks, unless it has a smallest size, since only shared cells are sure to be kept. With any mutation it fills its template in the end, and with none its members become alike.
- Two templates are the same if they have the same marks and list the same symmetries, in any order.
- An error's message counts rows, columns and positions in a list from 1, and its data counts from 0.
- A clash's message names the nearest emblem by its list and position, and then shows its picture.
- A start checks the templates of all the reserved emblems first, and then admits the members in order.
- Removing or retiring an emblem of another template is refused for that reason, and not for being no member.
