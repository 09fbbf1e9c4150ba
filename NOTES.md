# Notes

## Open questions about the spec
None.

## Rules that must always hold
1. Every body is one connected piece, and is never blank.
2. Every body has all the cells that I marked solid, and none that I marked empty.
3. Every body has each symmetry that I asked for.
4. No two members of a set clash, and it comes back short before it breaks that. Whatever I do to a roster, no member clashes with another member or with a reserved emblem. Two emblems clash if they're equal, or differ in fewer body cells than the distance that I asked for.
5. A child, alone or in a litter, keeps every body cell that both parents share, and obeys rules 1 to 3. At a mutation of 0, it has only its parents' cells, even if that leaves it below its smallest size. Mutation is never raised to fill a litter.
6. The picture shows exactly the body, with an unbroken outline around it.
7. The same call with the same seed always gives me the same emblem, child, set, newcomers or litter, from one version to the next.
8. An emblem whose cells I saved can always be restored.
9. No drawing, seed or list of cells makes a call panic or run forever, and nor does any number that's in its parameter's range.
10. A roster never takes an emblem of another template, and a refused call changes nothing.
11. Starting from a roster's own two lists always succeeds, and gives one that behaves the same.
12. Asking a roster again carries on: 5 and then 3 more gives the same as 8 at once, however large it is, and even if I saved and loaded it in between.
13. A body is never smaller than I asked while there's a cell left that it may take.

## Other rules
- Cells are connected only if they share a side. Meeting at a corner doesn't count.
- A speck is a piece that isn't joined to the body. A hole stays, and is outlined.
- The marks are about the body, so the outline may lie on a cell that's marked empty.
- An optional cell is solid if a symmetry pairs it with a solid cell, and empty if with an empty one. A solid cell that's paired with an empty one is refused.
- Symmetry applies to the body's shape. Colors stay where they were drawn, so a `D` on one side of a mirror gives one eye, and shading follows the light.
- A space isn't a mark, and is refused. So is a byte order mark, once the first row has begun.
- With no solid cell, a tie for the largest area goes to the first in reading order.
- Two templates are the same if they have the same marks and list the same symmetries, in any order.
- Cells are added to join solid or shared cells, even at a fill of 0. Each takes a cheapest route to the first of them in reading order, so together the bridges may add several times the fewest cells that would do.
- In a child's top-up, a parent's cell that isn't beside the body yet has no priority, and isn't bridged to.
- A child is the same whichever parent is first.
- Giving a set more patience keeps its earlier members in order.
- Only a seed's low 64 bits count.
- A drawing's error counts rows and columns from 1 in its message, and from 0 in its data.
- A clash's message names the nearest emblem by its list and position, and then shows its picture.
- A start checks the templates of all the reserved emblems before it admits any member.
