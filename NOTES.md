# Notes

## Open questions about the spec
- What should a drawing with no solid cell and several separate areas do? Taken as using only one, so the right half of `???.???` is never grown or restored, and nothing says so. `parse` could refuse such a drawing, or each seed could pick an area. Either would affect stored seeds.
- May a whole body be as small as a speck? Taken as yes. With no solid cell and no symmetry, about 2% of a 5 by 5 template's emblems have only one or two cells, and 13% of their children do. A smallest size could be an option.
- Should a symmetry apply to colors too? Taken as no, so a `D` that's drawn on one side of a mirror gives one eye. `parse` could mirror the colors, or refuse them.
- Does "connected" count cells that meet only at a corner? Taken as no: they have to share a side.
- Which cells count when emblems "differ"? Taken as body cells, the stricter reading, so that a changed outline or shade doesn't count toward the distance.
- May a set come back short when a full one exists? Taken as yes, since finding the largest set is a hard search. The caller says how long to keep trying.
- May the outline lie on a cell that's marked empty? Taken as yes: the marks are about the body.

## Rules that must always hold
1. Every body is one connected piece, and is never blank.
2. Every body has all the cells that I marked solid, and none that I marked empty.
3. Every body has each symmetry that I asked for.
4. Any two emblems in a set differ in at least as many cells as I asked for. The set comes back short before it breaks that.
5. A child keeps every body cell that both parents share, and obeys rules 1 to 3.
6. The picture shows exactly the body, with an unbroken outline around it.
7. The same template and seed always give me the same emblem.
8. An emblem whose cells I saved can always be restored.
9. No drawing, seed or list of cells makes a call panic or run forever, and nor does any number that's in its parameter's range.

## Other rules
- An optional cell is solid if a symmetry pairs it with a solid cell, and empty if with an empty one. A solid cell that's paired with an empty one is refused.
- Symmetry applies to the body's shape. Colors stay where they were drawn, and shading follows the light.
- Blank lines around a drawing are ignored. A space isn't a mark, and is refused.
- A speck is a piece that isn't joined to the body. A hole stays, and is outlined.
- Optional cells that can't be joined to the solid ones are never used. With no solid cell, only the largest connected area that has the symmetries is used, or the first in reading order on a tie. `restore` refuses a body from any other area.
- Cells are added to join solid or shared cells, even at a fill of 0. Each takes a cheapest route to the first of them in reading order, so together the bridges may add several times the fewest cells that would do.
- Only a seed's low 64 bits count.
- Asking for a larger set, or giving it more patience, keeps the earlier members in order.
- A child is the same whichever parent is first. Shared cells are never lost, so a line that's bred only within itself slowly fills out by mutation.
- Two templates are the same if they have the same marks and list the same symmetries, in any order.
- An error's message counts rows and columns from 1, and its data counts from 0.
