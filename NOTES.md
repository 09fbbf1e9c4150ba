# Notes

## Open questions about the spec
- Does "connected" count cells that meet only at a corner? Taken as no: they have to share a side.
- Which cells count when emblems "differ"? Taken as body cells, the stricter reading, so that a changed outline or shade doesn't count toward the distance.
- May a set come back short when a full one exists? Taken as yes, since finding the largest set is a hard search. The caller says how long to keep trying.
- May the outline lie on a cell that's marked empty? Taken as yes: the marks are about the body.

## Rules that must always hold
1. Every body is one connected piece, and is never blank.
2. Every body has all the cells that I marked solid, and none that I marked empty.
3. Every body has each symmetry that I asked for.
4. Any two emblems in a set differ in at least as many cells as I asked for. The set comes back short before it breaks that.
5. A child keeps every body cell that both parents share, and obeys rules 1 to 3.
6. The picture shows exactly the body, with an unbroken outline around it.
7. The same template and seed always give me the same emblem.
