# Reviews

## 2027-01-08, at 69230ba
**No bug found.**

### What was tried
All of it was run through a program that imports the package.
- 29,000 random drawings of up to 10 by 10, with mixed symmetries, against an independent model. That covered parsing, growing, breeding, restoring, shading and a roster's calls, with the extreme 64-bit seeds and smallest sizes from 0 to 2^56. It included 74,000 top-ups, and 96,000 requests that were split in two by a save and a load. All agreed.
- 22,000 calls with no smallest size, against the version from before there was one (a7b0e87). Every emblem, child, set, newcomer and litter was the same.
- Templates of a million cells: open, dotted, checkered, a winding corridor, one row and one column. No call took a second, even to top up every cell. Sets and rosters of 10,000 took about what README.md says, and a crowded set took 7 s.
- Drawings that are empty or ragged, or have CR LF, a lone CR, spaces or a letter that isn't ASCII.
- README.md's first example, and its `load` on a save that's cut short, or has a negative distance, a cell far off the grid or a member twice. Each bad save was refused for the right reason.

### For the owner to decide
None of these breaks a rule, but each could surprise a user.
1. **At a mutation of 0, a child can still be a speck.** This is the open question in NOTES.md. With `???????`, breed `#......` and `..#####` at mutation 0 with a smallest size of 4. Of the seeds 1 to 100, 27 give one cell, though one parent has five. From 5 by 5 optional cells, with parents grown with no smallest size, 112 of 1,000 children stayed under a size of 8. None did at a mutation of 1, or when both parents had 8 cells.
2. **A template can shrink to a dot without a word.** `????.?.????` with `:left_right` is accepted, and gives just the middle cell for every seed, even at fill 100 with a smallest size of 4. NOTES.md has this as a rule.
3. **With a symmetry and no solid cell, bridges take over at a low fill.** A body is bridged to its own image, which neither README.md nor NOTES.md mentions. From 9 by 9 optional cells with `:half_turn` at fill 0, each of the seeds 1 to 1,000 gives a rectangular frame, a line or a dot. That's only 25 bodies, of 17 cells on average and up to 32. With no symmetry, each has one cell.
4. **A symmetry can pass a size that it could have met exactly.** The rows `???`, `?#?` and `???` with `:left_right`, at fill 0 with a smallest size of 2, give three cells for 52 of the seeds 1 to 100, and two for the rest. README.md allows for that.

### What's called proved
Two slips were made in scratch copies. Every claim was still proved, and the tests caught both.
- `grow` throws away its topped-up body, and returns the template's whole area whenever it's given a smallest size. So it isn't proved that a large enough emblem stays the same, or that what a caller gets stops at the size.
- A set makes the same try every time, and a roster repeats a try that missed. So it isn't proved that a short set or litter had `patience` fresh tries.
