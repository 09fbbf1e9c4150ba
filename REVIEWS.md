# Reviews

## 2027-01-08, at 69230ba
**No bug found.**

### What was tried
All of it was run through a program that imports the package.
- 29,000 random drawings of up to 10 by 10, with mixed symmetries, against an independent model. That covered parsing, growing, breeding, restoring, shading and a roster's calls, with the extreme 64-bit seeds and smallest sizes from 0 to 2^56. It included 74,000 top-ups, and 96,000 requests that were split in two by a save and a load. All agreed.
- 22,000 calls with no smallest size, against the version from before there was one (a7b0e87). Every emblem, child, set, newcomer and litter was the same.
- Templates of a million cells: open, dotted, checkered, a winding corridor, one row and one column. No call took a second, even to top up every cell. Sets and rosters of 10,000 took about what README.md says, and a crowded set took 7 s.
- Drawings that are empty or ragged, or have CR LF, a lone CR, spaces or a letter that isn't ASCII.
- README.md's first example, and its `load` on a save that's cut short, or has a negative distance, a cell far off the grid or a member twice. Each bad save was refused for the right reason.

### For the owner to decide
None of these breaks a rule, but each could surprise a user.
1. **At a mutation of 0, a child can still be a speck.** This is the open question in NOTES.md. With `???????`, breed `#......` and `..#####` at mutation 0 with a smallest size of 4. Of the seeds 1 to 100, 27 give one cell, though one parent has five. From 5 by 5 optional cells, with parents grown with no smallest size, 112 of 1,000 children stayed under a size of 8. None did at a mutation of 1, or when both parents had 8 cells.
2. **A template can shrink to a dot without a word.** `????.?.????` with `:left_right` is accepted, and gives just the middle cell for every seed, even at fill 100 with a smallest size of 4. NOTES.md has this as a rule.
3. **With a symmetry and no solid cell, bridges take over at a low fill.** A body is bridged to its own image, which neither README.md nor NOTES.md mentions. From 9 by 9 optional cells with `:half_turn` at fill 0, each of the seeds 1 to 1,000 gives a rectangular frame, a line or a dot. That's only 25 bodies, of 17 cells on average and up to 32. With no symmetry, each has one cell.
4. **A symmetry can pass a size that it could have met exactly.** The rows `???`, `?#?` and `???` with `:left_right`, at fill 0 with a smallest size of 2, give three cells for 52 of the seeds 1 to 100, and two for the rest. README.md allows for that.

### What's called proved
Two slips were made in scratch copies. Every claim was still proved, and the tests caught both.
- `grow` throws away its topped-up body, and returns the template's whole area whenever it's given a smallest size. So it isn't proved that a large enough emblem stays the same, or that what a caller gets stops at the size.
- A set makes the same try every time, and a roster repeats a try that missed. So it isn't proved that a short set or litter had `patience` fresh tries.

## 2027-01-08, a second review, at da45db2
**No bug found.**

### What was tried
This review used an importing program too, and kept to what the first one left out.
- The same seeds in a native build, `stet run`, JavaScript and WebAssembly. 10,146 pictures from growing, breeding, sets and rosters were identical, over all 64 choices of symmetries and with the extreme 128-bit seeds.
- 200,000 children bred on several threads from one template. Each equaled the one bred on a single thread.
- 2,000 rounds that pass a roster its own members to breed, remove and retire, with restarts from its own fields. It stayed equal to a roster that was given restored copies, of a template that was parsed again.
- Eleven ways to edit or forge a roster, an emblem or a mask from outside, including JSON. The compiler refused each.
- Seeds in steps of 1, -1, 1,000, 2^22, 2^32 and 2^47, as ids might be. On 64 independent cells, 20,000 of each gave no repeat, no favored cell and no likeness between neighbors.
- Herds over 1,000 generations, rosters filled one user at a time until they refused, the demo's sheet, each light, and drawings with a tab, a NUL or a byte order mark.

### For the owner to decide
The first is the nearest to a bug. Changing what a seed gives, for 2, 4, 5 or 6, would break rule 16 of NOTES.md.
1. **A full roster takes far longer to say so than README.md suggests.** That gives "over 30 ms" for 1,000 misses among 10,000 members. But each member that a call meets starts its patience again, even from a fresh seed. Use README.md's first template at distance 1, and call `grow(count: 1, seed: n)` for n = 1, 2 and so on, as `new_avatar` does. From user 5,473 on, each refusal takes 0.5 s, where 1,000 tries take 11 ms. With the rows `????????`, `########` and `????????`, and all 65,536 bodies as members, one refusal took **78 s**, where 1,000 tries take 0.3 s. It isn't counted as a bug, since the ticket settled that rule.
2. **A set can hold the same picture twice, moved by one cell.** From 5 by 5 optional cells with `:left_right`, take `grow_set(count: 8, min_distance: 10, seed: 17, min_size: 8)`. Its first two members are the same nine cells, one row apart. They differ in 10 cells, as asked, but aren't easy to tell apart. Of the seeds 1 to 100, 6 give a set that repeats a shape, and 59 do for a set of 30 at distance 5.
3. **README.md's roster turns away its 19th user.** That's with its first template, its distance of 10 and the ids 1, 2 and so on. User 22 then gets an avatar, so none doesn't mean full, and nobody else does up to 3,000. At distance 5 it holds 232. README.md gives no idea of how few fit.
4. **A herd ends as one emblem, and may first dwindle.** NOTES.md says only that a line "slowly fills out". Grow 30 from 7 by 7 optional cells with the seeds 1 to 30. In generation g, breed each member i with member (i + 1 + g % 29) % 30 by the seed 30g + i, counting both from 0. They average 13 cells at first, about 2 at generations 10, 50 and 100, and are all the full square by 1,000. With a smallest size of 8, by generation 300 they are all the full square, or at mutation 0 all one body of 10 cells. A herd from README.md's template is all alike by 300 too.
5. **Bridges can fill in a whole area.** Take 9 by 9 optional cells, with the top left cell and the whole antidiagonal solid. Fill 0 gives a filled triangle of 45 cells, though `restore` accepts a body of 24. NOTES.md allows for that.
6. **With no solid cell, a low fill favors the top.** From 8 by 8 optional cells at fill 10 with a smallest size of 8, 509 of the seeds 1 to 1,000 give a body wholly in the upper half, and 157 one in the lower. At fill 50 it's 123 and 93.
7. **The largest patience is as good as forever.** `#????` has five bodies, and a set of 6 waits out all its patience: 1.5 s for 10 million, so thousands of years for the largest Int. README.md warns of this, but rule 9 of NOTES.md reads as if no number could do it.
8. **An error's row doesn't count leading blank lines.** `"\n\n###\n#x#"` is refused at "row 2", which is line 4 of the file. A byte order mark is accepted before the first row, but before a leading blank line it gives "row 2 isn't as long as the first".
