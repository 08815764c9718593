# Notes

## Open questions
None.

## Rules that must always hold
1. A read gives me the value that I wrote to that cell, or an error. It never gives another cell's value.
2. When a cell's turn comes, I can read every cell of the table that its offsets point to.
3. The rows and cells that I asked for, at the start or in a request that succeeded, can all be read at the end.
4. My table is refused if no axis order and directions can satisfy its offsets, and it's never refused for its offsets if some can. If I ask for it by rows, only the orders with the rows outside count.
5. Every cell gets exactly one turn as the table is filled, and a write that's refused changes nothing.
6. A table that isn't traced holds no more than its ring and the cells that I asked for. The ring is no longer than the offsets need in the chosen order, or than one row if I asked for it by rows.
7. A trace shows me exactly the values that a table which forgot nothing would, so I get the same path.
8. At every step, I can read the current cell, the table's cells at its offsets, and my wanted cells.
9. Tracing never holds more values than the plan told me it would.
10. A request that fails changes nothing.
11. Asking for more cells never changes the order, the ring, whose turn it is, or any cell's value.
12. A table that I make by rows is written a row at a time, whatever its shape, and I can ask for a row until just after its last cell is written.
13. The order in which I list my offsets, and how often I repeat one, never change my order, my ring or my paths.
14. A request that names a forgotten cell is refused whole.

## Other rules
- An offset that's too long to join any two cells doesn't count. It takes no memory and can't get a table refused. So `[-1]` and `[1]` together are accepted for a table of one cell, and refused for a table of two.
- Cells are written once each, in the order that the package picked, and none is skipped. A cell that a calculation doesn't use, such as one in the other half of a triangle, needs a placeholder value.
- The wanted cells don't affect the order. It's picked for the smallest ring, from the bounds, the offsets and whether the table goes by rows.
- With more than six axes, the ring needn't be the shortest, and there's no limit on how far it misses. Seven axes of 5, 2, 2, 2, 2, 2 and 2 coordinates, with the offset `[-2, -1, -1, -1, -1, -1, -1]`, get 65 slots where 3 would do. Forty axes of 2, with an offset of -1 on each, get a trillion where 1 would do.
- A table, a request or a trace that's too big for memory isn't refused, and stops the program. A caller who fears that asks the plan first.
- An offset of all zeros is refused, since a cell can't read itself, unless the table has no cells.
- Bounds whose `high` is below their `low` on some axis have no cells. Such a table is finished from the start, and such a wanted block asks for nothing.
- Any cell that's still in the ring can be read, even if no offset points to it.
- The ring has at least one slot, so the cell that was just written can always be read.
- If several orders need the same ring, lower axes go outside and sweeps ascend. With more than six axes, the rule of thumb comes first, and puts outside an axis that's read over the least share of its length.
- A table with several faults is refused for its offsets first, then for not being able to go by rows, then for its size, and then for its wanted cells.
- A `:no_order` names each clashing offset as often as it was listed, in that order. A `:no_row_order` names the first that reads a lower row, and the first that reads a higher one.
- A request with several faults is refused for a part outside the table first. Otherwise the failure names the earliest written of the forgotten cells, in the first part that has any.
- Rule 6 comes before cheap repeats. A table that has been asked for more different parts than it has wanted cells forgets the parts, though never the cells, so the next repeat of each takes its full time.
- A full table takes requests too, even one that tracing returned. They succeed for the cells that it can still read.
- Paths are walked one after another in the order of their starts, even where another order would be quicker, and a rule never sees their steps mixed together.
- Every start is checked before any path is walked, and the failure names the first that's outside the table.
- A step that's both outside the table and at no declared offset fails for being outside.
- A rule can also read the ring's worth of cells before the current one, and the last ring's worth of the table. Any other cell of the table that isn't wanted is `:forgotten`, even if it's in memory, so no read depends on an earlier path.
- When a cell is worked out again, `next_cell` and `stored_count()` also answer as they did the first time.
- A failure ends the whole call, and gives no table and none of the paths that were finished.
