# Notes

## Open questions
- **Does an offset count if it's too long to join any two cells?** Here it doesn't. It has no reader, so it takes no memory and can't get a table refused. So `[-1]` and `[1]` together are accepted for a table of one cell, and refused for a table of two.
- **May cells be written in any order?** Here they may not. Each is written once, in the order that the package picked, and none is skipped. A cell that a calculation doesn't use, such as one in the other half of a triangle, needs a placeholder value.
- **Should the wanted cells affect the order?** Here they don't. The order is picked for the smallest ring, from the bounds and the offsets alone, and wanted cells are kept beside the ring.
- **Must the ring be the shortest with more than six axes too?** Here it needn't be, since each further axis has at least 14 times as many orders to try. The rule of thumb usually finds the shortest, but has no limit on how far it misses. Seven axes of 5, 2, 2, 2, 2, 2 and 2 coordinates, with the offset `[-2, -1, -1, -1, -1, -1, -1]`, get 65 slots where 3 would do. Forty axes of 2, with an offset of -1 on each, get a trillion where 1 would do.
- **Should a table that's too big for memory be refused?** Here it isn't, and `Table.new` stops the program. A caller can check a `Plan` first. The alternative is a limit that the caller passes to `new`.

## Rules that must always hold
1. A read gives me the value that I wrote to that cell, or an error. It never gives another cell's value.
2. When a cell's turn comes, I can read every cell of the table that its offsets point to.
3. The rows and cells that I asked for can all be read at the end.
4. My table is refused if no axis order and directions can satisfy its offsets, and it's never refused for its offsets if some can.
5. Every cell gets exactly one turn, and a write that's refused changes nothing.
6. The table holds no more than its ring and the cells that I asked for, and the ring is no longer than the offsets need in the chosen order.

## Other rules
- An offset of all zeros is refused, since a cell can't read itself, unless the table has no cells.
- Bounds whose `high` is below their `low` on some axis have no cells. Such a table is finished from the start, and such a wanted block asks for nothing.
- Any cell that's still in the ring can be read, even if no offset points to it.
- The ring has at least one slot, so the cell that was just written can always be read.
- If several orders need the same ring, lower axes go outside and sweeps ascend. With more than six axes, the rule of thumb comes first, and puts outside an axis that's read over the least share of its length.
- A table with several faults is refused for its offsets first, then for its size, and then for its wanted cells.
