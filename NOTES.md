# Notes

## Open questions
- **Does an offset count if it's too long to join any two cells?** Here it doesn't. It has no reader, so it takes no memory and can't get a table refused. So `[-1]` and `[1]` together are accepted for a table of one cell, and refused for a table of two.
- **May cells be written in any order?** Here they may not. Each is written once, in the order that the package picked, and none is skipped. A cell that a calculation doesn't use, such as one in the other half of a triangle, needs a placeholder value.
- **Should the wanted cells affect the order?** Here they don't. The order is picked for the smallest ring, from the bounds and the offsets alone, and wanted cells are kept beside the ring.

## Rules that must always hold
1. A read gives me the value that I wrote to that cell, or an error. It never gives another cell's value.
2. When a cell's turn comes, I can read every cell of the table that its offsets point to.
3. The rows and cells that I asked for can all be read at the end.
4. My table is refused if no axis order and directions can satisfy its offsets, and it's never refused for its offsets if some can.
5. Every cell gets exactly one turn, and a write that's refused changes nothing.
6. The table holds no more than its ring and the cells that I asked for, and the ring is no longer than the offsets need in the chosen order.

## Other rules
- An offset of all zeros is refused, since a cell can't read itself.
- Bounds whose `high` is below their `low` on some axis have no cells. Such a table is finished from the start, and such a wanted block asks for nothing.
- Any cell that's still in the ring can be read, even if no offset points to it.
- The ring has at least one slot, so the cell that was just written can always be read.
- If several orders need the same ring, lower axes go outside and sweeps ascend.
- A table with several faults is refused for its offsets first, then for its size, and then for its wanted cells.
