# Reviews

## 2027-01-09, at ef444a5
**No bug found.**

### What I tried
- 50,000 drawn tables of 1, 2, 3, 4 and 8 axes in an optimized build, against a model of my own. Some were empty, and many touched the ends of Int. They took 1.4 million requests, with writes and copies in between, and every read and `stored_count()` was right. Traces of the same tables read the values of a table that forgot nothing.
- The time and peak memory of 4 million requested cells: just written, overlapping, already wanted, 2^32 apart, in one block, in a copy, and refused. All grew about in step with the count, within README.md's bytes.
- A table that never asks, before and after requests were added. It has the same speed and peak memory, and still works as a constant, across tasks, and with empty, unique, recursive and 40 KB values.
- An importer that has a claim of its own, with tables of eight more types. It proves.
- README.md's three programs, which print what it says.

### For the owner to decide
README.md or NOTES.md allows each of these, but each could hurt a user. The worst is first.

1. **Asking for "the row where it first does" can fail in a table that's wider than it's tall.** In README.md's example of a request, change `high: [1000, 3]` to `[20, 21]` or `[30, 1000]`. The program ends with `can't keep [17, 0], which has been forgotten already`, though it asks at once. The package has put the columns outside, and a caller can't choose the order. So a program whose sizes come from its input works on some and fails on others, and a row is one of the ticket's own two uses. This bears on the open question in NOTES.md.
2. **The order of a trace's starts can make it 90 times slower.** Take an edit distance from [0, 0] to [10000, 10000]. Start at every cell of the last row, and stop each path after at most five diagonal steps. From right to left that takes 1.1 s and 101 million calls of `compute`. From left to right, the same paths take 99 s and 10 billion calls. That's within the rule that each start is a trace of its own, but README.md only warns of many *long* paths.
3. **Asking again for a row that's already wanted costs the whole row each time.** In a table of 2,001 by 2,001 cells, `ask_for([:row(i)])` after every write takes 53 s, and once for each row takes 0.1 s. A caller gets there by writing `if score > threshold { ask_for([:row(i)]) }`, where most cells pass. README.md does say that a request takes time for each cell that it names.
