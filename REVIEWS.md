# Reviews

## 2027-01-09, at ef444a5
**No bug found.**

### What I tried
- 50,000 drawn tables of 1, 2, 3, 4 and 8 axes in an optimized build, against a model of my own. Some were empty, and many touched the ends of Int. They took 1.4 million requests, with writes and copies in between, and every read and `stored_count()` was right. Traces of the same tables read the values of a table that forgot nothing.
- The time and peak memory of 4 million requested cells: just written, overlapping, already wanted, 2^32 apart, in one block, in a copy, and refused. All grew about in step with the count, within README.md's bytes.
- A table that never asks, before and after requests were added. It has the same speed and peak memory, and still works as a constant, across tasks, and with empty, unique, recursive and 40 KB values.
- An importer that has a claim of its own, with tables of eight more types. It proves.
- README.md's three programs, which print what it says.

### For the owner to decide
README.md or NOTES.md allows each of these, but each could hurt a user. The worst is first.

1. **Asking for "the row where it first does" can fail in a table that's wider than it's tall.** In README.md's example of a request, change `high: [1000, 3]` to `[20, 21]` or `[30, 1000]`. The program ends with `can't keep [17, 0], which has been forgotten already`, though it asks at once. The package has put the columns outside, and a caller can't choose the order. So a program whose sizes come from its input works on some and fails on others, and a row is one of the ticket's own two uses. This bears on the open question in NOTES.md.
2. **The order of a trace's starts can make it 90 times slower.** Take an edit distance from [0, 0] to [10000, 10000]. Start at every cell of the last row, and stop each path after at most five diagonal steps. From right to left that takes 1.1 s and 101 million calls of `compute`. From left to right, the same paths take 99 s and 10 billion calls. That's within the rule that each start is a trace of its own, but README.md only warns of many *long* paths.
3. **Asking again for a row that's already wanted costs the whole row each time.** In a table of 2,001 by 2,001 cells, `ask_for([:row(i)])` after every write takes 53 s, and once for each row takes 0.1 s. A caller gets there by writing `if score > threshold { ask_for([:row(i)]) }`, where most cells pass. README.md does say that a request takes time for each cell that it names.

## 2027-01-09, at 0d59043
**One bug found.** It costs time, and the answers are right.

### Bug: one path can take minutes, depending on the order in which the offsets are listed
**Input.** This knapsack has 500,000 items and a capacity of 100. It declares an offset for each item, and then the one for skipping an item.

```stet
fn weight(i: Int) -> Int { 1 + i * 7919 % 50 }
fn worth(i: Int) -> Int { 1 + i * 104729 % 1000 }

fn main() {
  last = [500_000, 100]
  var offsets = List.filled_by(500_000, i => [-1, -weight(i + 1)])
  offsets.push([-1, 0])
  traced = Traced<Int, 2>.new(
    Bounds { low: [0, 0], high: last },
    offsets,
    wanted: [:cell(last)],
    compute: (done, [i, w]) => {
      if i == 0 { return 0 }
      skip = done.get([i - 1, w])
      if weight(i) > w { skip } else { max(skip, done.get([i - 1, w - weight(i)]) + worth(i)) }
    },
    starts: _ => [last],
    rule: (step, [i, w]) => {
      if i == 0 { return none }
      if step.get([i, w]) == step.get([i - 1, w]) { [i - 1, w] } else { [i - 1, w - weight(i)] }
    },
  )

  Console.print("{traced.filled.get(last)} {traced.paths[0].size}")
}
```

**The right answer** is `95100 500001`, in about a second. Making and filling the same table without a trace takes 0.4 s, and README.md says that "one path can double the time". It only warns that many offsets slow down planning, with six axes or more.

**What it did.** It gave that answer after **340 s**, in an optimized build. With `[-1, 0]` first in the list it takes 0.9 s, with the same number of calls of `compute`. The time grows with the square of the items: 12 s for 100,000, and 49 s for 200,000.

It happens without repeated offsets too. Take a schedule from [0] to [2592000], which is a month of seconds, whose jobs last up to a day. Its offsets are `[-86400]` to `[-1]`, and its one path has 802,189 cells, nearly all reached by `[-1]`. Filling takes 0.013 s. Tracing takes 44 s, or 0.03 s with the offsets listed the other way round. For a year that's 0.4 s the fast way, and I stopped the slow way after 400 s.

### What else I tried
The last review looked at requests and at traces of Ints, so I looked at planning, at other values, and at using the package from another project.
- The time to plan knapsacks, alignments of up to 12 texts, and tables of subsets, with 2 to 1,000 axes.
- 900 drawn plans of seven axes, against a search of every order. No plan was wrongly refused, and no ring was too short.
- Traces of Texts and of optionals, with empty texts too, and with three functions that each fail in their own way. Tables of tables, NaN and -0.0, and writing a value that's read from the slot that it replaces.
- The peak memory of values of 1 MB each. A table and a trace with three paths each stayed within the plan's count.
- A `fill` that fails and is resumed 333,333 times, which gives the known answer. Asking for each of 3 million cells, with rings on both sides of a hash set's likely sizes, which all take about as long.
- In a project that adds the package, `stet release` passes, also under `must only panic explicitly`, and so does `stet prove deps`. The release and a JavaScript build print the same answers.

### For the owner to decide
README.md or NOTES.md names each of these gaps, but each could hurt a user. The worst is first.

1. **Planning can take minutes for a table that fills in 0.1 s.** Take a knapsack of 100,000 items and six resources, from all zeros to [100000, 1, 1, 1, 1, 1, 1]. Each item declares an offset, which is -1 and then six drawn from 0 and -1. `Table.new` takes 230 s. Only 64 of those offsets differ, and given just those, planning takes 0.04 s. README.md warns of a millisecond for each offset. Here it's 2.3, and with 40 axes it's 7. It doesn't say that a repeat counts.
2. **With more than six axes, a table that needs one slot can end the program.** NOTES.md's forty axes of 2, with an offset of -1 on each, run out of memory in `Table.new`, which a caller can't catch. It seems rare. In the drawn plans of seven axes, the ring was at worst 16 times the shortest where each axis had 2 or 3 coordinates, and 1.5 times where each had up to 31.
