// Keeps a column of 10 million Ints, and checks the process's peak memory against README.md.

import folded { Bounds, Table }
import ./support/peak { peak_bytes }

const rows = 10_000_000

// The allocator may round each large block up.
const slack_bytes = 8_000_000

fn main() {
  before = peak_bytes()
  var sums = Table<Int, 2>.new(Bounds { low: [1, 1], high: [rows, 3] }, [[0, -1]], wanted: [
    :block(Bounds { low: [1, 2], high: [rows, 2] }),
  ])

  sums.fill((done, [i, j]) => if j == 1 { i } else { done.get([i, j - 1]) + i })
  if sums.get([rows / 2, 2]) != rows { panic("the wanted column is wrong") }

  used = peak_bytes() - before
  if used > rows * (8 + 8) + slack_bytes { panic("the table took {used} bytes") }
}
