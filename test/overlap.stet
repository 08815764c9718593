// Checks that a table's memory goes by which cells are wanted, and not by how often they're named.

import folded { Bounds, Table, Wanted }
import ./support/peak { peak_bytes }

// The allocator may round each large block up, and hold on to some that were freed.
const slack_bytes = 8_000_000

fn main() { check_repeated_rows() }

// A caller has 2,000 queries, and wants the row of each. They're about just ten rows.
fn check_repeated_rows() {
  before = peak_bytes()
  wanted = List.filled_by(2000, query => Wanted<2>.row(query % 10))
  var sums = Table<Int, 2>.new(Bounds { low: [0, 1], high: [99, 10_000] }, [[0, -1]], wanted)
  sums.fill((done, [i, j]) => if j == 1 { i } else { done.get([i, j - 1]) + i })
  if sums.get([7, 1000]) != 7000 { panic("a wanted row is wrong") }

  used = peak_bytes() - before
  if used > 10 * 10_000 * (8 + 8) + slack_bytes { panic("ten rows took {used} bytes") }
}
