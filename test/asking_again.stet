// Checks that repeating a part of an earlier request is cheap enough to do on every turn.

import folded { Bounds, Table }
import ./support/timing { expect_quick }

fn main() { expect_quick("the same row again", () => check_same_row()) }

fn check_same_row() {
  var sums = Table<Int, 2>.new(Bounds { low: [0, 0], high: [2000, 2000] }, [[-1, 0], [0, -1]])
  while sums.next_cell is some([i, j]) {
    sums.set([i, j], i + j)
    sums.ask_for([:row(i)])
  }

  if sums.get([1000, 7]) != 1007 or sums.stored_count() != 4_004_001 { panic("a row was lost") }
}
