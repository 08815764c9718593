// Checks that repeating a part of an earlier request is cheap enough to do on every turn.

import folded { Bounds, Table, Wanted }
import random
import ./support/timing { expect_quick }

const side = 600
const square = Bounds { low: [0, 0], high: [side - 1, side - 1] }

fn main() {
  var rng = random.new(1)
  for round in 0..8 {
    offsets = [[[-1, 0]], [[1, 0]], [[0, -1]], [[0, 1]]][round % 4]
    expect_quick("round {round} of drawn repeats", () => check_drawn_repeats(offsets, edit rng))
  }

  expect_quick("the same row again", () => check_same_row())
}

// Rows and blocks of any size are asked for at first, and some were wanted from the start. Each
// turn then repeats two of them, beside a cell that may be new. They may lie along the order of
// writing or across it, and be written or not.
fn check_drawn_repeats(offsets: [[Int; 2]], edit rng: random.Rng) {
  parts = List.filled_by(100, _ => random_part(edit rng))
  var sums = Table<Int, 2>.new(square, offsets, parts[..10])
  for some_parts in parts.chunks(1 + rng.below(20)) { sums.ask_for(some_parts) }
  while sums.next_cell is some([i, j]) {
    sums.set([i, j], i + j)
    sums.ask_for([parts[rng.below(parts.size)], :cell([i, j]), parts[rng.below(parts.size)]])
  }

  if sums.stored_count() != side * side { panic("a cell was lost") }
}

fn random_part(edit rng: random.Rng) -> Wanted<2> {
  if rng.below(4) == 0 { return :row(rng.below(side)) }

  var block = square
  for axis in 0..2 {
    block.low[axis] = rng.below(side)
    block.high[axis] = min(block.low[axis] + rng.below(side >> rng.below(5)), side - 1)
  }

  :block(block)
}

fn check_same_row() {
  var sums = Table<Int, 2>.new(Bounds { low: [0, 0], high: [2000, 2000] }, [[-1, 0], [0, -1]])
  while sums.next_cell is some([i, j]) {
    sums.set([i, j], i + j)
    sums.ask_for([:row(i)])
  }

  if sums.get([1000, 7]) != 1007 or sums.stored_count() != 4_004_001 { panic("a row was lost") }
}
