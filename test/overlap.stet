// Checks that a table's memory goes by which cells are wanted, and not by how often they're named.

import folded { Bounds, Table, Wanted }
import random
import ./support/peak { peak_bytes }

// The allocator may round each large block up, and hold on to some that were freed.
const slack_bytes = 8_000_000

// README.md allows `new` this much for each wanted cell, until it returns.
const sorting_bytes = 64

const side = 400
const square = Bounds { low: [0, 0], high: [side - 1, side - 1] }

// The smaller check goes first, since a peak never comes down.
fn main() {
  check_repeated_rows()
  check_drawn_parts()
}

// A caller has 2,000 queries, and wants the row of each. They're about just ten rows.
fn check_repeated_rows() {
  before = peak_bytes()
  wanted = List.filled_by(2000, query => Wanted<2>.row(query % 10))
  var sums = Table<Int, 2>.new(Bounds { low: [0, 1], high: [99, 10_000] }, [[0, -1]], wanted)
  sums.fill((done, [i, j]) => if j == 1 { i } else { done.get([i, j - 1]) + i })
  if sums.get([7, 1000]) != 7000 { panic("a wanted row is wrong") }

  used = peak_bytes() - before
  if used > 10 * 10_000 * (8 + 8) + slack_bytes { panic("ten rows took {used} bytes") }
}

// Every table stays alive, so the few bytes that one shouldn't keep would add up.
fn check_drawn_parts() {
  var rng = random.new(1), tables = List<Table<Int, 2>>()
  var allowed = peak_bytes() + side * side * sorting_bytes + slack_bytes
  for round in 0..60 {
    blocks = random_blocks(edit rng)
    offsets = [[[-1, 0]], [[1, 0]], [[0, -1]], [[0, 1]]][round % 4]
    var numbers = Table<Int, 2>.new(square, offsets, blocks.map(block => Wanted<2>.block(block)))
    numbers.fill((_, [i, j]) => i * side + j)

    cells = covered_cells(blocks)
    for number, is_wanted in cells {
      if is_wanted and numbers.get([number / side, number % side]) != number {
        panic("in round {round}, the cell {number} is wrong")
      }
    }

    allowed += cells.count(is_wanted => is_wanted) * (8 + 8)
    tables.push(numbers)
    if peak_bytes() > allowed {
      panic("round {round} took {peak_bytes() - allowed} bytes too many")
    }
  }
}

// Up to 128 blocks, which may be small or large. Some of them are repeats.
fn random_blocks(edit rng: random.Rng) -> List<Bounds<2>> {
  reach = [side >> rng.below(3), side >> rng.below(3)]
  var blocks = List<Bounds<2>>()
  for _ in 0..1 << rng.below(8) {
    var block = square
    for axis in 0..2 {
      block.low[axis] = rng.below(side - reach[axis] / 2)
      block.high[axis] = min(block.low[axis] + rng.below(2 * reach[axis]), side - 1)
    }

    blocks.push(if rng.below(4) == 0 { rng.choice(blocks) else block } else { block })
  }

  blocks
}

// For each cell of the square, row by row, whether any block has it.
fn covered_cells(blocks: [Bounds<2>]) -> List<Bool> {
  var cells = List.filled(side * side, false)
  for Bounds { low, high } in blocks {
    for i in low[0]..=high[0] {
      for j in low[1]..=high[1] { cells[i * side + j] = true }
    }
  }

  cells
}
