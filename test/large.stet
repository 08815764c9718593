// Fills a table of 100 million cells, and checks its wanted row and column against a formula.

import folded { Bounds, Table }

const last_row = 199_999
const last_column = 499

fn main() {
  var steps = Table<Int, 2>.new(
    Bounds { low: [0, 0], high: [last_row, last_column] },
    [[1, 0], [0, -1], [1, -1]],
    wanted: [:row(123_456), :block(Bounds { low: [0, 77], high: [last_row, 77] })],
  )

  steps.fill((done, [i, j]) => {
    if i == last_row or j == 0 { return king_moves(i, j) }
    min(done.get([i + 1, j - 1]), min(done.get([i + 1, j]), done.get([i, j - 1]))) + 1
  })

  for j in 0..=last_column { check_cell(steps, 123_456, j) }
  for i in 0..=last_row { check_cell(steps, i, 77) }

  // The row and the column share a cell, and the ring still has one of the column's.
  if steps.plan.ring_size != 501 or steps.stored_count() != 501 + 500 + 200_000 - 2 {
    panic("it stored {steps.stored_count()} values, with a ring of {steps.plan.ring_size}")
  }
}

// How far a chess king has to go from the bottom left corner.
fn king_moves(i: Int, j: Int) -> Int { max(last_row - i, j) }

fn check_cell(steps: Table<Int, 2>, i: Int, j: Int) {
  if steps.get([i, j]) != king_moves(i, j) { panic("the cell [{i}, {j}] is wrong") }
}
