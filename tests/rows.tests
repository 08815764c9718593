// Tables that have to be written a row at a time.

import folded { Table }
import random
import /src/model { Shape, all_orders, cells_in_order, longest_wait, random_shape }

// Each cell holds its own name. At every turn, a copy of the table asks for the row that was last
// written to.
fn expect_whole_rows<n>(shape: Shape<n>) {
  require n > 0

  can_be_done = all_orders<n>().any(
    order => order[0].axis == 0 and longest_wait(shape.bounds, order, shape.offsets) is not none
  )
  if not can_be_done { return }

  var names = Table<Text, n>.new(shape.bounds, shape.offsets)
  cells = cells_in_order(shape.bounds, names.plan.order())
  var rows = List<Int>()
  while names.next_cell is some(cell) {
    names.set(cell, "{cell}")
    rows.push(cell[0])

    var asked = copy names
    asked.ask_for([:row(cell[0])])
    asked.fill((_, later) => "{later}")
    expect cells.all(other => other[0] != cell[0] or asked.get(other) == "{other}")
  }

  // No row is left and then come back to.
  rows.dedup()
  expect rows.size == shape.bounds.high[0] - shape.bounds.low[0] + 1
}

test "whatever the shape, a row can be asked for until just after its last cell" (seed: u64) {
  var rng = random.new(seed)
  expect_whole_rows(random_shape<1>(edit rng, 9))
  expect_whole_rows(random_shape<2>(edit rng, 6))
  expect_whole_rows(random_shape<3>(edit rng, 4))
}
