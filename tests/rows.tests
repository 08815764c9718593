// Tables that have to be written a row at a time.

import folded { Bounds, Plan, RowError, Table }
import random
import /src/model {
  Shape, all_orders, cells_in_order, down, has_order, longest_wait, random_shape, up,
}

const flat = Bounds { low: [0, 0], high: [3, 1000] }
const above_and_left = [[-1, 0], [0, -1]]

test "a wide table has its columns outside, unless it's made by rows" {
  by_columns = Table<Int, 2>.new(flat, above_and_left).plan
  expect by_columns.order() == [up(1), up(0)] and by_columns.ring_size == 4
  by_rows = Table<Int, 2>.by_rows(flat, above_and_left).plan
  expect by_rows.order() == [up(0), up(1)] and by_rows.ring_size == 1001
}

test "a row is gone once the next has begun, unless it's wanted" {
  var numbers = Table<Int, 2>.by_rows(flat, [], [:row(1)])
  for turn in 0..=3 * 1001 { numbers.set([turn / 1001, turn % 1001], turn) }
  expect numbers.ask_for([:row(2)]) fails :already_forgotten([2, 0])
  expect numbers.get([1, 0]) == 1001
}

test "rows go down if they read higher ones, and can't read both ways" {
  expect Plan.by_rows(flat, [[1, -1], [4, 0], [-4, 0]]).order()[0] == down(0)
  expect Plan.new(flat, [[1, -1], [0, -1], [-2, -1]]) succeeds
  expect Plan.by_rows(flat, [[1, -1], [0, -1], [-2, -1]]) fails :no_row_order([-2, -1], [1, -1])
  expect "{RowError.no_row_order([-2, -1], [1, -1])}"
    == "can't go a row at a time, since the offset [-2, -1] reads a lower row and [1, -1] a higher one"
}

test "a table with several faults is refused for its offsets, its rows, its size and then its parts" {
  huge = Bounds { low: [0, 0], high: [3, Int.max_value()] }
  expect Table<Int, 2>.by_rows(huge, [[1, 0], [-1, 0]], [:row(9)]) fails :no_order(_)
  expect Table<Int, 2>.by_rows(huge, [[1, 1], [-1, 1]], [:row(9)]) fails :no_row_order(_, _)
  expect Table<Int, 2>.by_rows(huge, [[1, 1]], [:row(9)]) fails :too_many_cells
  expect Table<Int, 2>.by_rows(flat, [[1, 1]], [:row(9)]) fails :not_in_table([9, 0])
}

test "the ring is one slot for an empty table, and the whole of a table with one row" {
  expect Plan.by_rows(
    Bounds { low: [0, 0], high: each([-1, 9], [9, -1]) },
    above_and_left,
  ).ring_size == 1
  most = Int.max_value()
  expect Plan.by_rows(Bounds { low: [most, 1], high: [most, most] }, above_and_left).ring_size
    == most
}

test "the rows stay outside with more axes than are searched in full" {
  plan = Plan.by_rows(Bounds { low: [1; 9], high: [2, 99, 2, 2, 2, 2, 2, 2, 2] }, [
    [-1, 0, 0, 0, 0, 0, 0, 0, 0],
    [0, -1, 0, 0, 0, 0, 0, 0, 0],
  ])
  expect plan.order()[0] == up(0) and plan.ring_size == 99 * 128
}

// Each cell holds its own name. At every turn, a copy of the table asks for the row that was last
// written to.
fn expect_whole_rows<n>(shape: Shape<n>) {
  require n > 0

  orders = all_orders<n>().filter(order => order[0].axis == 0)
  waits = orders.map(order => longest_wait(shape.bounds, order, shape.offsets))
  var names = Table<Text, n>.by_rows(shape.bounds, shape.offsets) catch e {
    expect waits.all(wait => wait is none)
    expect (e is RowError(_)) == has_order(shape.bounds, shape.offsets)
    return
  }

  cells = cells_in_order(shape.bounds, names.plan.order())
  var rows = List<Int>()
  while names.next_cell is some(cell) {
    names.set(cell, "{cell}")
    rows.push(cell[0])

    var asked = copy names
    asked.ask_for([:row(cell[0])])
    asked.fill((_, later) => "{later}")
    expect cells.all(other => other[0] != cell[0] or asked.get(other) == "{other}")
  }

  // No row is left and then come back to.
  rows.dedup()
  expect rows.size == shape.bounds.high[0] - shape.bounds.low[0] + 1

  // The ring is the shortest that holds a row, and the model's first order settles a tie.
  rings = waits.map(wait => wait.map(turns => max(turns, cells.size / rows.size)))
  expect rings.filter_map(ring => ring).min() == names.plan.ring_size
  expect rings.find(names.plan.ring_size) == orders.find(names.plan.order())
}

test "whatever the shape, a row can be asked for until just after its last cell" (seed: u64) {
  var rng = random.new(seed)
  expect_whole_rows(random_shape<1>(edit rng, 9))
  expect_whole_rows(random_shape<2>(edit rng, 6))
  expect_whole_rows(random_shape<3>(edit rng, 4))
}
