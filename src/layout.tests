import ./model { all_orders, cells_in_order, down, moved, up }

fn laid_out<n>(bounds: Bounds<n>, order: [Sweep; n]) -> Layout<n> {
  Layout.of(bounds, order) else panic("the sample has too many cells")
}

fn walk<n>(layout: Layout<n>) -> List<[Int; n]> {
  var cells = List<[Int; n]>(), next = layout.first_cell()
  while next is some(cell) {
    cells.push(cell)
    next = layout.cell_after(cell)
  }

  cells
}

const sample = Bounds { low: [-1, 5, 0], high: [0, 7, 3] }

test "the last sweep is the innermost loop" {
  layout = laid_out(Bounds { low: [0, 5], high: [1, 6] }, [down(1), up(0)])
  expect walk(layout) == [[0, 6], [1, 6], [0, 5], [1, 5]]
  expect layout.position(each([2, 5], [-1, 6], [0, 4], [0, 7])) is none
}

test "positions, lags and turns agree with nested loops in every order" {
  for order in all_orders<3>() {
    layout = laid_out(sample, order)
    cells = cells_in_order(sample, order)
    expect walk(layout) == cells and layout.cell_count == cells.size
    expect layout.cell_at(cells.size) is none
    for position, cell in cells {
      expect layout.position(cell) == position and layout.cell_at(position) == cell
      if cells.find(moved(cell, [1, -2, 1])) is some(source) {
        expect layout.lag([1, -2, 1]) == position - source
      }
    }
  }
}

test "coordinates may reach the ends of Int" {
  bounds = Bounds {
    low: [Int.min_value(), Int.max_value() - 1],
    high: [Int.min_value() + 1, Int.max_value()],
  }

  for order in all_orders<2>() {
    layout = laid_out(bounds, order)
    expect walk(layout) == cells_in_order(bounds, order)
    for position, cell in walk(layout) { expect layout.cell_at(position) == cell }
    expect layout.position([Int.max_value(), Int.min_value()]) is none
  }
}

test "a table may have as many cells as an Int can count" {
  layout = laid_out(Bounds { low: [1], high: [Int.max_value()] }, [down(0)])
  expect layout.cell_count == Int.max_value() and layout.position([1]) == Int.max_value() - 1
  expect layout.cell_at(Int.max_value() - 1) == [1]
  expect Layout.of(Bounds { low: [0], high: [Int.max_value()] }, [up(0)]) is none
  expect Layout.of(Bounds { low: [1, 1], high: [1 << 32, 1 << 31] }, [up(0), up(1)]) is none
}

test "an empty table has no cells, however long its other axes are" {
  bounds = Bounds { low: [0, Int.min_value()], high: [-1, Int.max_value()] }
  layout = laid_out(bounds, [up(0), up(1)])
  expect layout.cell_count == 0 and walk(layout).is_empty() and layout.position([0, 0]) is none
}
