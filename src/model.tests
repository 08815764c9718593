// A slow and plain account of orders, for the tests to compare with. It lists every cell, and calls
// none of the package's functions.

import arrays
import ./bounds { Bounds }
import ./layout { Direction, Sweep }

pub fn up(axis: Size) -> Sweep { Sweep { axis, direction: :ascending } }
pub fn down(axis: Size) -> Sweep { Sweep { axis, direction: :descending } }

// Every order of the axes, with every choice of directions.
pub fn all_orders<n>() -> List<[Sweep; n]> {
  var orders: List<List<Sweep>> = [[]]
  for _ in 0..n {
    var longer = List<List<Sweep>>()
    for order in orders {
      for axis in 0..n {
        if order.any(sweep => sweep.axis == axis) { continue }
        for direction in Direction.all { longer.push(order + [Sweep { axis, direction }]) }
      }
    }

    orders = longer
  }

  orders.map(order => arrays.filled_by<n, Sweep>(level => order[level]))
}

// The cells as nested loops would visit them.
pub fn cells_in_order<n>(bounds: Bounds<n>, order: [Sweep; n]) -> List<[Int; n]> {
  var cells: List<[Int; n]> = [[0; n]]
  for sweep in order {
    var coordinates = List<Int>()
    for at in bounds.low[sweep.axis]..=bounds.high[sweep.axis] { coordinates.push(at) }
    if sweep.direction is :descending { coordinates.reverse() }

    var longer = List<[Int; n]>()
    for cell in cells {
      for at in coordinates {
        longer.push(arrays.filled_by<n, Int>(axis => if axis == sweep.axis {
          at
        } else {
          cell[axis]
        }))
      }
    }

    cells = longer
  }

  cells
}

pub fn moved<n>(cell: [Int; n], offset: [Int; n]) -> [Int; n] {
  arrays.filled_by<n, Int>(axis => cell[axis] + offset[axis])
}
