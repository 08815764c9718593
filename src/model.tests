// A slow and plain account of orders, for the tests to compare with. It lists every cell, and calls
// none of the package's functions.

import random
import ./bounds { Bounds }
import ./layout { Direction, Sweep }
import ./wanted { Wanted }

pub fn up(axis: Size) -> Sweep { Sweep { axis, direction: :ascending } }
pub fn down(axis: Size) -> Sweep { Sweep { axis, direction: :descending } }

// Every order of the axes, with every choice of directions.
pub fn all_orders<n>() -> List<[Sweep; n]> {
  var orders: List<List<Sweep>> = [[]]
  for _ in 0..n {
    var longer = List<List<Sweep>>()
    for order in orders {
      for axis in 0..n {
        if order.any(sweep => sweep.axis == axis) { continue }
        for direction in Direction.all { longer.push(order + [Sweep { axis, direction }]) }
      }
    }

    orders = longer
  }

  orders.map(order => {
    var sweeps = [up(0); n]
    sweeps.copy_from(order)
    sweeps
  })
}

// The cells as nested loops would visit them.
pub fn cells_in_order<n>(bounds: Bounds<n>, order: [Sweep; n]) -> List<[Int; n]> {
  var cells: List<[Int; n]> = [[0; n]]
  for sweep in order {
    var coordinates = List<Int>()
    for at in bounds.low[sweep.axis]..=bounds.high[sweep.axis] { coordinates.push(at) }
    if sweep.direction is :descending { coordinates.reverse() }

    var longer = List<[Int; n]>()
    for cell in cells {
      for at in coordinates {
        var next = cell
        next[sweep.axis] = at
        longer.push(next)
      }
    }

    cells = longer
  }

  cells
}

pub fn moved<n>(cell: [Int; n], offset: [Int; n]) -> [Int; n] {
  var source = cell
  for axis in 0..n { source[axis] += offset[axis] }
  source
}

// The most turns that any value has to wait for a reader, or none if a cell would read one that
// isn't written yet.
pub fn longest_wait<n>(bounds: Bounds<n>, order: [Sweep; n], offsets: [[Int; n]]) -> Int? {
  cells = cells_in_order(bounds, order)
  var longest = 0
  for turn, cell in cells {
    for offset in offsets {
      source = cells.find(moved(cell, offset)) else continue
      if source >= turn { return none }
      longest = max(longest, turn - source)
    }
  }

  longest
}

// The same for the best order, or none if no order works.
pub fn least_wait<n>(bounds: Bounds<n>, offsets: [[Int; n]]) -> Int? {
  all_orders<n>().filter_map(order => longest_wait(bounds, order, offsets)).min()
}

// The same as `least_wait`, for tables with too many cells to list in every order. A wait is
// counted as a number is read, with a digit for each sweep.
pub fn least_wait_by_digits<n>(bounds: Bounds<n>, offsets: [[Int; n]]) -> Int? {
  reads = with_readers(bounds, offsets)
  all_orders<n>()
    .filter_map(order => {
      var longest = 0
      for offset in reads {
        var wait = 0
        for Sweep { axis, direction } in order {
          wait *= bounds.high[axis] - bounds.low[axis] + 1
          wait += if direction is :ascending { -offset[axis] } else { offset[axis] }
        }

        if wait <= 0 { return none }
        longest = max(longest, wait)
      }

      longest
    })
    .min()
}

// Whether some order works, for more axes than `least_wait` can try. It finds every set of axes
// that can be the outer ones, as a number with a bit for each.
pub fn has_order<n>(bounds: Bounds<n>, offsets: [[Int; n]]) -> Bool {
  reads = with_readers(bounds, offsets)
  var can_be_outer = List.filled(1 << n, false)
  can_be_outer[0] = not reads.has([0; n])
  for outer in 0..1 << n {
    if not can_be_outer[outer] { continue }
    left =
      reads.filter(offset => every axis in 0..n { (outer >> axis) & 1 == 0 or offset[axis] == 0 })
    for axis in 0..n {
      if left.all(offset => offset[axis] <= 0) or left.all(offset => offset[axis] >= 0) {
        can_be_outer[outer | (1 << axis)] = true
      }
    }
  }

  can_be_outer[(1 << n) - 1]
}

fn with_readers<n>(bounds: Bounds<n>, offsets: [[Int; n]]) -> List<[Int; n]> {
  offsets.filter(offset => every axis in 0..n {
    offset[axis].abs() <= bounds.high[axis] - bounds.low[axis]
  })
}

pub data Shape<n> { bounds: Bounds<n>, offsets: List<[Int; n]> }

// A small table with up to five offsets. Some of those clash, and some are too long to have a
// reader.
pub fn random_shape<n>(edit rng: random.Rng, max_extent: Int) -> Shape<n> {
  var low = [0; n], high = [0; n], offsets = List<[Int; n]>()
  for axis in 0..n {
    low[axis] = rng.below(7) - 3
    high[axis] = low[axis] + rng.below(max_extent)
  }

  for _ in 0..rng.below(6) {
    var offset = [0; n]
    for axis in 0..n {
      reach = if rng.below(8) == 0 { max_extent } else { high[axis] - low[axis] }
      offset[axis] = rng.below(2 * reach + 1) - reach
    }

    offsets.push(offset)
  }

  Shape { bounds: Bounds { low, high }, offsets }
}

// The same offsets in another order, and up to forty times each.
pub fn relisted<n>(edit rng: random.Rng, offsets: [[Int; n]]) -> List<[Int; n]> {
  var repeated = offsets.flat_map(offset => List.filled(1 + rng.below(40), offset))
  rng.shuffle(edit repeated)
  repeated
}

// Up to three rows, cells and blocks inside the bounds. They may overlap, and a block may be empty.
pub fn random_wanted<n>(edit rng: random.Rng, bounds: Bounds<n>) -> List<Wanted<n>> {
  var wanted = List<Wanted<n>>()
  for _ in 0..rng.below(4) {
    low = random_cell(edit rng, bounds)
    wanted.push(match rng.below(3) {
      0 => :cell(low)
      1 => :row(low[0])
      else => :block(Bounds { low, high: random_cell(edit rng, bounds) })
    })
  }

  wanted
}

pub fn random_cell<n>(edit rng: random.Rng, bounds: Bounds<n>) -> [Int; n] {
  var cell = bounds.low
  for axis in 0..n {
    cell[axis] += rng.below(bounds.high[axis] - bounds.low[axis] + 1)
  }

  cell
}

pub fn is_wanted<n>(wanted: [Wanted<n>], cell: [Int; n]) -> Bool {
  wanted.any(part => match part {
    :cell(named) => cell == named
    :row(row) => cell[0] == row
    :block(block) => every axis in 0..n { block.low[axis] <= cell[axis] <= block.high[axis] }
  })
}
