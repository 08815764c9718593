// Numbers a table's cells from 0, in the order that they're written. That number is a cell's
// position.

import ./bounds { Bounds }

pub type Direction = ascending | descending

// One of the nested loops that visit a table. An order lists them from the outermost to the
// innermost, and has each axis once.
pub data Sweep { axis: Size, direction: Direction }

internal type Layout<n> {
  pub readonly bounds: Bounds<n>,
  pub readonly order: [Sweep; n],
  pub readonly cell_count: Int,

  // The cell at position 0.
  start: [Int; n],

  // How the position changes when each coordinate goes up by 1.
  strides: [Int; n],
}

// Returns none if an Int can't count the cells.
internal fn Layout.of<n>(bounds: Bounds<n>, order: [Sweep; n]) -> Layout<n>? {
  var start = bounds.low, strides = [0; n], cell_count = 1
  if bounds.is_empty() {
    return Layout { bounds, order, cell_count: 0, start, strides }
  }

  for level in reverse 0..n {
    axis = order[level].axis
    (start[axis], strides[axis]) = match order[level].direction {
      :ascending => (bounds.low[axis], cell_count)
      :descending => (bounds.high[axis], -cell_count)
    }

    cell_count = try cell_count.checked_mul(try Int.of(bounds.extent(axis)))
  }

  Layout { bounds, order, cell_count, start, strides }
}

// Returns none for a cell outside the bounds.
internal inline fn Layout.position<n>(self, cell: [Int; n]) -> Int? {
  if not @bounds.has(cell) { return none }

  var position = 0
  for axis in 0..n { position += (cell[axis] - @start[axis]) * @strides[axis] }
  position
}

// The positions of all the cells in a block, in no particular order.
internal fn Layout.positions_in<n>(self, block: Bounds<n>) -> List<Int> {
  require @bounds.has(block.low), @bounds.has(block.high)

  var positions: List<Int> = [0]
  for axis in 0..n {
    var extended = List<Int>()
    for at in block.low[axis]..=block.high[axis] {
      for position in positions {
        extended.push(position + (at - @start[axis]) * @strides[axis])
      }
    }

    positions = extended
  }

  positions
}

// How many turns before its reader the cell at this offset is written. That's the same for every
// reader.
internal fn Layout.lag<n>(self, offset: [Int; n]) -> Int {
  require @bounds.fits(offset)

  var lag = 0
  for axis in 0..n { lag -= offset[axis] * @strides[axis] }
  lag
}

internal fn Layout.first_cell<n>(self) -> [Int; n]? {
  if @cell_count == 0 { none } else { @start }
}

// Returns none after the last cell.
internal inline fn Layout.cell_after<n>(self, cell: [Int; n]) -> [Int; n]? {
  require @bounds.has(cell)

  var next = cell
  for level in reverse 0..n {
    axis = @order[level].axis
    (end, step) = match @order[level].direction {
      :ascending => (@bounds.high[axis], 1)
      :descending => (@bounds.low[axis], -1)
    }

    if cell[axis] != end { return with_coordinate(next, axis, cell[axis] + step) }
    next = with_coordinate(next, axis, @start[axis])
  }

  none
}

// A plain `cell[axis] = at` would keep the cell out of registers, and stall each read that follows.
inline fn with_coordinate<n>(cell: [Int; n], axis: Size, at: Int) -> [Int; n] {
  var changed = cell
  for other in 0..n {
    changed[other] = if other == axis { at } else { cell[other] }
  }

  changed
}
