// Numbers a table's cells from 0, in the order that they're written. That number is a cell's
// position.

part proofs/layout

import ./bounds { Bounds, block_is_no_larger }
import ./conflict { is_undecided, points_back, satisfies }

pub type Direction = ascending | descending

// One of the nested loops that visit a table. An order lists them from the outermost to the
// innermost, and has each axis once.
pub data Sweep { axis: Size, direction: Direction }

internal type Layout<n> {
  pub readonly bounds: Bounds<n>,
  pub readonly order: [Sweep; n],
  pub readonly cell_count: Int,

  // The cell at position 0.
  start: [Int; n],

  // How the position changes when each coordinate goes up by 1.
  strides: [Int; n],
}
  claim is_order(@order)
  claim if @bounds.is_empty() {
    @cell_count == 0
  } else {
    @cell_count == pass_size(@bounds, @order, 0)
      and every level in 0..n { is_laid_out(@bounds, @order, level, @start, @strides) }
  }

// Whether the sweeps have each axis once.
internal fn is_order<n>(order: [Sweep; n]) -> Bool {
  (order.all(sweep => sweep.axis < n))
    and (every axis in 0..n { order.any(sweep => sweep.axis == axis) })
    and every inner in 0..n {
      every outer in 0..inner { order[outer].axis != order[inner].axis }
    }
}

// The first axis is the outermost, and every sweep ascends.
internal fn plain_order<n>() -> [Sweep; n] {
  claim is_order(result)
  claim never panics

  var order = [Sweep { axis: 0, direction: :ascending }; n]
  for axis in 0..n { order[axis] = Sweep { axis, direction: :ascending } }

  order
}

// Puts a sweep at this level, and moves the one that was there to where the sweep's axis was.
internal fn with_sweep<n>(order: [Sweep; n], level: Size, sweep: Sweep) -> [Sweep; n] {
  proved require is_order(order), level < n, sweep.axis < n
  proved require every outer in 0..level { order[outer].axis != sweep.axis }
  claim is_order(result) and result[level] == sweep
  claim every outer in 0..level { result[outer] == order[outer] }
  claim never panics

  from = order.find_where(other => other.axis == sweep.axis) else panic("an order has every axis")
  var swapped = order
  swapped[from] = order[level]
  swapped[level] = sweep
  swapped
}

// Returns none if an Int can't count the cells.
internal fn Layout.of<n>(bounds: Bounds<n>, order: [Sweep; n]) -> Layout<n>? {
  require is_order(order)
  claim if result is some(layout) { layout.bounds == bounds and layout.order == order }
  claim if result is some(layout) { layout.cell_count == bounds.volume() }
  claim (result is none) == (bounds.volume() > Int.max_value())

  var start = bounds.low, strides = [0; n], cell_count = 1
  if bounds.is_empty() {
    return Layout { bounds, order, cell_count: 0, start, strides }
  }

  proof pass_within_volume(bounds, order, 0)
  for level in reverse 0..n {
    invariant cell_count == pass_size(bounds, order, level)
    invariant every inner in level..n { is_laid_out(bounds, order, inner, start, strides) }

    proof pass_within_volume(bounds, order, level)
    axis = order[level].axis
    (start[axis], strides[axis]) = match order[level].direction {
      :ascending => (bounds.low[axis], cell_count)
      :descending => (bounds.high[axis], -cell_count)
    }

    cell_count = try cell_count.checked_mul(try Int.of(bounds.extent(axis)))
  }

  Layout { bounds, order, cell_count, start, strides }
}

// Returns none for a cell outside the bounds.
internal inline fn Layout.position<n>(self, cell: [Int; n]) -> Int? {
  claim (result is not none) == @bounds.has(cell)
  claim if result is some(found) { found == @position_of(cell) and 0 <= found < @cell_count }
  claim never panics

  if not @bounds.has(cell) { return none }

  proof position_in_range(self, cell)
  var position = 0
  for axis in 0..n {
    invariant position == @partial_position(cell, axis)

    proof partial_position_is_small(self, cell, axis)
    position += (cell[axis] - @start[axis]) * @strides[axis]
  }

  position
}

// Numbers just the cells of a block, in the same order.
internal fn Layout.of_block<n>(self, block: Bounds<n>) -> Layout<n> {
  proved require @bounds.has(block.low), @bounds.has(block.high)
  claim result.bounds == block and result.order == @order and result.cell_count == block.volume()
  claim never panics

  proof pass_within_volume(@bounds, @order, 0)
  proof block_is_no_larger(@bounds, block, n)
  Layout.of(block, @order) else panic("a block has no more cells than its table")
}

// Adds the positions of all the cells in a block. It makes no list of its own, since a block may
// have as many cells as memory has room for.
internal fn Layout.add_positions<n>(self, block: Bounds<n>, edit positions: List<Int>) {
  proved require @bounds.has(block.low), @bounds.has(block.high)
  claim positions.size == old positions.size + block.volume()
  claim if every position in old positions { position >= 0 } {
    every position in positions { position >= 0 }
  }

  claim every cell: [Int; n] {
    if @bounds.has(cell) {
      positions.has(@position_of(cell))
        == ((old positions).has(@position_of(cell)) or block.has(cell))
    }
  }

  inner = @of_block(block)
  var next = inner.first_cell()
  while next is some(cell) {
    invariant positions.size - old positions.size == inner.turn_of(next)
    invariant next is none or (next is some(at) and block.has(at))

    invariant every other: [Int; n] {
      if @bounds.has(other) {
        positions.has(@position_of(other))
          == ((old positions).has(@position_of(other))
            or (block.has(other) and 0 <= inner.position_of(other) < inner.turn_of(next)))
      }
    }

    decreases inner.cell_count - inner.turn_of(next)

    proof only_cell_there(self, cell)
    proof only_cell_there(inner, cell)
    positions.push(@position(cell) else panic("a block's cells are in its table"))
    next = inner.cell_after(cell)
  }

  prove every cell: [Int; n] {
    if block.has(cell) { 0 <= inner.position_of(cell) < inner.cell_count }
  } by {
    position_in_range(inner, cell)
  }
}

// How many turns before its reader the cell at this offset is written. That's the same for every
// reader.
internal fn Layout.lag<n>(self, offset: [Int; n]) -> Int {
  require @bounds.fits(offset)
  claim result == @lag_of(offset) and result < @cell_count
  claim never panics

  var lag = 0
  for axis in 0..n {
    invariant lag == @partial_lag(offset, axis)

    proof partial_lag_is_small(self, offset, axis)
    lag -= offset[axis] * @strides[axis]
  }

  lag
}

// How many turns the outermost sweep spends at each of its coordinates, or 1 if there are no cells.
internal fn Layout.outer_stride<n>(self) -> Int {
  require n > 0
  claim result == if @bounds.is_empty() { 1 } else { pass_size(@bounds, @order, 1) }
  claim if @cell_count > 0 { result == @cell_count / @bounds.extent(@order[0].axis) }
  claim 1 <= result <= max(@cell_count, 1)
  claim never panics

  if @cell_count == 0 { return 1 }

  proof inner_pass(@bounds, @order, 0)
  Int(@cell_count / @bounds.extent(@order[0].axis))
}

internal fn Layout.first_cell<n>(self) -> [Int; n]? {
  claim (result is none) == (@cell_count == 0)
  claim if result is some(first) { @bounds.has(first) and @position_of(first) == 0 }

  if @cell_count == 0 { none } else { @start }
}

// The cell at a position, or none just past the last one.
internal fn Layout.cell_at<n>(self, position: Int) -> [Int; n]? {
  require 0 <= position <= @cell_count
  claim (result is none) == (position == @cell_count)
  claim if result is some(cell) { @bounds.has(cell) and @position_of(cell) == position }

  if position == @cell_count { return none }

  var cell = @start, left = position
  for level in 0..n {
    invariant @bounds.has(cell) and @position_of(cell) + left == position
    invariant 0 <= left < pass_size(@bounds, @order, level)
    invariant every inner in level..n { cell[@order[inner].axis] == @start[@order[inner].axis] }

    axis = @order[level].axis
    proof whole_strides(self, level, left)
    moved = with_coordinate(cell, axis, @start[axis] + left / @strides[axis])
    proof one_axis(self, cell, moved, axis)
    cell = moved
    left %= @strides[axis]
  }

  cell
}

// Returns none after the last cell.
internal inline fn Layout.cell_after<n>(self, cell: [Int; n]) -> [Int; n]? {
  require @bounds.has(cell)
  claim if result is some(after) {
    @bounds.has(after) and @position_of(after) == @position_of(cell) + 1
  } else {
    @position_of(cell) == @cell_count - 1
  }

  var next = cell
  for level in reverse 0..n {
    invariant every inner in level..n { next[@order[inner].axis] == @start[@order[inner].axis] }
    invariant every outer in 0..level { next[@order[outer].axis] == cell[@order[outer].axis] }
    invariant @position_of(next) == @position_of(cell) - pass_size(@bounds, @order, level) + 1

    axis = @order[level].axis
    (end, step) = match @order[level].direction {
      :ascending => (@bounds.high[axis], 1)
      :descending => (@bounds.low[axis], -1)
    }

    proof one_axis(self, next, with_coordinate(next, axis, @start[axis]), axis)
    if cell[axis] != end {
      proof one_axis(self, next, with_coordinate(next, axis, cell[axis] + step), axis)
      return with_coordinate(next, axis, cell[axis] + step)
    }

    next = with_coordinate(next, axis, @start[axis])
  }

  // Every sweep has gone back to its start.
  prove next == @start
  prove @position_of(@start) == 0
  none
}

// A plain `cell[axis] = at` would keep the cell out of registers, and stall each read that follows.
inline fn with_coordinate<n>(cell: [Int; n], axis: Size, at: Int) -> [Int; n] {
  claim every other in 0..n {
    result[other] == if other == axis { at } else { cell[other] }
  }

  var changed = cell
  for other in 0..n {
    changed[other] = if other == axis { at } else { cell[other] }
  }

  changed
}

internal spec fn Layout.position_of<n>(self, cell: [Int; n]) -> Int { @partial_position(cell, n) }

// The position of the next cell in a walk, or the count of cells once there's none.
internal spec fn Layout.turn_of<n>(self, next: [Int; n]?) -> Int {
  if next is some(cell) { @position_of(cell) } else { @cell_count }
}

// Each row's cells have consecutive positions, and there are at most so many of them.
internal spec fn Layout.has_rows_in_runs<n>(self, longest: Int) -> Bool {
  require n > 0

  every first: [Int; n] {
    every last: [Int; n] {
      if @bounds.has(first) and @bounds.has(last) and first[0] == last[0] {
        @position_of(last) - @position_of(first) < longest and every other: [Int; n] {
          if @bounds.has(other) and @position_of(first) < @position_of(other) < @position_of(last) {
            other[0] == first[0]
          }
        }
      }
    }
  }
}

// What the first few coordinates add to a cell's position.
spec fn Layout.partial_position<n>(self, cell: [Int; n], axes: Int) -> Int {
  require 0 <= axes <= n

  range_list(0, axes).sum(axis => (cell[axis] - @start[axis]) * @strides[axis])
}

internal spec fn Layout.lag_of<n>(self, offset: [Int; n]) -> Int { @partial_lag(offset, n) }

spec fn Layout.partial_lag<n>(self, offset: [Int; n], axes: Int) -> Int {
  require 0 <= axes <= n

  -range_list(0, axes).sum(axis => offset[axis] * @strides[axis])
}

// How many cells one pass of the sweep at this level visits.
spec fn pass_size<n>(bounds: Bounds<n>, order: [Sweep; n], level: Int) -> Int {
  require is_order(order), not bounds.is_empty(), 0 <= level <= n
  decreases n - level
  claim result >= 1

  if level == n { return 1 }
  axis = order[level].axis
  (bounds.high[axis] - bounds.low[axis] + 1) * pass_size(bounds, order, level + 1)
}

// The sweep at this level starts at the right end, and each of its steps skips a pass of the next.
spec fn is_laid_out<n>(
  bounds: Bounds<n>,
  order: [Sweep; n],
  level: Int,
  start: [Int; n],
  strides: [Int; n],
) -> Bool {
  require is_order(order), not bounds.is_empty(), 0 <= level < n

  axis = order[level].axis
  unit = pass_size(bounds, order, level + 1)
  match order[level].direction {
    :ascending => start[axis] == bounds.low[axis] and strides[axis] == unit
    :descending => start[axis] == bounds.high[axis] and strides[axis] == -unit
  }
}
