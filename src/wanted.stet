// The cells that a caller wants to read at the end.

import ./archive { is_increasing }
import ./bounds { Bounds }
import ./layout { Layout }

pub type Wanted<n> =
  | cell([Int; n])
  // All the cells whose first coordinate is this.
  | row(Int)
  // Any rectangle of cells, such as a column.
  | block(Bounds<n>)

// A table is refused for this, since the mistake would otherwise only show once it had been filled.
pub type WantedError = | not_in_table(List<Int>)

WantedError is Shown {
  fn text(self) -> Text {
    :not_in_table(cell) = self
    "the wanted cell {cell} is outside the table"
  }
}

// How many cells are asked for, counting a cell once for each part that has it.
internal fn count_wanted<n>(layout: Layout<n>, wanted: [Wanted<n>]) -> i128 fails WantedError {
  require n > 0
  claim succeeds == is_inside(wanted, layout.bounds)
  claim if fails :not_in_table(named) { is_stray(wanted, layout.bounds, named) }
  claim if succeeds { result == wanted_volume(wanted, layout.bounds) }

  var count: i128 = 0
  for part in wanted {
    block = part.as_block(layout.bounds)
    if block.is_empty() { continue }
    for corner in [block.low, block.high] {
      if not layout.bounds.has(corner) { fail :not_in_table(copy corner[..]) }
    }

    count += layout.of_block(block).cell_count
  }

  count
}

// The positions of all the wanted cells, in order and once each, in a list with no spare room.
internal fn wanted_positions<n>(layout: Layout<n>, wanted: [Wanted<n>]) -> List<Int>
    fails WantedError {
  require n > 0
  claim succeeds == is_inside(wanted, layout.bounds)
  claim if fails :not_in_table(named) { is_stray(wanted, layout.bounds, named) }
  claim if succeeds { result.size <= wanted_volume(wanted, layout.bounds) }
  claim if succeeds { is_increasing(result) }
  claim if succeeds {
    every position in result { position >= 0 }
  }

  claim if succeeds {
    every cell: [Int; n] {
      if layout.bounds.has(cell) {
        result.has(layout.position_of(cell)) == is_wanted(wanted, cell)
      }
    }
  }

  total = count_wanted(layout, wanted)
  var positions = List<Int>(), left = total, room: i128 = 0
  for index, part in wanted {
    invariant positions.size <= wanted_volume(wanted[..index], layout.bounds)
    invariant every position in positions { position >= 0 }

    // Dropping repeats loses no cell of the parts so far.
    invariant every cell: [Int; n] {
      if layout.bounds.has(cell) {
        positions.has(layout.position_of(cell)) == is_wanted(wanted[..index], cell)
      }
    }

    block = part.as_block(layout.bounds)
    if block.is_empty() { continue }

    // Parts may overlap a great deal, so repeats are dropped whenever the list is full. It then
    // gets room for the parts that are left, up to three times the cells that are sure to be kept.
    count = i128(layout.of_block(block).cell_count)
    if count > room - positions.size {
      drop_repeats(edit positions)
      room = min(positions.size + left, 3 * max(count, positions.size))
      positions.reserve_exact(
        Int.of(room - positions.size) else panic("the wanted cells don't fit in memory")
      )
    }

    layout.add_positions(block, edit positions)
    left -= count
  }

  drop_repeats(edit positions)

  // This copies the list, which is already full unless some cell was named twice.
  if positions.size < total { positions.shrink_to_fit() }
  positions
}

fn drop_repeats(edit positions: List<Int>) {
  claim is_increasing(positions) and positions.size <= old positions.size
  claim every position: Int { positions.has(position) == (old positions).has(position) }

  if positions.size < 2 { return }
  positions.sort()
  positions.dedup()
}

internal fn Wanted.as_block<n>(self, bounds: Bounds<n>) -> Bounds<n> {
  require n > 0
  claim every cell: [Int; n] { result.has(cell) == @names(bounds, cell) }

  match self {
    :cell(cell) => Bounds { low: cell, high: cell }
    :row(row) => {
      var block = bounds
      (block.low[0], block.high[0]) = (row, row)
      block
    }
    :block(block) => block
  }
}

internal spec fn is_wanted<n>(wanted: [Wanted<n>], cell: [Int; n]) -> Bool {
  any part in wanted { part.includes(cell) }
}

spec fn Wanted.includes<n>(self, cell: [Int; n]) -> Bool {
  match self {
    :cell(named) => cell == named
    :row(row) => n > 0 and cell[0] == row
    :block(block) => block.has(cell)
  }
}

// Like `includes`, but also for a cell outside the table. A row is only as wide as the table.
spec fn Wanted.names<n>(self, bounds: Bounds<n>, cell: [Int; n]) -> Bool {
  @includes(cell)
    and (self is not :row(_)
      or every axis in 1..n { bounds.low[axis] <= cell[axis] <= bounds.high[axis] })
}

// Every cell that's asked for is in the table.
internal spec fn is_inside<n>(wanted: [Wanted<n>], bounds: Bounds<n>) -> Bool {
  every part in wanted {
    every cell: [Int; n] {
      if part.names(bounds, cell) { bounds.has(cell) }
    }
  }
}

// These are the coordinates of a cell that's asked for, and isn't in the table.
internal spec fn is_stray<n>(wanted: [Wanted<n>], bounds: Bounds<n>, coordinates: [Int]) -> Bool {
  any cell: [Int; n] {
    cell[..] == coordinates
      and not bounds.has(cell)
      and any part in wanted { part.names(bounds, cell) }
  }
}

internal spec fn wanted_volume<n>(wanted: [Wanted<n>], bounds: Bounds<n>) -> Int {
  require n > 0

  wanted.sum(part => part.as_block(bounds).volume())
}
