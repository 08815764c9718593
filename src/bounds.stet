// The cells of a table with n axes, or of a block inside one.

// The cells from `low` to `high` on each axis, with both ends included. There are none if `high` is
// below `low` on any axis.
pub data Bounds<n> { low: [Int; n], high: [Int; n] }

pub fn Bounds.has<n>(self, cell: [Int; n]) -> Bool {
  claim result == @spans(cell)

  every axis in 0..n { @low[axis] <= cell[axis] <= @high[axis] }
}

pub fn Bounds.is_empty<n>(self) -> Bool {
  claim result == not any cell: [Int; n] { @spans(cell) }

  any axis in 0..n { @high[axis] < @low[axis] }
}

// How many coordinates an axis has, if the bounds aren't empty. That can be too many for an Int.
internal fn Bounds.extent<n>(self, axis: Size) -> i128 {
  require axis < n

  i128(@high[axis]) - @low[axis] + 1
}

// Whether some two cells are this far apart. If not, the offset never leads to a read.
internal fn Bounds.fits<n>(self, offset: [Int; n]) -> Bool {
  claim result == @has_reader(offset)
  claim result == every axis in 0..n { offset[axis].abs() <= @high[axis] - @low[axis] }

  proof reader_of_short_offset(self, offset)
  every axis in 0..n { -@extent(axis) < offset[axis] < @extent(axis) }
}

// How many cells there are. That can be too many for an Int.
pub spec fn Bounds.volume<n>(self) -> Int { @partial_volume(n) }

internal spec fn Bounds.partial_volume<n>(self, axes: Int) -> Int {
  require 0 <= axes <= n
  claim result >= 0
  claim (result == 0) == any axis in 0..axes { @high[axis] < @low[axis] }

  if axes == 0 { return 1 }
  @partial_volume(axes - 1) * max(@high[axes - 1] - @low[axes - 1] + 1, 0)
}

internal proof fn block_is_no_larger<n>(bounds: Bounds<n>, block: Bounds<n>, axes: Size) {
  require bounds.has(block.low), bounds.has(block.high), axes <= n
  decreases axes
  claim block.partial_volume(axes) <= bounds.partial_volume(axes)

  if axes > 0 { block_is_no_larger(bounds, block, axes - 1) }
}

// The package's other claims call `has`, `is_empty` and `fits`, so these say what those have to
// mean. Don't write the code in terms of them, or one slip would change both.

// The cell isn't past either end of any axis.
spec fn Bounds.spans<n>(self, cell: [Int; n]) -> Bool {
  not any axis in 0..n { cell[axis] < @low[axis] or cell[axis] > @high[axis] }
}

// Some cell has another, or itself, at this offset.
spec fn Bounds.has_reader<n>(self, offset: [Int; n]) -> Bool {
  any reader: [Int; n] {
    any source: [Int; n] {
      @spans(reader)
        and @spans(source)
        and every axis in 0..n { source[axis] == reader[axis] + offset[axis] }
    }
  }
}

// An offset that's shorter than each axis joins two corners of the smallest block that holds it.
proof fn reader_of_short_offset<n>(bounds: Bounds<n>, offset: [Int; n]) {
  spec is_short = every axis in 0..n { offset[axis].abs() <= bounds.high[axis] - bounds.low[axis] }
  claim if is_short { bounds.has_reader(offset) }

  if is_short {
    prove bounds.spans(corner(bounds, offset, -1)) and bounds.spans(corner(bounds, offset, 1))
  }
}

// The lowest cell, moved by those parts of the offset that have this sign.
spec fn corner<n>(bounds: Bounds<n>, offset: [Int; n], sign: Int) -> [Int; n] {
  require sign == 1 or sign == -1
  require every axis in 0..n { offset[axis].abs() <= bounds.high[axis] - bounds.low[axis] }
  claim every axis in 0..n {
    result[axis] == bounds.low[axis] + max(sign * offset[axis], 0)
  }

  var cell = bounds.low
  for axis in 0..n { cell[axis] = bounds.low[axis] + max(sign * offset[axis], 0) }
  cell
}
