// The cells of a table with n axes, or of a block inside one.

// The cells from `low` to `high` on each axis, with both ends included. There are none if `high` is
// below `low` on any axis.
pub data Bounds<n> { low: [Int; n], high: [Int; n] }

pub fn Bounds.has<n>(self, cell: [Int; n]) -> Bool {
  every axis in 0..n { @low[axis] <= cell[axis] <= @high[axis] }
}

pub fn Bounds.is_empty<n>(self) -> Bool {
  any axis in 0..n { @high[axis] < @low[axis] }
}

// How many coordinates an axis has, if the bounds aren't empty. That can be too many for an Int.
internal fn Bounds.extent<n>(self, axis: Size) -> i128 {
  require axis < n

  i128(@high[axis]) - @low[axis] + 1
}

// Whether some two cells are this far apart. If not, the offset never leads to a read.
internal fn Bounds.fits<n>(self, offset: [Int; n]) -> Bool {
  every axis in 0..n { -@extent(axis) < offset[axis] < @extent(axis) }
}
