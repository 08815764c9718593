// Why each cell has its own position, from 0 up to the count of cells.

part of layout

// Changing one coordinate moves a cell's position by that axis's stride for each step.
proof fn one_axis<n>(layout: Layout<n>, from: [Int; n], to: [Int; n], axis: Size) {
  require axis < n
  require every other in 0..n { other == axis or from[other] == to[other] }
  claim layout.position_of(to)
    == layout.position_of(from) + (to[axis] - from[axis]) * layout.strides[axis]

  // An importer's table with over 30 axes needs this step.
  one_term(layout, from, to, axis, n)
}

// Positions and lags are sums with a term for each axis, and changing one coordinate changes just
// its term. Left to itself, the prover tries all the terms at once, which stops at about 30.
proof fn one_term<n>(layout: Layout<n>, from: [Int; n], to: [Int; n], axis: Size, axes: Size) {
  require axis < n, axes <= n
  require every other in 0..n { other == axis or from[other] == to[other] }
  decreases axes

  spec change = if axis < axes { (to[axis] - from[axis]) * layout.strides[axis] } else { 0 }
  claim layout.partial_position(to, axes) == layout.partial_position(from, axes) + change
  claim layout.partial_lag(to, axes) == layout.partial_lag(from, axes) - change

  if axes > 0 { one_term(layout, from, to, axis, axes - 1) }
}

// Two cells that differ only in the sweeps from this level inward are less than one pass of those
// sweeps apart. If they have the same position, they're the same cell.
proof fn within_a_pass<n>(layout: Layout<n>, a: [Int; n], b: [Int; n], level: Size) {
  require level <= n, layout.bounds.has(a), layout.bounds.has(b)
  require every outer in 0..level { a[layout.order[outer].axis] == b[layout.order[outer].axis] }
  decreases n - level

  spec pass = pass_size(layout.bounds, layout.order, level)
  claim -pass < layout.position_of(b) - layout.position_of(a) < pass
  claim if layout.position_of(a) == layout.position_of(b) { a == b }
  claim if a == layout.start { layout.position_of(b) >= 0 }

  if level < n {
    axis = layout.order[level].axis
    nearer = with_coordinate(b, axis, a[axis])
    one_axis(layout, nearer, b, axis)
    within_a_pass(layout, a, nearer, level + 1)
    one_more_digit(
      if layout.order[level].direction is :ascending {
        b[axis] - a[axis]
      } else {
        a[axis] - b[axis]
      },
      layout.bounds.high[axis] - layout.bounds.low[axis] + 1,
      pass_size(layout.bounds, layout.order, level + 1),
    )
  }
}

proof fn one_more_digit(digit: Int, base: Int, unit: Int) {
  require -base < digit < base, unit >= 1
  claim unit - base * unit <= digit * unit <= base * unit - unit
  claim if digit > 0 { digit * unit >= unit }
  claim if digit < 0 { digit * unit <= -unit }
}

// Less than a pass of a sweep is some steps along its axis, and then less than a pass of the next.
proof fn whole_strides<n>(layout: Layout<n>, level: Size, turns: Int) {
  require level < n, not layout.bounds.is_empty()
  require 0 <= turns < pass_size(layout.bounds, layout.order, level)

  spec axis = layout.order[level].axis
  spec stride = layout.strides[axis]
  spec unit = pass_size(layout.bounds, layout.order, level + 1)
  claim stride != 0 and turns == turns / stride * stride + turns % stride
  claim 0 <= turns % stride < unit
  claim layout.bounds.low[axis] <= layout.start[axis] + turns / stride <= layout.bounds.high[axis]

  prove is_laid_out(layout.bounds, layout.order, level, layout.start, layout.strides)
  one_digit(turns, layout.bounds.high[axis] - layout.bounds.low[axis] + 1, unit)
}

proof fn one_digit(number: Int, base: Int, unit: Int) {
  require unit >= 1, 0 <= number < base * unit
  claim 0 <= number / unit < base and number / -unit == -(number / unit)
  claim 0 <= number % unit < unit and number % -unit == number % unit
}

internal proof fn position_in_range<n>(layout: Layout<n>, cell: [Int; n]) {
  require layout.bounds.has(cell)
  claim 0 <= layout.position_of(cell) < layout.cell_count

  within_a_pass(layout, layout.start, cell, 0)
}

internal proof fn only_cell_there<n>(layout: Layout<n>, cell: [Int; n]) {
  require layout.bounds.has(cell)
  claim 0 <= layout.position_of(cell) < layout.cell_count
  claim every other: [Int; n] {
    if layout.bounds.has(other) {
      (layout.position_of(other) == layout.position_of(cell)) == (other == cell)
    }
  } by {
    within_a_pass(layout, other, cell, 0)
  }

  position_in_range(layout, cell)
}

// No coordinate takes anything off a position, so adding one up can't overflow.
proof fn partial_position_is_small<n>(layout: Layout<n>, cell: [Int; n], axis: Size) {
  require layout.bounds.has(cell), axis < n
  decreases n - axis

  spec distance = cell[axis] - layout.start[axis]
  claim -layout.cell_count < distance < layout.cell_count
  claim 0 <= distance * layout.strides[axis] < layout.cell_count
  claim layout.partial_position(cell, axis + 1)
    == layout.partial_position(cell, axis) + distance * layout.strides[axis]
  claim layout.partial_position(cell, axis + 1) < layout.cell_count

  has_a_level(layout.order, axis)
  alone = with_coordinate(layout.start, axis, cell[axis])
  one_axis(layout, layout.start, alone, axis)
  position_in_range(layout, alone)
  prove layout.strides[axis] != 0
  if axis + 1 < n {
    partial_position_is_small(layout, cell, axis + 1)
  } else {
    position_in_range(layout, cell)
  }
}

// The cell at an offset from its reader comes the offset's lag before it.
internal proof fn lag_is_constant<n>(
  layout: Layout<n>,
  reader: [Int; n],
  offset: [Int; n],
  source: [Int; n],
) {
  require every axis in 0..n { source[axis] == reader[axis] + offset[axis] }
  claim layout.position_of(source) == layout.position_of(reader) - layout.lag_of(offset)
}

// The outermost pass visits every cell, whatever the order, and no pass is longer.
proof fn pass_within_volume<n>(bounds: Bounds<n>, order: [Sweep; n], level: Size) {
  require is_order(order), not bounds.is_empty(), level <= n
  decreases level
  claim pass_size(bounds, order, level) <= bounds.volume()
  claim if level == 0 { pass_size(bounds, order, level) == bounds.volume() }

  if level == 0 {
    pass_is_swept_volume(bounds, order, 0)
    all_axes_are_swept(bounds, order, n)
  } else {
    pass_within_volume(bounds, order, level - 1)
  }
}

// The product of the extents of those of the first few axes that are swept from this level inward.
spec fn swept_volume<n>(bounds: Bounds<n>, order: [Sweep; n], level: Int, axes: Int) -> Int {
  require 0 <= level <= n, 0 <= axes <= n
  decreases axes
  claim if level == n { result == 1 }

  if axes == 0 { return 1 }
  axis = axes - 1
  rest = swept_volume(bounds, order, level, axis)
  if any inner in level..n { order[inner].axis == axis } {
    rest * (bounds.high[axis] - bounds.low[axis] + 1)
  } else {
    rest
  }
}

proof fn pass_is_swept_volume<n>(bounds: Bounds<n>, order: [Sweep; n], level: Size) {
  require is_order(order), not bounds.is_empty(), level <= n
  decreases n - level
  claim pass_size(bounds, order, level) == swept_volume(bounds, order, level, n)

  if level < n {
    pass_is_swept_volume(bounds, order, level + 1)
    one_more_sweep(bounds, order, level, n)
  }
}

proof fn one_more_sweep<n>(bounds: Bounds<n>, order: [Sweep; n], level: Size, axes: Size) {
  require is_order(order), level < n, axes <= n
  decreases axes

  spec axis = order[level].axis
  spec inner = swept_volume(bounds, order, level + 1, axes)
  claim swept_volume(bounds, order, level, axes)
    == if axis < axes { (bounds.high[axis] - bounds.low[axis] + 1) * inner } else { inner }

  if axes > 0 { one_more_sweep(bounds, order, level, axes - 1) }
}

proof fn all_axes_are_swept<n>(bounds: Bounds<n>, order: [Sweep; n], axes: Size) {
  require is_order(order), not bounds.is_empty(), axes <= n
  decreases axes
  claim swept_volume(bounds, order, 0, axes) == bounds.partial_volume(axes)

  if axes > 0 {
    all_axes_are_swept(bounds, order, axes - 1)
    has_a_level(order, axes - 1)
  }
}

internal proof fn has_a_level<n>(order: [Sweep; n], axis: Size) {
  require is_order(order), axis < n
  claim any level in 0..n { order[level].axis == axis }
}

// An offset that only moves along the sweeps from this level inward spans less than one pass of
// them. So the outermost sweep that it moves along decides whether it points to an earlier cell.
proof fn lag_within_a_pass<n>(layout: Layout<n>, offset: [Int; n], level: Size) {
  require layout.bounds.fits(offset), level <= n, is_undecided(layout.order, level, offset)
  decreases n - level

  spec pass = pass_size(layout.bounds, layout.order, level)
  claim -pass < layout.lag_of(offset) < pass
  claim (layout.lag_of(offset) >= 1) == satisfies(layout.order, offset)

  if level < n {
    sweep = layout.order[level]
    inner = with_coordinate(offset, sweep.axis, 0)
    lag_along_one_axis(layout, inner, offset, sweep.axis)
    lag_within_a_pass(layout, inner, level + 1)
    one_more_digit(
      if sweep.direction is :ascending { offset[sweep.axis] } else { -offset[sweep.axis] },
      layout.bounds.high[sweep.axis] - layout.bounds.low[sweep.axis] + 1,
      pass_size(layout.bounds, layout.order, level + 1),
    )
    if offset[sweep.axis] == 0 {
      prove inner == offset
    } else {
      prove satisfies(layout.order, offset) == points_back(sweep, offset[sweep.axis])
    }
  } else {
    prove every axis in 0..n { offset[axis] == 0 } by { has_a_level(layout.order, axis) }
  }
}

proof fn lag_along_one_axis<n>(layout: Layout<n>, from: [Int; n], to: [Int; n], axis: Size) {
  require axis < n
  require every other in 0..n { other == axis or from[other] == to[other] }
  claim layout.lag_of(to) == layout.lag_of(from) - (to[axis] - from[axis]) * layout.strides[axis]

  // An importer's table with over 30 axes needs this step.
  one_term(layout, from, to, axis, n)
}

// An order satisfies an offset exactly when the cell at that offset is written before its reader.
internal proof fn satisfied_means_earlier<n>(layout: Layout<n>, offset: [Int; n]) {
  require layout.bounds.fits(offset)
  claim satisfies(layout.order, offset) == (layout.lag_of(offset) >= 1)

  lag_within_a_pass(layout, offset, 0)
}

// Part of an offset fits the bounds too, so adding up a lag can't overflow.
proof fn partial_lag_is_small<n>(layout: Layout<n>, offset: [Int; n], axis: Size) {
  require layout.bounds.fits(offset), axis < n
  claim -layout.cell_count < offset[axis] * layout.strides[axis] < layout.cell_count
  claim -layout.cell_count < layout.partial_lag(offset, axis + 1) < layout.cell_count

  alone = with_coordinate([0; n], axis, offset[axis])
  lag_along_one_axis(layout, [0; n], alone, axis)
  lag_within_a_pass(layout, alone, 0)
  lag_of_first_axes(layout, offset, axis + 1)
  lag_within_a_pass(layout, first_axes(offset, axis + 1), 0)
}

proof fn lag_of_first_axes<n>(layout: Layout<n>, offset: [Int; n], axes: Size) {
  require axes <= n
  decreases axes
  claim layout.lag_of(first_axes(offset, axes)) == layout.partial_lag(offset, axes)

  if axes > 0 {
    lag_of_first_axes(layout, offset, axes - 1)
    lag_along_one_axis(layout, first_axes(offset, axes - 1), first_axes(offset, axes), axes - 1)
  }
}

// The offset, with 0 on every axis after the first few.
spec fn first_axes<n>(offset: [Int; n], axes: Size) -> [Int; n] {
  claim every axis in 0..n {
    result[axis] == if axis < axes { offset[axis] } else { 0 }
  }

  var part = offset
  for axis in 0..n {
    part[axis] = if axis < axes { offset[axis] } else { 0 }
  }

  part
}

// The direction of a sweep makes no difference to an offset that doesn't move along it.
internal proof fn same_lag<n>(a: Layout<n>, b: Layout<n>, offset: [Int; n]) {
  require a.bounds == b.bounds, a.bounds.fits(offset)
  require every level in 0..n { a.order[level].axis == b.order[level].axis }
  require every level in 0..n {
    a.order[level].direction == b.order[level].direction or offset[a.order[level].axis] == 0
  }

  claim a.lag_of(offset) == b.lag_of(offset)

  prove every level in 0..n {
    offset[a.order[level].axis] == 0
      or a.strides[a.order[level].axis] == b.strides[a.order[level].axis]
  } by {
    same_pass_size(a.bounds, a.order, b.order, level + 1)
  }

  prove every axis in 0..n {
    offset[axis] * a.strides[axis] == offset[axis] * b.strides[axis]
  } by {
    has_a_level(a.order, axis)
  }
}

proof fn same_pass_size<n>(bounds: Bounds<n>, a: [Sweep; n], b: [Sweep; n], level: Size) {
  require is_order(a), is_order(b), not bounds.is_empty(), level <= n
  require every any_level in 0..n { a[any_level].axis == b[any_level].axis }
  decreases n - level
  claim pass_size(bounds, a, level) == pass_size(bounds, b, level)

  if level < n { same_pass_size(bounds, a, b, level + 1) }
}

// A block's cells are written in the same order as they're numbered by themselves.
internal proof fn block_keeps_order<n>(layout: Layout<n>, inner: Layout<n>, cell: [Int; n]) {
  require layout.bounds.has(inner.bounds.low), layout.bounds.has(inner.bounds.high)
  require inner.order == layout.order, inner.bounds.has(cell)
  claim every other: [Int; n] {
    if inner.bounds.has(other) {
      (inner.position_of(other) < inner.position_of(cell))
        == (layout.position_of(other) < layout.position_of(cell))
    }
  } by {
    same_order_from(layout, inner, other, cell, 0)
  }
}

proof fn same_order_from<n>(
  layout: Layout<n>,
  inner: Layout<n>,
  a: [Int; n],
  b: [Int; n],
  level: Size,
) {
  require inner.order == layout.order, level <= n
  require layout.bounds.has(a), layout.bounds.has(b), inner.bounds.has(a), inner.bounds.has(b)
  require every outer in 0..level { a[layout.order[outer].axis] == b[layout.order[outer].axis] }
  decreases n - level
  claim (inner.position_of(a) < inner.position_of(b))
    == (layout.position_of(a) < layout.position_of(b))

  if level == n {
    prove every axis in 0..n { a[axis] == b[axis] } by { has_a_level(layout.order, axis) }
    prove a == b
  } else if a[layout.order[level].axis] == b[layout.order[level].axis] {
    same_order_from(layout, inner, a, b, level + 1)
  } else {
    first_difference_decides(layout, a, b, level)
    first_difference_decides(inner, a, b, level)
  }
}

// The outermost sweep on which two cells differ decides which comes first.
proof fn first_difference_decides<n>(layout: Layout<n>, a: [Int; n], b: [Int; n], level: Size) {
  require level < n, layout.bounds.has(a), layout.bounds.has(b)
  require every outer in 0..level { a[layout.order[outer].axis] == b[layout.order[outer].axis] }
  require a[layout.order[level].axis] != b[layout.order[level].axis]

  spec axis = layout.order[level].axis
  spec steps = if layout.order[level].direction is :ascending {
    b[axis] - a[axis]
  } else {
    a[axis] - b[axis]
  }

  claim (layout.position_of(a) < layout.position_of(b)) == (steps > 0)

  nearer = with_coordinate(b, axis, a[axis])
  one_axis(layout, nearer, b, axis)
  within_a_pass(layout, a, nearer, level + 1)
  one_more_digit(
    steps,
    layout.bounds.high[axis] - layout.bounds.low[axis] + 1,
    pass_size(layout.bounds, layout.order, level + 1),
  )
}

// With the first axis outermost, a row is one pass of the other sweeps.
internal proof fn rows_are_runs<n>(layout: Layout<n>) {
  require n > 0, layout.order[0].axis == 0
  claim layout.has_rows_in_runs(layout.outer_stride())

  prove every a: [Int; n] {
    every b: [Int; n] {
      if layout.bounds.has(a) and layout.bounds.has(b) {
        if a[0] == b[0] {
          layout.position_of(b) - layout.position_of(a) < layout.outer_stride()
        } else {
          (layout.position_of(a) < layout.position_of(b))
            == ((a[0] < b[0]) == (layout.order[0].direction is :ascending))
        }
      }
    }
  } by {
    if a[0] == b[0] {
      within_a_pass(layout, a, b, 1)
    } else {
      first_difference_decides(layout, a, b, 0)
    }
  }
}

// A pass is a pass of the next sweep for each coordinate. This is for any level, since at a known
// one the prover multiplies out all the axes, which is slow for an importer's table with 62.
proof fn inner_pass<n>(bounds: Bounds<n>, order: [Sweep; n], level: Size) {
  require is_order(order), not bounds.is_empty(), level < n

  spec extent = bounds.high[order[level].axis] - bounds.low[order[level].axis] + 1
  claim pass_size(bounds, order, level + 1) == pass_size(bounds, order, level) / extent
  claim pass_size(bounds, order, level + 1) <= pass_size(bounds, order, level)
}
