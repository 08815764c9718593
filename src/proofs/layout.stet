// Why each cell has its own position, from 0 up to the count of cells.

part of layout

// Changing one coordinate moves a cell's position by that axis's stride for each step.
proof fn one_axis<n>(layout: Layout<n>, from: [Int; n], to: [Int; n], axis: Size) {
  require axis < n
  require every other in 0..n { other == axis or from[other] == to[other] }
  claim layout.position_of(to)
    == layout.position_of(from) + (to[axis] - from[axis]) * layout.strides[axis]
}

// Two cells that differ only in the sweeps from this level inward are less than one pass of those
// sweeps apart. If they have the same position, they're the same cell.
proof fn within_a_pass<n>(layout: Layout<n>, a: [Int; n], b: [Int; n], level: Size) {
  require level <= n, layout.bounds.has(a), layout.bounds.has(b)
  require every outer in 0..level { a[layout.order[outer].axis] == b[layout.order[outer].axis] }
  decreases n - level

  spec pass = pass_size(layout.bounds, layout.order, level)
  claim -pass < layout.position_of(b) - layout.position_of(a) < pass
  claim if layout.position_of(a) == layout.position_of(b) { a == b }
  claim if a == layout.start { layout.position_of(b) >= 0 }

  if level < n {
    axis = layout.order[level].axis
    nearer = with_coordinate(b, axis, a[axis])
    one_axis(layout, nearer, b, axis)
    within_a_pass(layout, a, nearer, level + 1)
    one_more_digit(
      if layout.order[level].direction is :ascending {
        b[axis] - a[axis]
      } else {
        a[axis] - b[axis]
      },
      layout.bounds.high[axis] - layout.bounds.low[axis] + 1,
      pass_size(layout.bounds, layout.order, level + 1),
    )
  }
}

proof fn one_more_digit(digit: Int, base: Int, unit: Int) {
  require -base < digit < base, unit >= 1
  claim unit - base * unit <= digit * unit <= base * unit - unit
  claim if digit > 0 { digit * unit >= unit }
  claim if digit < 0 { digit * unit <= -unit }
}

internal proof fn position_in_range<n>(layout: Layout<n>, cell: [Int; n]) {
  require layout.bounds.has(cell)
  claim 0 <= layout.position_of(cell) < layout.cell_count

  within_a_pass(layout, layout.start, cell, 0)
}

internal proof fn positions_differ<n>(layout: Layout<n>, a: [Int; n], b: [Int; n]) {
  require layout.bounds.has(a), layout.bounds.has(b)
  claim (layout.position_of(a) == layout.position_of(b)) == (a == b)

  within_a_pass(layout, a, b, 0)
}

// The cell at an offset from its reader comes the offset's lag before it.
internal proof fn lag_is_constant<n>(
  layout: Layout<n>,
  reader: [Int; n],
  offset: [Int; n],
  source: [Int; n],
) {
  require every axis in 0..n { source[axis] == reader[axis] + offset[axis] }
  claim layout.position_of(source) == layout.position_of(reader) - layout.lag_of(offset)
}

proof fn never_before_start<n>(layout: Layout<n>, axis: Size, at: Int) {
  require axis < n, not layout.bounds.is_empty()
  require layout.bounds.low[axis] <= at <= layout.bounds.high[axis]
  claim (at - layout.start[axis]) * layout.strides[axis] >= 0
}
