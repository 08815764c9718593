// Why the search never meets a dead end, if the offsets have an order, and why the orders
// that it skips are no better.

part of search

// No offset points ahead of the sweeps outside this level.
spec fn begins_well<n>(order: [Sweep; n], level: Int, offsets: [[Int; n]]) -> Bool {
  require is_order(order), 0 <= level <= n

  every offset in offsets {
    is_decided(order, level, offset) or is_undecided(order, level, offset)
  }
}

spec fn may_come_next<n>(offsets: [[Int; n]], outer: [Sweep], sweep: Sweep) -> Bool {
  require every earlier in outer { earlier.axis < n }

  sweep.axis < n
    and (every earlier in outer { earlier.axis != sweep.axis })
    and (sweep.direction is :ascending or any offset in offsets { offset[sweep.axis] != 0 })
    and every offset in offsets {
      if every earlier in outer { offset[earlier.axis] == 0 } {
        not points_back(sweep, -offset[sweep.axis])
      }
    }
}

// If every axis that's left were read both ways, the undecided offsets would clash.
proof fn some_sweep_comes_next<n>(order: [Sweep; n], level: Size, offsets: [[Int; n]]) {
  require is_order(order), level < n, is_satisfiable(offsets)
  claim any sweep: Sweep { may_come_next(offsets, order[..level], sweep) }

  undecided = offsets.filter(offset => is_undecided(order, level, offset))
  if undecided.is_empty() {
    prove may_come_next(offsets, order[..level], Sweep {
      axis: order[level].axis,
      direction: :ascending,
    })
  } else if is_balanced(undecided) {
    balanced_offsets_clash(undecided, offsets)
  } else {
    prove every axis in 0..n {
      if (any offset in undecided { offset[axis] < 0 })
          != (any offset in undecided { offset[axis] > 0 }) {
        may_come_next(offsets, order[..level], Sweep { axis, direction: :ascending })
          or may_come_next(offsets, order[..level], Sweep { axis, direction: :descending })
      }
    }
  }
}

proof fn still_begins_well<n>(
  order: [Sweep; n],
  longer: [Sweep; n],
  level: Size,
  offsets: [[Int; n]],
) {
  require is_order(order), is_order(longer), level < n, begins_well(order, level, offsets)
  require every outer in 0..level { longer[outer] == order[outer] }
  require may_come_next(offsets, order[..level], longer[level])
  claim begins_well(longer, level + 1, offsets)
}

// Only an offset of all zeros would be, and no order satisfies that.
proof fn nothing_is_left_undecided<n>(order: [Sweep; n], offsets: [[Int; n]]) {
  require is_order(order), begins_well(order, n, offsets), is_satisfiable(offsets)
  claim satisfies_all(order, offsets)

  if offsets.find_where(offset => is_undecided(order, n, offset)) is some(index) {
    prove every axis in 0..n { offsets[index][axis] == 0 } by { has_a_level(order, axis) }
    balanced_offsets_clash(offsets[index..index + 1], offsets)
  }
}

// The search only tries an axis that no offset moves along in one direction.
spec fn as_searched<n>(sweep: Sweep, offsets: [[Int; n]]) -> Sweep {
  require sweep.axis < n

  if any offset in offsets { offset[sweep.axis] != 0 } {
    sweep
  } else {
    Sweep { axis: sweep.axis, direction: :ascending }
  }
}

// Another layout that works, and that begins with the first `level` sweeps of this order.
spec fn is_rival<n>(
  other: Layout<n>,
  bounds: Bounds<n>,
  offsets: [[Int; n]],
  order: [Sweep; n],
  level: Int,
) -> Bool {
  require 0 <= level <= n

  other.bounds == bounds
    and satisfies_all(other.order, offsets)
    and every outer in 0..level { as_searched(other.order[outer], offsets) == order[outer] }
}

proof fn rival_is_searched<n>(
  other: Layout<n>,
  bounds: Bounds<n>,
  offsets: [[Int; n]],
  order: [Sweep; n],
  level: Size,
) {
  require is_order(order), level < n, is_rival(other, bounds, offsets, order, level)
  claim may_come_next(offsets, order[..level], as_searched(other.order[level], offsets))
}

proof fn rival_ties<n>(layout: Layout<n>, other: Layout<n>, offsets: [[Int; n]]) {
  require is_rival(other, layout.bounds, offsets, layout.order, n)
  require every offset in offsets { layout.bounds.fits(offset) }
  claim longest_lag_of(layout, offsets) == longest_lag_of(other, offsets)

  prove every offset in offsets { layout.lag_of(offset) == other.lag_of(offset) } by {
    same_lag(layout, other, offset)
  }
}
