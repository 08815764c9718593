// Why offsets have an order, unless some of them are balanced.

part of conflict

// The offset doesn't move along any of the sweeps outside this level.
internal spec fn is_undecided<n>(order: [Sweep; n], level: Int, offset: [Int; n]) -> Bool {
  require is_order(order), 0 <= level <= n

  every outer in 0..level { offset[order[outer].axis] == 0 }
}

// The sweeps outside this level satisfy the offset, whatever the others are.
internal spec fn is_decided<n>(order: [Sweep; n], level: Int, offset: [Int; n]) -> Bool {
  require is_order(order), 0 <= level <= n

  any outer in 0..level {
    points_back(order[outer], offset[order[outer].axis]) and is_undecided(order, outer, offset)
  }
}

internal proof fn one_more_level<n>(
  order: [Sweep; n],
  longer: [Sweep; n],
  level: Int,
  offset: [Int; n],
) {
  require is_order(order), is_order(longer), 0 <= level < n
  require every outer in 0..level { longer[outer] == order[outer] }

  spec distance = offset[longer[level].axis]
  claim is_undecided(longer, level + 1, offset)
    == (is_undecided(order, level, offset) and distance == 0)
  claim is_decided(longer, level + 1, offset)
    == (is_decided(order, level, offset)
      or (is_undecided(order, level, offset) and points_back(longer[level], distance)))
}

internal proof fn balanced_offsets_clash<n>(balanced: [[Int; n]], offsets: [[Int; n]]) {
  require is_balanced(balanced), not balanced.is_empty()
  require every offset in balanced { offsets.has(offset) }
  claim not is_satisfiable(offsets)

  prove every order: [Sweep; n] {
    if is_order(order) {
      any offset in balanced { not satisfies(order, offset) }
    }
  } by {
    no_way_through(balanced, order, 0)
  }
}

// The outermost sweep that any balanced offset moves along has one that points ahead of it.
proof fn no_way_through<n>(offsets: [[Int; n]], order: [Sweep; n], level: Size) {
  require is_order(order), is_balanced(offsets), not offsets.is_empty(), level <= n
  require every offset in offsets {
    every outer in 0..level { offset[order[outer].axis] == 0 }
  }

  decreases n - level
  claim any offset in offsets { not satisfies(order, offset) }

  if level == n {
    // The offset is 0 on every axis, so its reader reads itself.
    prove not satisfies(order, offsets[0])
  } else if offsets.find_where(offset => points_back(order[level], -offset[order[level].axis]))
      is some(index) {
    // No outer sweep decides this offset, and this sweep has yet to reach its cell.
    prove not satisfies(order, offsets[index])
  } else {
    // This lemma keeps the proof short enough for an importer's table with 20 axes.
    none_moves_along(offsets, order[level])
    no_way_through(offsets, order, level + 1)
  }
}

// If no offset points ahead of a sweep, then by balance none points back either.
proof fn none_moves_along<n>(offsets: [[Int; n]], sweep: Sweep) {
  require sweep.axis < n, is_balanced_along(offsets, sweep.axis)
  require every offset in offsets { not points_back(sweep, -offset[sweep.axis]) }
  claim every offset in offsets { offset[sweep.axis] == 0 }
}

// An order that satisfies some offsets satisfies any list that's drawn from them.
internal proof fn fewer_offsets_are_satisfiable<n>(fewer: [[Int; n]], offsets: [[Int; n]]) {
  require every offset in fewer { offsets.has(offset) }
  claim if is_satisfiable(offsets) { is_satisfiable(fewer) }
}
