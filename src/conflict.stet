// Decides whether any order can satisfy some offsets.
//
// An order satisfies an offset if, on the outermost axis where the offset isn't 0, it points
// against the sweep. So an axis can go next only if the offsets that are still undecided don't
// point both ways along it. It then decides those that move along it, which only makes the other
// axes easier.

import ./layout { Sweep, is_order }

// Returns some of the offsets that no order can satisfy together, or an empty list if some order
// satisfies them all.
internal fn find_conflict<n>(offsets: [[Int; n]]) -> List<[Int; n]> {
  claim result.is_empty() or is_unsatisfiable(offsets)

  var undecided = copy offsets
  while one_way_axis(undecided) is some(axis) {
    invariant every offset in undecided { offsets.has(offset) }
    decreases undecided.size

    undecided.retain(offset => offset[axis] == 0)
  }

  prove every order: [Sweep; n] {
    if is_order(order) and not undecided.is_empty() {
      any offset in undecided { not satisfies(order, offset) }
    }
  } by {
    // What is left is balanced, since no axis goes just one way.
    no_way_through(undecided, order, 0)
  }

  undecided
}

// Finds an axis that some offsets move along, all in the same direction.
fn one_way_axis<n>(offsets: [[Int; n]]) -> Size? {
  claim if result is some(axis) {
    axis < n and any offset in offsets { offset[axis] != 0 }
  } else {
    is_balanced(offsets)
  }

  for axis in 0..n {
    if offsets.any(offset => offset[axis] < 0) != offsets.any(offset => offset[axis] > 0) {
      return axis
    }
  }

  none
}

// Whether this order writes the cell at the offset before its reader.
internal spec fn satisfies<n>(order: [Sweep; n], offset: [Int; n]) -> Bool {
  require is_order(order)

  any level in 0..n {
    points_back(order[level], offset[order[level].axis])
      and every outer in 0..level { offset[order[outer].axis] == 0 }
  }
}

spec fn points_back(sweep: Sweep, distance: Int) -> Bool {
  if sweep.direction is :ascending { distance < 0 } else { distance > 0 }
}

internal spec fn is_unsatisfiable<n>(offsets: [[Int; n]]) -> Bool {
  every order: [Sweep; n] {
    if is_order(order) {
      any offset in offsets { not satisfies(order, offset) }
    }
  }
}

// Along each axis, the offsets point both ways or not at all.
spec fn is_balanced<n>(offsets: [[Int; n]]) -> Bool {
  every axis in 0..n {
    (any offset in offsets { offset[axis] < 0 }) == (any offset in offsets { offset[axis] > 0 })
  }
}

// The outermost sweep that any balanced offset moves along has one that points ahead of it.
proof fn no_way_through<n>(offsets: [[Int; n]], order: [Sweep; n], level: Size) {
  require is_order(order), is_balanced(offsets), not offsets.is_empty(), level <= n
  require every offset in offsets {
    every outer in 0..level { offset[order[outer].axis] == 0 }
  }

  decreases n - level
  claim any offset in offsets { not satisfies(order, offset) }

  if level == n {
    // The offset is 0 on every axis, so its reader reads itself.
    prove not satisfies(order, offsets[0])
  } else if offsets.find_where(offset => points_back(order[level], -offset[order[level].axis]))
      is some(index) {
    // No outer sweep decides this offset, and this sweep has yet to reach its cell.
    prove not satisfies(order, offsets[index])
  } else {
    no_way_through(offsets, order, level + 1)
  }
}
