// Decides whether any order can satisfy some offsets.
//
// An order satisfies an offset if, on the outermost axis where the offset isn't 0, it points
// against the sweep. So an axis can go next only if the offsets that are still undecided don't
// point both ways along it. It then decides those that move along it, which only makes the other
// axes easier.

part proofs/conflict

import ./layout { Sweep, has_a_level, is_order, plain_order, with_sweep }

// Returns some of the offsets that no order can satisfy together, or an empty list if some order
// satisfies them all.
internal fn find_conflict<n>(offsets: [[Int; n]]) -> List<[Int; n]> {
  claim result.is_empty() == is_satisfiable(offsets)
  claim every offset in result { offsets.has(offset) }
  claim result.is_empty() or not is_satisfiable(result)

  // The proof makes an order of the axes that are found, from the outside in.
  spec var order = plain_order<n>()
  spec var level = 0
  var undecided = copy offsets
  while one_way_axis(undecided) is some(axis) {
    invariant is_order(order) and 0 <= level <= n
    invariant every offset in undecided {
      offsets.has(offset) and is_undecided(order, level, offset)
    }

    invariant every offset in offsets { undecided.has(offset) or is_decided(order, level, offset) }
    decreases undecided.size

    spec sweep = Sweep {
      axis,
      direction: if undecided.any(offset => offset[axis] < 0) { :ascending } else { :descending },
    }

    proof has_a_level(order, axis)
    spec longer = with_sweep(order, level, sweep)
    prove every offset in offsets {
      is_decided(longer, level + 1, offset)
          == (is_decided(order, level, offset)
            or (is_undecided(order, level, offset) and points_back(sweep, offset[axis])))
        and is_undecided(longer, level + 1, offset)
          == (is_undecided(order, level, offset) and offset[axis] == 0)
    } by {
      one_more_level(order, longer, level, offset)
    }

    spec order = longer
    spec level += 1
    undecided.retain(offset => offset[axis] == 0)
  }

  proof {
    if undecided.is_empty() {
      prove satisfies_all(order, offsets)
    } else {
      // What is left is balanced, since no axis goes just one way.
      balanced_offsets_clash(undecided, undecided)
      balanced_offsets_clash(undecided, offsets)
    }
  }

  undecided
}

// Finds an axis that some offsets move along, all in the same direction.
fn one_way_axis<n>(offsets: [[Int; n]]) -> Size? {
  claim if result is some(axis) {
    axis < n
      and (any offset in offsets { offset[axis] < 0 })
        != (any offset in offsets { offset[axis] > 0 })
  } else {
    is_balanced(offsets)
  }

  for axis in 0..n {
    if offsets.any(offset => offset[axis] < 0) != offsets.any(offset => offset[axis] > 0) {
      return axis
    }
  }

  none
}

// Whether this order writes the cell at the offset before its reader.
internal spec fn satisfies<n>(order: [Sweep; n], offset: [Int; n]) -> Bool {
  require is_order(order)

  any level in 0..n {
    points_back(order[level], offset[order[level].axis])
      and every outer in 0..level { offset[order[outer].axis] == 0 }
  }
}

internal spec fn points_back(sweep: Sweep, distance: Int) -> Bool {
  if sweep.direction is :ascending { distance < 0 } else { distance > 0 }
}

internal spec fn satisfies_all<n>(order: [Sweep; n], offsets: [[Int; n]]) -> Bool {
  is_order(order) and every offset in offsets { satisfies(order, offset) }
}

internal spec fn is_satisfiable<n>(offsets: [[Int; n]]) -> Bool {
  any order: [Sweep; n] { satisfies_all(order, offsets) }
}

internal spec fn is_balanced<n>(offsets: [[Int; n]]) -> Bool {
  every axis in 0..n { is_balanced_along(offsets, axis) }
}

// The offsets point both ways along the axis, or not at all.
internal spec fn is_balanced_along<n>(offsets: [[Int; n]], axis: Int) -> Bool {
  opaque

  require 0 <= axis < n

  (any offset in offsets { offset[axis] < 0 }) == (any offset in offsets { offset[axis] > 0 })
}
