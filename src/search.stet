// Looks for the order in which values wait least for their readers. A plan checks the order that
// it's given, so a mistake here can't make a table unsafe.

part proofs/search

import ./bounds { Bounds }
import ./conflict {
  balanced_offsets_clash, is_balanced, is_decided, is_satisfiable, is_undecided, one_more_level,
  points_back, satisfies, satisfies_all,
}
import ./layout {
  Direction, Layout, Sweep, has_a_level, is_order, plain_order, same_lag, with_sweep,
}

// Six axes have 46,080 orders, and each further axis has at least 14 times as many. So in a table
// with more axes than this, the outer ones are chosen by a rule of thumb.
const max_searched_axes = 6

// Returns none if an Int can't count the cells. If several orders tie, this prefers lower axes on
// the outside, and ascending sweeps.
internal fn best_layout<n>(bounds: Bounds<n>, offsets: [[Int; n]]) -> Layout<n>? {
  proved require n > 0, is_satisfiable(offsets), every offset in offsets { bounds.fits(offset) }
  claim (result is none) == (bounds.volume() > Int.max_value())
  claim if result is some(layout) { works_for(layout, bounds, offsets) }
  claim if result is some(layout) and n <= max_searched_axes {
    every other: Layout<n> {
      if other.bounds == bounds and satisfies_all(other.order, offsets) {
        ring_for(layout, offsets, 1) <= ring_for(other, offsets, 1)
      }
    }
  }

  best_completion(bounds, offsets, 1, plain_order<n>(), 0)
}

// The same, among the orders that have the first axis outermost, for a ring that holds a row.
internal fn best_row_layout<n>(bounds: Bounds<n>, offsets: [[Int; n]]) -> Layout<n>? {
  proved require n > 0, is_satisfiable(offsets), every offset in offsets { bounds.fits(offset) }
  proved require offsets.all(offset => offset[0] <= 0) or offsets.all(offset => offset[0] >= 0)
  claim (result is none) == (bounds.volume() > Int.max_value())
  claim if result is some(layout) {
    works_for(layout, bounds, offsets) and layout.order[0].axis == 0
  }

  claim if result is some(layout) and n <= max_searched_axes {
    every other: Layout<n> {
      if other.bounds == bounds
          and satisfies_all(other.order, offsets)
          and other.order[0].axis == 0 {
        longest_lag_of(layout, offsets) <= ring_for(other, offsets, layout.outer_stride())
      }
    }
  }

  direction: Direction = if offsets.any(offset => offset[0] > 0) { :descending } else { :ascending }
  order = with_sweep(plain_order<n>(), 0, Sweep { axis: 0, direction })
  by_rows = try Layout.of(bounds, order)
  prove every other: Layout<n> {
    if other.bounds == bounds and satisfies_all(other.order, offsets) and other.order[0].axis == 0 {
      is_rival(other, bounds, offsets, order, 1)
    }
  } by {
    rival_is_searched(other, bounds, offsets, order, 0)
  }

  best_completion(bounds, offsets, by_rows.outer_stride(), order, 1)
}

// The best layout whose order begins with the first `level` sweeps of this one. The ring will have
// `least_ring` slots anyway, so orders that need no more than that are as good as each other.
fn best_completion<n>(
  bounds: Bounds<n>,
  offsets: [[Int; n]],
  least_ring: Int,
  order: [Sweep; n],
  level: Size,
) -> Layout<n>? {
  proved require n > 0, is_satisfiable(offsets), every offset in offsets { bounds.fits(offset) }
  proved require level <= n, is_order(order), begins_well(order, level, offsets)
  decreases n - level
  claim (result is none) == (bounds.volume() > Int.max_value())
  claim if result is some(layout) { works_for(layout, bounds, offsets) }
  claim if result is some(layout) {
    every outer in 0..level { layout.order[outer] == order[outer] }
  }

  claim if result is some(layout) and n - level <= max_searched_axes {
    every other: Layout<n> {
      if is_rival(other, bounds, offsets, order, level) {
        ring_for(layout, offsets, least_ring) <= ring_for(other, offsets, least_ring)
      }
    }
  }

  claim never panics except ["deep recursion"]

  if level == n {
    proof nothing_is_left_undecided(order, offsets)
    layout = try Layout.of(bounds, order)
    prove every other: Layout<n> {
      if is_rival(other, bounds, offsets, order, n) {
        ring_for(layout, offsets, least_ring) <= ring_for(other, offsets, least_ring)
      }
    } by {
      rival_ties(layout, other, offsets)
    }

    return layout
  }

  proof some_sweep_comes_next(order, level, offsets)
  var choices = next_sweeps(offsets, order[..level])
  if n - level > max_searched_axes {
    choices.sort_by(sweep => share_read(bounds, offsets, sweep.axis))
    choices.truncate(1)
  }

  prove not choices.is_empty()
  prove every sweep in choices { may_come_next(offsets, order[..level], sweep) }

  // Whatever sweep another working order has here, it is among the choices.
  prove every other: Layout<n> {
    if n - level <= max_searched_axes and is_rival(other, bounds, offsets, order, level) {
      choices.has(as_searched(other.order[level], offsets))
    }
  } by {
    rival_is_searched(other, bounds, offsets, order, level)
  }

  var layouts = List<Layout<n>>()
  for index, sweep in choices {
    invariant layouts.size == index
    invariant index == 0 or bounds.volume() <= Int.max_value()
    invariant every layout in layouts {
      works_for(layout, bounds, offsets)
        and every outer in 0..level { layout.order[outer] == order[outer] }
    }

    invariant if n - level <= max_searched_axes {
      every other: Layout<n> {
        if is_rival(other, bounds, offsets, order, level)
            and choices[..index].has(as_searched(other.order[level], offsets)) {
          any layout in layouts {
            ring_for(layout, offsets, least_ring) <= ring_for(other, offsets, least_ring)
          }
        }
      }
    }

    longer = with_sweep(order, level, sweep)
    proof still_begins_well(order, longer, level, offsets)
    layouts.push(try best_completion(bounds, offsets, least_ring, longer, level + 1))
  }

  least_lagging(layouts, offsets, least_ring)
}

// The first of the layouts whose ring is the shortest.
fn least_lagging<n>(layouts: [Layout<n>], offsets: [[Int; n]], least_ring: Int) -> Layout<n> {
  proved require every layout in layouts {
    every offset in offsets { layout.bounds.fits(offset) }
  }

  proved require not layouts.is_empty()
  claim layouts.has(result)
  claim every layout in layouts {
    ring_for(result, offsets, least_ring) <= ring_for(layout, offsets, least_ring)
  }

  if layouts.size == 1 { return layouts[0] }

  rings = layouts.map(layout => max(longest_lag(layout, offsets), least_ring))
  layouts[
    rings.find_min_by(ring => ring)
      else panic("offsets with no conflict always leave a sweep to choose")
  ]
}

// The sweeps that can go just inside `outer`.
fn next_sweeps<n>(offsets: [[Int; n]], outer: [Sweep]) -> List<Sweep> {
  proved require n > 0, every sweep in outer { sweep.axis < n }
  claim every sweep: Sweep { result.has(sweep) == may_come_next(offsets, outer, sweep) }
  claim never panics

  undecided = offsets.filter(offset => outer.all(sweep => offset[sweep.axis] == 0))
  var sweeps = List<Sweep>()
  for axis in 0..n {
    invariant sweeps.size <= 2 * axis
    invariant every sweep: Sweep {
      sweeps.has(sweep) == (sweep.axis < axis and may_come_next(offsets, outer, sweep))
    }

    if outer.any(sweep => sweep.axis == axis) { continue }
    if undecided.all(offset => offset[axis] <= 0) {
      sweeps.push(Sweep { axis, direction: :ascending })
    }

    // Direction makes no difference on an axis that no offset moves along.
    if undecided.all(offset => offset[axis] >= 0) and offsets.any(offset => offset[axis] != 0) {
      sweeps.push(Sweep { axis, direction: :descending })
    }
  }

  sweeps
}

// Roughly how much of the table stays in memory if this axis is the outermost.
fn share_read<n>(bounds: Bounds<n>, offsets: [[Int; n]], axis: Size) -> F64 {
  require axis < n

  reach =
    offsets.map(offset => F64(offset[axis]).abs()).max_by(distance => distance) else return 0.0
  reach / F64(bounds.extent(axis))
}

fn longest_lag<n>(layout: Layout<n>, offsets: [[Int; n]]) -> Int {
  proved require every offset in offsets { layout.bounds.fits(offset) }
  claim result == longest_lag_of(layout, offsets)

  offsets.map(offset => layout.lag(offset)).max() else 0
}

internal spec fn works_for<n>(layout: Layout<n>, bounds: Bounds<n>, offsets: [[Int; n]]) -> Bool {
  layout.bounds == bounds
    and layout.cell_count == bounds.volume()
    and satisfies_all(layout.order, offsets)
}

internal spec fn ring_for<n>(layout: Layout<n>, offsets: [[Int; n]], least_ring: Int) -> Int {
  max(longest_lag_of(layout, offsets), least_ring)
}

internal spec fn longest_lag_of<n>(layout: Layout<n>, offsets: [[Int; n]]) -> Int {
  claim every offset in offsets { layout.lag_of(offset) <= result }
  claim if offsets.is_empty() {
    result == 0
  } else {
    any offset in offsets { layout.lag_of(offset) == result }
  }

  last = offsets.last() else return 0
  if offsets.size == 1 { return layout.lag_of(last) }
  max(layout.lag_of(last), longest_lag_of(layout, offsets[..offsets.size - 1]))
}
