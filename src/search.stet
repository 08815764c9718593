// Looks for the order in which values wait least for their readers. A plan checks the order that
// it's given, so a mistake here can't make a table unsafe.

import ./bounds { Bounds }
import ./layout { Layout, Sweep }

// Six axes have 46,080 orders, and each further axis has at least 14 times as many. So in a table
// with more axes than this, the outer ones are chosen by a rule of thumb.
const max_searched_axes = 6

// The offsets have to fit the bounds, and have no conflict. Returns none if an Int can't count the
// cells. If several orders tie, this prefers lower axes on the outside, and ascending sweeps.
internal fn best_layout<n>(bounds: Bounds<n>, offsets: [[Int; n]]) -> Layout<n>? {
  claim if result is some(layout) {
    layout.bounds == bounds and layout.cell_count == bounds.volume()
  }

  claim (result is none) == (bounds.volume() > Int.max_value())

  best_completion(bounds, offsets, [Sweep { axis: 0, direction: :ascending }; n], 0)
}

// The best layout whose order begins with the first `level` sweeps of this one.
fn best_completion<n>(
  bounds: Bounds<n>,
  offsets: [[Int; n]],
  order: [Sweep; n],
  level: Size,
) -> Layout<n>? {
  require n > 0, level <= n
  decreases n - level
  claim if result is some(layout) {
    layout.bounds == bounds and layout.cell_count == bounds.volume()
  }

  claim (result is none) == (bounds.volume() > Int.max_value())

  if level == n { return Layout.of(bounds, order) }

  var choices = next_sweeps(offsets, order[..level])
  if n - level > max_searched_axes {
    choices.sort_by(sweep => share_read(bounds, offsets, sweep.axis))
    choices.truncate(1)
  }

  var layouts = List<Layout<n>>()
  for sweep in choices {
    var longer = order
    longer[level] = sweep
    layouts.push(try best_completion(bounds, offsets, longer, level + 1))
  }

  layouts.min_by(layout => longest_lag(layout, offsets))
    else panic("offsets with no conflict always leave a sweep to choose")
}

// The sweeps that can go just inside `outer`.
fn next_sweeps<n>(offsets: [[Int; n]], outer: [Sweep]) -> List<Sweep> {
  require n > 0

  undecided = offsets.filter(offset => outer.all(sweep => offset[sweep.axis] == 0))
  var sweeps = List<Sweep>()
  for axis in 0..n {
    if outer.any(sweep => sweep.axis == axis) { continue }
    if undecided.all(offset => offset[axis] <= 0) {
      sweeps.push(Sweep { axis, direction: :ascending })
    }

    // Direction makes no difference on an axis that no offset moves along.
    if undecided.all(offset => offset[axis] >= 0) and offsets.any(offset => offset[axis] != 0) {
      sweeps.push(Sweep { axis, direction: :descending })
    }
  }

  sweeps
}

// Roughly how much of the table stays in memory if this axis is the outermost.
fn share_read<n>(bounds: Bounds<n>, offsets: [[Int; n]], axis: Size) -> F64 {
  require axis < n

  reach =
    offsets.map(offset => F64(offset[axis]).abs()).max_by(distance => distance) else return 0.0
  reach / F64(bounds.extent(axis))
}

fn longest_lag<n>(layout: Layout<n>, offsets: [[Int; n]]) -> Int {
  offsets.map(offset => layout.lag(offset)).max() else 0
}
