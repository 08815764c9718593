// Checks that a path is quick and right for drawn lists of offsets. Each trace should take a
// fraction of a second, and would take minutes if its time grew with offsets times steps.

import folded { Bounds, Traced }
import random
import ./support/timing { expect_quick }

const rows = 400_000

fn main() {
  var rng = random.new(1)
  for _ in 0..6 {
    check_drawn_path<1>(edit rng)
    check_drawn_path<2>(edit rng)
    check_drawn_path<3>(edit rng)
  }
}

// The path takes a few offsets, or hundreds. The list has 400,000 more, which may be repeats or all
// differ, and some of which are too long to have a reader.
fn check_drawn_path<n>(edit rng: random.Rng) {
  require n > 0

  var high = [1; n]
  high[0] = rows
  variety = 1 << rng.below(11)
  var path: List<[Int; n]> = [high]
  var taken = Set<[Int; n]>()
  while path[path.size - 1][0] >= variety {
    var next = path[path.size - 1], offset = [0; n]
    offset[0] = if rng.below(variety) == 0 { -1 - rng.below(variety) } else { -1 }
    for axis in 1..n { offset[axis] = rng.below(2) - next[axis] }
    for axis in 0..n { next[axis] += offset[axis] }
    taken.add(offset)
    path.push(next)
  }

  spread = if rng.below(2) == 0 { 3 } else { 2 * rows }
  var offsets = List.filled_by(rows, _ => {
    var offset = [0; n]
    offset[0] = -1 - variety - rng.below(spread)
    offset
  })

  offsets.extend(taken.keys())
  for listing in ["last", "first", "shuffled"] {
    expect_quick("{n} axes, with the path's {taken.size} offsets {listing}", () => {
      check_path(Bounds { low: [0; n], high }, offsets, path)
    })

    if listing == "last" { offsets.reverse() } else { rng.shuffle(edit offsets) }
  }
}

fn check_path<n>(bounds: Bounds<n>, offsets: [[Int; n]], path: [[Int; n]]) {
  require n > 0

  var steps = 0
  traced = Traced<Int, n>.new(
    bounds,
    offsets,
    compute: (_, cell) => cell[0],
    starts: _ => [path[0]],
    rule: (_, _) => {
      steps += 1
      path.get(steps)
    },
  )

  if traced.paths[0] != path { panic("the path is wrong") }
}
