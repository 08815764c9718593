// Compares tracing with a model that keeps every value in a Map, and checks what it asks of the
// heap.

import random
import sim
import ./model {
  Shape, cells_in_order, has_order, is_wanted, moved, random_cell, random_shape, random_wanted,
  relisted,
}
import ./plan { Plan }

fn mixed(hash: Int, number: Int) -> Int { (hash * 8191 + number + 7).floor_mod(1_000_000_007) }

const unwritten = -1
const forgotten = -2

// A value depends on the answer to a read of every cell of the table, errors included.
fn hash_of_reads<n>(done: Table<Int, n>, cells: [[Int; n]]) -> Int {
  var hash = 0
  for cell in cells {
    hash = mixed(hash, done.get(cell) catch e {
      if e is :unwritten(_) { unwritten } else { forgotten }
    })
  }

  hash
}

// What `hash_of_reads` should give for each cell.
fn whole_table<n>(cells: [[Int; n]], ring_size: Int, wanted: [Wanted<n>]) -> Map<[Int; n], Int> {
  var values = Map<[Int; n], Int>()
  for turn, reader in cells {
    var hash = 0
    for at, cell in cells {
      is_lost = at < turn - ring_size and not is_wanted(wanted, cell)
      hash = mixed(hash, if is_lost { forgotten } else { values.get(cell) else unwritten })
    }

    values[reader] = hash
  }

  values
}

// A rule that depends on all that it's sure to be able to read, and on its notes of the path.
fn choose_next<n, E>(
  shape: Shape<n>,
  kept: [[Int; n]],
  cell: [Int; n],
  edit notes: Int,
  value_of: fn([Int; n]) -> Int fails E,
) -> [Int; n]? fails E {
  sources = shape.offsets.map(offset => moved(cell, offset)).filter(to => shape.bounds.has(to))
  notes = mixed(notes, value_of(cell))
  for other in sources + kept { notes = mixed(notes, value_of(other)) }
  if not sources.is_empty() and notes % 30 != 0 { return sources[notes / 30 % sources.size] }
  notes = 0
  none
}

// Short offsets make for long paths, and for many segments.
fn with_short_offsets<n>(shape: Shape<n>) -> Shape<n> {
  var offsets = copy shape.offsets
  for edit offset in offsets {
    for axis in 0..n { offset[axis] = offset[axis].sign() }
  }

  Shape { ..shape, offsets }
}

// Moves each axis so that it touches one end of Int, but for the room that `moved` needs.
fn near_ends_of_int<n>(shape: Shape<n>, edit rng: random.Rng) -> Shape<n> {
  var bounds = shape.bounds
  for axis in 0..n {
    length = bounds.high[axis] - bounds.low[axis]
    bounds.low[axis] = if rng.below(2) == 0 {
      Int.min_value() + 1
    } else {
      Int.max_value() - length - 1
    }

    bounds.high[axis] = bounds.low[axis] + length
  }

  Shape { ..shape, bounds }
}

fn expect_same_paths<n>(drawn: Shape<n>, edit rng: random.Rng) {
  shape = match rng.below(3) {
    0 => drawn
    1 => with_short_offsets(drawn)
    else => near_ends_of_int(with_short_offsets(drawn), edit rng)
  }

  if not has_order(shape.bounds, shape.offsets) { return }
  wanted = random_wanted(edit rng, shape.bounds)
  plan = Plan.new(shape.bounds, shape.offsets)
  cells = cells_in_order(shape.bounds, plan.order())
  kept = cells.filter(cell => is_wanted(wanted, cell))
  starts = List.filled_by(rng.below(5), _ => random_cell(edit rng, shape.bounds))
  values = whole_table(cells, plan.ring_size, wanted)

  var calls = List<[Int; n]>(), shown = List<[Int; n]>(), notes = 0
  traced = Traced<Int, n>.new(
    shape.bounds,
    if rng.below(2) == 0 { shape.offsets } else { relisted(edit rng, shape.offsets) },
    wanted,
    compute: (done, cell) => {
      calls.push(cell)
      hash_of_reads(done, cells)
    },
    starts: filled => {
      expect kept.all(cell => filled.get(cell) == values.get(cell))
      starts
    },
    rule: (step, cell) => {
      shown.push(cell)
      for other in cells {
        value = step.get(other) catch :forgotten(_) { continue }
        expect value == values.get(other)
      }

      choose_next(shape, kept, cell, edit notes, other => step.get(other))
    },
  )

  paths = starts.map(start => {
    var path = List<[Int; n]>(), next = some(start)
    while next is some(cell) {
      path.push(cell)
      next =
        choose_next(shape, kept, cell, edit notes, other => values.get(other) else panic("outside"))
    }

    path
  })

  expect traced.paths == paths and shown == paths.flat_map(path => path)
  expect kept.all(cell => traced.filled.get(cell) == values.get(cell))
  expect traced.filled.next_cell is none

  // A cell is worked out once in filling, and at most once for each path.
  expect calls[..cells.size] == cells
  expect cells.all(cell => calls.count(called => called == cell) <= 1 + starts.size)
}

test "a trace shows the values of a table that forgot nothing, and gives its paths" (seed: u64) {
  set_time_limit(120s)
  var rng = random.new(seed)
  expect_same_paths(random_shape<1>(edit rng, 40), edit rng)
  expect_same_paths(random_shape<2>(edit rng, 9), edit rng)
  expect_same_paths(random_shape<3>(edit rng, 4), edit rng)
}

test "the same holds with five and seven axes" {
  var rng = random.new(u64(each(0..30)))
  expect_same_paths(random_shape<5>(edit rng, 3), edit rng)
  expect_same_paths(random_shape<7>(edit rng, 2), edit rng)
}

// The starts are a drawn run of cells, or some of them, in the order of writing or against it. No
// path goes back more than half of √(N × R) turns, but it may do so from anywhere in the table.
fn expect_few_calls<n>(drawn: Shape<n>, edit rng: random.Rng) {
  shape = with_short_offsets(drawn)
  if not has_order(shape.bounds, shape.offsets) { return }
  plan = Plan.new(shape.bounds, shape.offsets)
  cells = cells_in_order(shape.bounds, plan.order())
  turns = Map.of_pairs(List.filled_by(cells.size, turn => (cells[turn], turn)))
  reach = (cells.size * plan.ring_size).isqrt() / 2

  (first, gap) = (rng.below(cells.size), 1 << rng.below(5))
  var starts = cells[first..=first + rng.below(cells.size - first)].filter(_ => rng.below(gap) == 0)
  if rng.below(2) == 0 { starts.reverse() }

  var calls = 0, paths = 0
  _ = Traced<Int, n>.new(
    shape.bounds,
    shape.offsets,
    compute: (_, _) => {
      calls += 1
      0
    },
    starts: _ => starts,
    rule: (_, cell) => {
      earliest = turns[starts[paths]] - reach
      sources = shape.offsets
        .map(offset => moved(cell, offset))
        .filter(to => turns.get(to) is some(turn) and turn >= earliest)
      if not sources.is_empty() and rng.below(20) != 0 { return sources[rng.below(sources.size)] }
      paths += 1
      none
    },
  )

  expect calls <= 4 * cells.size
}

test "any number of short paths with their starts in order take at most four times the table" (
  seed: u64,
) {
  var rng = random.new(seed)
  expect_few_calls(random_shape<1>(edit rng, 400), edit rng)
  expect_few_calls(random_shape<2>(edit rng, 40), edit rng)
  expect_few_calls(random_shape<3>(edit rng, 10), edit rng)
}

// What a trace asks of the heap for its values, apart from the wanted ones. Each path is one cell,
// and the starts are far apart, so every segment is recalled.
fn bytes_for_values(bounds: Bounds<2>, offsets: [[Int; 2]], wanted: [Wanted<2>]) -> Int {
  plan = Plan.new(bounds, offsets)
  starts = cells_in_order(bounds, plan.order()).chunks(97).map(run => run[run.size - 1])
  for_trace = sim.bytes_allocated(() => {
    _ = Traced<Int, 2>.new(
      bounds,
      offsets,
      wanted,
      (_, [i, j]) => i + j,
      _ => starts,
      (_, _) => none,
    )
  })

  for_table = sim.bytes_allocated(() => { _ = Table<Int, 2>.new(bounds, offsets, wanted) })
  for_paths = sim.bytes_allocated(() => {
    var paths = List<List<[Int; 2]>>()
    for start in copy starts {
      var path = List<[Int; 2]>()
      path.push(start)
      paths.push(path)
    }
  })

  // A list has room for at least four items.
  for_trace - for_paths - for_table + max(plan.ring_size, 4) * 8
}

test "a trace allocates for the plan's figure, and for the wanted cells just once" {
  bounds = Bounds { low: [1, 1], high: [each(41, 150), 40] }
  offsets: List<[Int; 2]> = each([[-1, 0], [0, -1]], [[0, 4]], [[40, 39], [1, -39], [1, 39]])
  wanted: List<Wanted<2>> = each([], [:block(bounds)])

  // The figure also counts the value that's being worked out, which isn't on the heap.
  expect bytes_for_values(bounds, offsets, wanted)
    == (Plan.new(bounds, offsets).traced_count() - 1) * 8
}
