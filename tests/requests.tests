// Asking for more cells, in worked examples and then against a model.

import folded { Bounds, RequestError, Table, Traced, Wanted }
import random
import /src/model {
  Shape, cells_in_order, has_order, is_wanted, random_cell, random_shape, random_wanted,
}

fn grid(wanted: [Wanted<2>] = []) -> Table<Int, 2> {
  Table<Int, 2>.new(Bounds { low: [0, 0], high: [4, 2] }, [[-1, 0], [0, -1]], wanted)
}

fn count_paths(done: Table<Int, 2>, cell: [Int; 2]) -> Int {
  [i, j] = cell
  if i == 0 or j == 0 { 1 } else { done.get([i - 1, j]) + done.get([i, j - 1]) }
}

// The grid just after this cell was written.
fn grid_after(last: [Int; 2], wanted: [Wanted<2>] = []) -> Table<Int, 2> {
  var paths = grid(wanted)
  while paths.next_cell is some(cell) {
    paths.set(cell, count_paths(paths, cell))
    if cell == last { break }
  }

  paths
}

test "a row can be asked for before any write" {
  var paths = grid()
  paths.ask_for([:row(1)])
  paths.fill(count_paths)
  expect List.filled_by(3, j => paths.get([1, j])) == [1, 2, 3]
  expect paths.get([2, 1]) fails :forgotten(_)
  expect paths.stored_count() == 6
}

test "one request can name cells that are written and cells that aren't" {
  var paths = grid_after([2, 1])
  paths.ask_for([:cell([2, 1]), :block(Bounds { low: [3, 0], high: [3, 1] })])
  paths.fill(count_paths)
  expect paths.get([2, 1]) == 3 and paths.get([3, 0]) == 1 and paths.get([3, 1]) == 4
  expect paths.get([2, 2]) fails :forgotten(_)
  expect paths.stored_count() == 6
}

test "cells that were wanted stay wanted, and one that's named again is held once" {
  var paths = grid_after([2, 0], [:cell([0, 1]), :cell([3, 2])])
  paths.ask_for([:cell([1, 2]), :cell([3, 2]), :cell([1, 2])])
  paths.fill(count_paths)
  expect paths.get([0, 1]) == 1 and paths.get([1, 2]) == 3 and paths.get([3, 2]) == 10
  expect paths.stored_count() == 6
}

test "a request that reaches outside the table keeps none of its cells" {
  var paths = grid()
  expect paths.ask_for([:cell([1, 1]), :cell([5, 0])]) fails :not_in_table([5, 0])
  paths.ask_for([])
  paths.fill(count_paths)
  expect paths.get([1, 1]) fails :forgotten(_)
  expect paths.stored_count() == 3
}

test "a request changes only the table that was asked" {
  var original = grid_after([1, 1])
  var asked = copy original
  asked.ask_for([:cell([1, 1])])
  original.fill(count_paths)
  asked.fill(count_paths)
  expect asked.get([1, 1]) == 2
  expect original.get([1, 1]) fails :forgotten(_)
}

test "a row can be asked for in a table that's filled from the bottom up" {
  text = "character"
  var lengths = Table<Int, 2>.new(Bounds { low: [0, 0], high: [8, 8] }, [[1, 0], [0, -1], [1, -1]])
  while lengths.next_cell is some([i, j]) {
    length = if i >= j {
      Int(i == j)
    } else if text[i] == text[j] {
      lengths.get([i + 1, j - 1]) + 2
    } else {
      max(lengths.get([i + 1, j]), lengths.get([i, j - 1]))
    }

    lengths.set([i, j], length)
    if [i, j] == [2, 8] { lengths.ask_for([:row(2)]) }
  }

  expect List.filled_by(9, j => lengths.get([2, j])) == [0, 0, 1, 1, 3, 3, 3, 3, 3]
  expect lengths.get([3, 8]) fails :forgotten(_)
  expect lengths.stored_count() == 19
}

test "a table can be asked 100,000 times" {
  var doubles = Table<Int, 1>.new(Bounds { low: [0], high: [999_999] }, [[-1]])
  while doubles.next_cell is some([i]) {
    doubles.set([i], 2 * i)
    if i % 10 == 0 { doubles.ask_for([:cell([i])]) }
  }

  expect doubles.get([500_000]) == 1_000_000
  expect doubles.get([500_001]) fails :forgotten(_)
  expect doubles.stored_count() == 100_001
}

test "a request for a forgotten cell keeps none of its cells" {
  var paths = grid_after([2, 1], [:cell([1, 0])])
  expect paths.ask_for([:row(3), :row(1)]) fails :already_forgotten([1, 1])
  paths.fill(count_paths)
  expect paths.get(each([1, 2], [3, 0])) fails :forgotten(_)
  expect paths.stored_count() == 4
  expect "{RequestError.already_forgotten([1, 1])}"
    == "can't keep [1, 1], which has been forgotten already"
}

test "a request that failed isn't taken for one that succeeded" {
  // Only the wide table's rows are long enough to be remembered.
  var numbers = Table<Int, 2>.by_rows(Bounds { low: [0, 0], high: [4, 99] }, [[-1, 0], [0, -1]])
  if each(false, true) { numbers = grid() }
  expect numbers.ask_for([:row(1), :cell([5, 0])]) fails :not_in_table([5, 0])
  numbers.fill((_, [i, j]) => i + j)
  for _ in 0..2 {
    expect numbers.ask_for([:row(1)]) fails :already_forgotten([1, 0])
  }
}

test "a request with both faults is refused for reaching outside" {
  var paths = grid_after([2, 1])
  expect paths.ask_for([:row(0), :row(5)]) fails :not_in_table([5, 0])
}

test "a forgotten cell is found in a block that wouldn't fit in memory" {
  bounds = Bounds { low: [0], high: [1 << 60] }
  var numbers = Table<Int, 1>.new(bounds, [[-1]], [:cell([0])])
  for i in 0..3 { numbers.set([i], i) }
  unwritten = Bounds { low: [3], high: bounds.high }
  expect numbers.ask_for([:block(unwritten), :block(bounds)]) fails :already_forgotten([1])
}

unique type Token { number: Int }

test "a table can be asked for values that can't be copied" {
  var tokens = Table<Token, 1>.new(Bounds { low: [0], high: [5] }, [[-1]])
  tokens.set([0], Token { number: 70 })
  tokens.ask_for([:cell([0]), :cell([2])])
  tokens.fill((_, [i]) => Token { number: i })
  expect tokens.get([0]).number == 70 and tokens.get([2]).number == 2
}

test "a requested cell whose value is none isn't taken for a forgotten one" {
  var scores = Table<Int?, 1>.new(Bounds { low: [0], high: [5] }, [[-1]])
  scores.ask_for([:cell([1])])
  scores.fill((_, _) => none)
  expect scores.get([1]) is none
  expect scores.get([2]) fails :forgotten(_)
}

// Writes the rest of a table in which each cell holds its own name. Drawn requests are made on the
// way, and once it's full. The model is just the parts that have been accepted.
fn expect_right_requests<n>(
  take names: Table<Text, n>,
  bounds: Bounds<n>,
  take wanted: List<Wanted<n>>,
  edit rng: random.Rng,
) {
  (order, ring_size) = (names.plan.order(), names.plan.ring_size)
  cells = cells_in_order(bounds, order)
  first_turn = cells.find_where(cell => names.next_cell == cell) else cells.size
  var tried = List<Wanted<n>>()
  for turn in first_turn..=cells.size {
    forgotten = cells[..max(turn - ring_size, 0)].filter(cell => not is_wanted(wanted, cell))
    while rng.below(3) == 0 {
      var parts = if rng.below(3) == 0 {
        random_wanted(edit rng, bounds)
      } else {
        List<Wanted<n>>()
      }

      // This part's request may have succeeded or failed.
      tried.extend(parts)
      if rng.below(3) == 0 and rng.choice(tried) is some(again) { parts.push(again) }

      // This cell is in the ring, or just past either end of it.
      if cells.get(turn - rng.below(ring_size + 2)) is some(near) { parts.push(:cell(near)) }

      lost = parts.flat_map(part => forgotten.filter(cell => is_wanted([part], cell)))
      if rng.below(6) == 0 {
        stray = [Int.min_value(); n]
        parts.insert(rng.below(parts.size + 1), :cell(stray))
        expect names.ask_for(parts) fails :not_in_table(named) and named == stray[..]
      } else if lost.first() is some(first) {
        expect names.ask_for(parts) fails :already_forgotten(named) and named == first[..]
      } else {
        names.ask_for(parts)
        wanted.extend(parts)
      }
    }

    expect names.plan.order() == order and names.plan.ring_size == ring_size
    expect names.next_cell == cells.get(turn) and names.stored_count() == turn - forgotten.size
    for at, cell in cells {
      if at >= turn {
        expect names.get(cell) fails :unwritten(_)
      } else if forgotten.has(cell) {
        expect names.get(cell) fails :forgotten(_)
      } else {
        expect names.get(cell) == "{cell}"
      }
    }

    if cells.get(turn) is some(cell) { names.set(cell, "{cell}") }
  }
}

fn ask_new_table<n>(shape: Shape<n>, edit rng: random.Rng) {
  if not has_order(shape.bounds, shape.offsets) { return }
  wanted = random_wanted(edit rng, shape.bounds)
  names = Table<Text, n>.new(shape.bounds, shape.offsets, wanted)
  expect_right_requests(names, shape.bounds, wanted, edit rng)
}

test "at any turn, a request keeps all of its cells or changes nothing" (seed: u64) {
  var rng = random.new(seed)
  ask_new_table(random_shape<1>(edit rng, 20), edit rng)
  ask_new_table(random_shape<2>(edit rng, 6), edit rng)
  ask_new_table(random_shape<3>(edit rng, 4), edit rng)
  ask_new_table(random_shape<5>(edit rng, 2), edit rng)
}

test "the same holds for parts of dozens of cells" {
  var rng = random.new(u64(each(0..40)))
  ask_new_table(random_shape<1>(edit rng, 120), edit rng)
  ask_new_table(random_shape<2>(edit rng, 16), edit rng)
}

// A calculation can copy the table that it's shown. When a cell is worked out again, that table has
// gone back to an earlier turn, and still holds wanted values from later ones.
fn ask_traced_tables<n>(shape: Shape<n>, edit rng: random.Rng) {
  if not has_order(shape.bounds, shape.offsets) { return }
  wanted = random_wanted(edit rng, shape.bounds)
  start = random_cell(edit rng, shape.bounds)
  var last_shown = Table<Text, n>.new(shape.bounds, shape.offsets, wanted)
  traced = Traced<Text, n>.new(
    shape.bounds,
    shape.offsets,
    wanted,
    compute: (done, cell) => {
      last_shown = done
      "{cell}"
    },
    starts: _ => [start],
    rule: (_, _) => none,
  )

  expect_right_requests(last_shown, shape.bounds, wanted, edit rng)
  expect_right_requests(traced.filled, shape.bounds, wanted, edit rng)
}

test "a table that comes out of a trace takes requests like any other" (seed: u64) {
  var rng = random.new(seed)
  ask_traced_tables(random_shape<1>(edit rng, 20), edit rng)
  ask_traced_tables(random_shape<2>(edit rng, 6), edit rng)
}
