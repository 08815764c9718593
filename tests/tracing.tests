// Worked examples of tracing, as a user of the package would write them.

import folded { Bounds, Step, Table, TraceError, Traced }

const edits = [[-1, -1], [-1, 0], [0, -1]]

fn distance(done: Table<Int, 2>, cell: [Int; 2], a: Str, b: Str) -> Int {
  [i, j] = cell
  if i == 0 or j == 0 { return i + j }
  substitution = done.get([i - 1, j - 1]) + Int(a[i - 1] != b[j - 1])
  min(substitution, min(done.get([i - 1, j]), done.get([i, j - 1])) + 1)
}

// Takes the first offset that stays in the table and accounts for the cell's value.
fn undo_edit(step: Step<Int, 2>, cell: [Int; 2], a: Str, b: Str) -> [Int; 2]? {
  [i, j] = cell
  here = step.get(cell)
  if i > 0 and j > 0 and here == step.get([i - 1, j - 1]) + Int(a[i - 1] != b[j - 1]) {
    return [i - 1, j - 1]
  }

  if i > 0 and here == step.get([i - 1, j]) + 1 { return [i - 1, j] }
  if j > 0 { [i, j - 1] } else { none }
}

fn align_kitten<E>(
  starts: [[Int; 2]],
  rule: fn(Step<Int, 2>, [Int; 2]) -> [Int; 2]? fails E,
) -> Traced<Int, 2> {
  Traced<Int, 2>.new(
    Bounds { low: [0, 0], high: [6, 7] },
    edits,
    wanted: [:cell([6, 7])],
    compute: (done, cell) => distance(done, cell, "kitten", "sitting"),
    starts: _ => copy starts,
    rule: rule,
  )
}

fn kitten_rule(step: Step<Int, 2>, cell: [Int; 2]) -> [Int; 2]? {
  undo_edit(step, cell, "kitten", "sitting")
}

const kitten_path: List<[Int; 2]> = [[6, 7], [6, 6], [5, 5], [4, 4], [3, 3], [2, 2], [1, 1], [0, 0]]

test "an alignment is traced, and its distance can still be read" {
  var seen = List<Int>()
  traced = align_kitten([[6, 7]], (step, cell) => {
    seen.push(step.get(cell))
    kitten_rule(step, cell)
  })

  expect traced.paths == [kitten_path] and seen == [3, 2, 2, 1, 1, 1, 1, 0]
  expect traced.filled.get([6, 7]) == 3
}

test "each start gives its path, in order" {
  expect align_kitten([[3, 2], [0, 0], [6, 7]], kitten_rule).paths
    == [[[3, 2], [2, 2], [1, 1], [0, 0]], [[0, 0]], kitten_path]
  expect align_kitten([], kitten_rule).paths.is_empty()
}

test "a start outside the table fails before any path is walked" {
  expect align_kitten([[7, 7]], kitten_rule) fails :start_outside([7, 7])
  expect align_kitten(
    [[1, 1], [0, -1], [7, 7]],
    (_, _) => panic("no path is walked"),
  ) fails :start_outside([0, -1])
}

test "a step has to stay in the table, and go by a declared offset" {
  expect align_kitten([[6, 7]], (_, _) => [4, 7]) fails :step_undeclared([6, 7], [4, 7])
  expect align_kitten([[6, 7]], (_, [i, j]) => [i - 1, j]) fails :step_outside([0, 7], [-1, 7])
  expect align_kitten([[6, 7]], (_, cell) => cell) fails :step_undeclared([6, 7], [6, 7])

  // This cell is written just before [0, 7], as a cell at the offset [-1, 0] would be.
  expect align_kitten([[0, 7]], (_, _) => [6, 6]) fails :step_undeclared([0, 7], [6, 6])

  far = [Int.min_value(), Int.max_value()]
  expect align_kitten([[6, 7]], (_, _) => far) fails :step_outside([6, 7], to) and to == far[..]
}

test "each error names its cells" {
  expect "{TraceError.start_outside([7, 7])}" == "can't start at [7, 7], which is outside the table"
  expect "{TraceError.step_outside([0], [-1])}"
    == "can't step from [0] to [-1], which is outside the table"
  expect "{TraceError.step_undeclared([6], [4])}"
    == "can't step from [6] to [4], which is at no declared offset"
}

type GaveUp { at: Int }

test "the caller gets the rule's failure" {
  expect align_kitten([[6, 7]], (step, cell) => {
    if cell == [4, 4] { fail GaveUp { at: 4 } }
    kitten_rule(step, cell)
  }) fails GaveUp { at: 4 }
}

const hundred = Bounds { low: [0], high: [99] }

fn step_down(cell: [Int; 1]) -> [Int; 1]? {
  if cell[0] > 0 { [cell[0] - 1] } else { none }
}

test "the caller gets the calculation's failure, while filling or tracing" {
  var calls = 0
  failing_call = each(1, 100, 101, 200)
  expect Traced<Int, 1>.new(
    hundred,
    [[-1]],
    compute: (_, _) => {
      calls += 1
      if calls == failing_call { fail GaveUp { at: calls } }
      0
    },
    starts: _ => [[99]],
    rule: (_, cell) => step_down(cell),
  ) fails GaveUp { at } and at == failing_call
}

test "the starts may depend on the wanted cells, and may fail" {
  asked = each(50, 51)
  paths = Traced<Int, 1>.new(
    hundred,
    [[-1]],
    wanted: [:cell([50])],
    compute: (_, [i]) => i / 25,
    starts: filled => [[filled.get([asked])]],
    rule: (_, cell) => step_down(cell),
  ).paths catch :forgotten(named) {
    expect asked == 51 and named == [51]
    return
  }

  expect asked == 50 and paths == [[[2], [1], [0]]]
}

fn trace_nothing(bounds: Bounds<1>, offsets: [[Int; 1]], row: Int?) -> Traced<Int, 1> {
  Traced<Int, 1>.new(
    bounds,
    offsets,
    wanted: if row is some(at) { [:row(at)] } else { [] },
    compute: (_, _) => panic("there's no cell to compute"),
    starts: _ => [],
    rule: (_, _) => none,
  )
}

test "a table is refused as it is without tracing, and may be empty" {
  huge = Bounds { low: [0], high: [Int.max_value()] }
  expect trace_nothing(huge, [[1], [-1]], -1) fails :no_order([[1], [-1]])
  expect trace_nothing(huge, [[1]], -1) fails :too_many_cells
  expect trace_nothing(hundred, [[1]], -1) fails :not_in_table([-1])
  expect trace_nothing(Bounds { low: [0], high: [-1] }, [[1]], none).paths.is_empty()
}

test "a knapsack's items are traced" {
  (weights, worths) = ([1, 3, 4, 5], [1, 4, 5, 7])
  var seen = List<Int>()
  traced = Traced<Int, 2>.new(
    Bounds { low: [0, 0], high: [4, 7] },
    [[-1, 0], [-1, -1], [-1, -3], [-1, -4], [-1, -5]],
    compute: (done, [i, w]) => {
      if i == 0 { return 0 }
      without = done.get([i - 1, w])
      if weights[i - 1] > w { return without }
      max(without, done.get([i - 1, w - weights[i - 1]]) + worths[i - 1])
    },
    starts: _ => [[4, 7]],
    rule: (step, [i, w]) => {
      seen.push(step.get([i, w]))
      if i == 0 { return none }
      [i - 1, if step.get([i - 1, w]) == step.get([i, w]) { w } else { w - weights[i - 1] }]
    },
  )

  expect traced.paths == [[[4, 7], [3, 7], [2, 3], [1, 0], [0, 0]]] and seen == [9, 9, 4, 0, 0]
}

test "a table that's filled from the bottom up is traced" {
  text = "character"
  var seen = List<Int>()
  traced = Traced<Int, 2>.new(
    Bounds { low: [0, 0], high: [8, 8] },
    [[1, 0], [0, -1], [1, -1]],
    compute: (done, [i, j]) => {
      if i >= j { return Int(i == j) }
      if text[i] == text[j] { return done.get([i + 1, j - 1]) + 2 }
      max(done.get([i + 1, j]), done.get([i, j - 1]))
    },
    starts: _ => [[0, 8]],
    rule: (step, [i, j]) => {
      seen.push(step.get([i, j]))
      if i >= j { return none }
      if text[i] == text[j] { return [i + 1, j - 1] }
      if step.get([i + 1, j]) >= step.get([i, j - 1]) { [i + 1, j] } else { [i, j - 1] }
    },
  )

  expect traced.paths == [[[0, 8], [0, 7], [0, 6], [0, 5], [1, 4], [2, 4], [3, 3]]]
  expect seen == [5, 5, 5, 5, 3, 3, 1]
}

fn can_read(done: Table<Int, 1>, at: Int) -> Bool {
  _ = done.get([at]) catch _ { return false }
  true
}

test "reads at no offset get the same answers when a cell is worked out again" {
  var seen = List.filled(100, -1)
  traced = Traced<Int, 1>.new(
    hundred,
    [[-1]],
    wanted: [:cell([50])],
    compute: (done, [i]) => {
      if i == 0 { return 0 }
      done.get([i - 1]) + Int(can_read(done, 50)) + 1000 * Int(can_read(done, i - 2))
    },
    starts: _ => [[99]],
    rule: (step, cell) => {
      expect step.get([50]) == 0
      seen[cell[0]] = step.get(cell)
      step_down(cell)
    },
  )

  expect seen[99] == 1049 and seen[53] == 1003 and seen[52] == 1002 and seen[51] == 1
  expect seen[..=50].all(value => value == 0) and traced.filled.plan.traced_count() <= 24
}

// test/alignment.stet checks this path and its memory. It can't count calls, since the package's
// claims are proved for each script, and are about a calculation with no side effects.
test "two long texts are aligned in at most two calls for each cell" {
  set_time_limit(120s)
  (a, b) = ("ab".repeat(2500), "ba".repeat(2500))
  var calls = 0
  traced = Traced<Int, 2>.new(
    Bounds { low: [0, 0], high: [5000, 5000] },
    edits,
    compute: (done, cell) => {
      calls += 1
      distance(done, cell, a, b)
    },
    starts: _ => [[5000, 5000]],
    rule: (step, cell) => undo_edit(step, cell, a, b),
  )

  expect traced.paths[0].size == 5002 and calls <= 50_020_002
}

// test/short_paths.stet times these paths. Their values make no difference to the count of calls.
test "short paths from each cell of a row take at most two calls for each cell, from either end" {
  set_time_limit(120s)
  var starts = List.filled_by(10_001, j => [10_000, j]), calls = 0
  if each(false, true) { starts.reverse() }
  traced = Traced<Int, 2>.new(
    Bounds { low: [0, 0], high: [10_000, 10_000] },
    edits,
    compute: (_, _) => {
      calls += 1
      if calls > 200_040_002 { panic("it has worked out more than twice the table") }
      0
    },
    starts: _ => starts,
    rule: (_, [i, j]) => if i == 9995 or j == 0 { none } else { [i - 1, j - 1] },
  )

  expect traced.paths.size == 10_001 and traced.paths.sum(path => path.size) == 59_991
}
