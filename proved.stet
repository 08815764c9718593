// This file is only here for its proofs. A generic function is proved just for the types and sizes
// that it's called with, so the calls here decide which tables README.md can name.

import ./folded { Bounds, Plan, ReadError, Step, Table, Traced, Wanted }

// The functions stand for any that a user could give `fill` or `Traced.new`, if they have no side
// effects.
pub data Request<T: Owned + Copy, n> {
  bounds: Bounds<n>,
  offsets: List<[Int; n]>,
  wanted: List<Wanted<n>>,
  compute: fn(Table<T, n>, [Int; n]) -> T fails ReadError,
  starts: fn(Table<T, n>) -> List<[Int; n]> fails ReadError,
  rule: fn(Step<T, n>, [Int; n]) -> [Int; n]? fails ReadError,
}

// Has the package's claims proved for each of these tables.
pub fn use_tables(
  one: Request<Int, 1>,
  two: Request<Int, 2>,
  three: Request<Int, 3>,
  four: Request<Text, 4>,
  sixteen: Request<Int, 16>,
) {
  use_every_call(one)
  use_every_call(two)
  use_every_call(three)
  use_every_call(four)
  use_every_call(sixteen)
}

// The ring is promised to be the shortest for up to six axes, so plans are proved for all of those.
pub fn use_plans(five: Request<Int, 5>, six: Request<Int, 6>) {
  _ = Plan.new(five.bounds, five.offsets)
  _ = Plan.new(six.bounds, six.offsets)
  _ = Plan.by_rows(five.bounds, five.offsets)
  _ = Plan.by_rows(six.bounds, six.offsets)
}

fn use_every_call<T: Owned + Copy, n>(request: Request<T, n>) {
  var cells = Table<T, n>.new(request.bounds, request.offsets, request.wanted)
  cells.set(request.bounds.low, request.compute(cells, request.bounds.low))
  cells.ask_for(request.wanted)
  cells.fill(request.compute)
  _ = cells.get(request.bounds.high)
  _ = cells.stored_count()
  _ = cells.plan.wanted_count(request.wanted)
  _ = cells.plan.traced_count()
  _ = Table<T, n>.by_rows(request.bounds, request.offsets, request.wanted)
  _ = Traced<T, n>.new(
    request.bounds, request.offsets, request.wanted, request.compute, request.starts, request.rule,
  )
}

pub data Write { cell: [Int; 4], value: Text }

// Once a cell is written, no later write changes what it reads as. It may be forgotten, but not if
// it's wanted.
pub fn write_then_read(edit cells: Table<Text, 4>, first: Write, later: [Write]) -> Text? {
  claim if succeeds { result is none or result == first.value }
  claim if succeeds and cells.wants(first.cell) { result is not none }

  cells.set(first.cell, first.value)
  for write in later {
    invariant cells.is_written(first.cell)
    invariant cells.stored(first.cell) is none or cells.stored(first.cell) == first.value

    cells.set(write.cell, write.value) catch _ { continue }
  }

  cells.get(first.cell) catch :forgotten(_) { return none }
}

// Any cell of a wanted row can be read once the table has been filled, and has the value that was
// computed for it. The Map stands for any function of the cell.
pub fn read_wanted_row(
  bounds: Bounds<4>,
  offsets: [[Int; 4]],
  values: Map<[Int; 4], Text>,
  cell: [Int; 4],
) -> Text? {
  claim if bounds.has(cell) { never fails }
  claim if succeeds and result is some(found) { found == (values.get(cell) else "") }

  wanted: List<Wanted<4>> = [:row(cell[0])]
  var cells = Table<Text, 4>.new(bounds, offsets, wanted) catch _ { return none }
  cells.fill((_, next) => values.get(next) else "")
  cells.get(cell)
}

// A cell that's asked for just after it's written is never refused, and keeps its value through any
// later writes and requests, whether or not those succeed.
pub fn write_ask_then_read(
  edit cells: Table<Text, 4>,
  first: Write,
  later: [(Write, List<Wanted<4>>)],
) -> Text {
  claim succeeds == (old cells.next_cell == first.cell)
  claim if succeeds { result == first.value }

  cells.set(first.cell, first.value)
  cells.ask_for([:cell(first.cell)])
  for (write, parts) in later {
    invariant cells.wants(first.cell) and cells.stored(first.cell) == first.value

    cells.set(write.cell, write.value) catch _ {}

    // Without this step, the proof needs the longer search.
    prove cells.wants(first.cell) and cells.stored(first.cell) == first.value
    cells.ask_for(parts) catch _ {}
  }

  cells.get(first.cell)
}

// In a table from `by_rows`, a row is never refused just before or just after any of its cells is
// written. A table's plan never changes, so this holds at every turn.
pub fn ask_for_current_row(edit cells: Table<Text, 4>, write: Write, asks_first: Bool) {
  proved require cells.plan.goes_by_rows(), cells.next_cell == write.cell
  claim never fails
  claim every cell: [Int; 4] {
    if cell[0] == write.cell[0] { cells.wants(cell) }
  }

  if not asks_first { cells.set(write.cell, write.value) }
  prove every cell: [Int; 4] {
    if cell[0] == write.cell[0] and cells.is_written(cell) {
      cells.age(cell) <= cells.plan.ring_size
    }
  }

  cells.ask_for([:row(write.cell[0])])
}

// A calculation that only reads at its declared offsets never meets an error. `source` and `offset`
// stand for any such read, at any turn.
pub fn fill_with_declared_read(request: Request<Text, 4>, source: [Int; 4], offset: [Int; 4]) {
  claim never fails

  var cells = Table<Text, 4>.new(request.bounds, request.offsets, request.wanted) catch _ { return }
  cells.fill((done, reader) => {
    is_declared = request.offsets.has(offset)
      and every axis in 0..4 { source[axis] == i128(reader[axis]) + offset[axis] }
    if is_declared and request.bounds.has(source) { done.get(source) } else { "edge" }
  })
}
