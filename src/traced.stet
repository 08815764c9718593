// Fills a table, and then walks paths back through it by a caller's rule.

import ./bounds { Bounds }
import ./plan { PlanError }
import ./store { Table }
import ./tracer { Step, Tracer }
import ./wanted { Wanted, WantedError }

// Why a path can't be walked. A step's two cells are the current one and the rule's answer.
pub type TraceError =
  | start_outside(List<Int>)
  | step_outside(List<Int>, List<Int>)
  | step_undeclared(List<Int>, List<Int>)

TraceError is Shown {
  fn text(self) -> Text {
    match self {
      :start_outside(cell) => "can't start at {cell}, which is outside the table"
      :step_outside(from, to) => "can't step from {from} to {to}, which is outside the table"
      :step_undeclared(from, to) => "can't step from {from} to {to}, which is at no declared offset"
    }
  }
}

// A full table, and a path for each start, in the order of the starts.
pub data Traced<T: Owned + Copy, n> { filled: Table<T, n>, paths: List<List<[Int; n]>> }

// Makes a table as `Table.new` does, and fills it with `compute`. That may be called again for a
// cell, once for each path, and has to give the same value for the same reads.
//
// `starts` is shown the full table, and chooses where the paths begin. They're walked one after
// another. `rule` is shown each cell of a path, and returns the next, which has to be at one of the
// offsets, or none to stop.
pub fn Traced.new<T: Owned + Copy, n, E>(
  bounds: Bounds<n>,
  offsets: [[Int; n]],
  wanted: [Wanted<n>] = [],
  compute: fn(Table<T, n>, [Int; n]) -> T fails E,
  starts: fn(Table<T, n>) -> List<[Int; n]> fails E,
  rule: fn(Step<T, n>, [Int; n]) -> [Int; n]? fails E,
) -> Traced<T, n> fails PlanError | WantedError | TraceError | E {
  require n > 0

  var tracer = Tracer.new(Table<T, n>.new(bounds, offsets, wanted), compute)
  chosen = starts(tracer.filled)
  for start in chosen {
    if not bounds.has(start) { fail TraceError.start_outside(copy start[..]) }
  }

  var paths = List<List<[Int; n]>>()
  for start in chosen { paths.push(walk(edit tracer, offsets, start, compute, rule)) }

  Traced { filled: tracer.into_table(), paths }
}

fn walk<T: Owned + Copy, n, E>(
  edit tracer: Tracer<T, n>,
  offsets: [[Int; n]],
  start: [Int; n],
  compute: fn(Table<T, n>, [Int; n]) -> T fails E,
  rule: fn(Step<T, n>, [Int; n]) -> [Int; n]? fails E,
) -> List<[Int; n]> fails TraceError | E {
  var path = List<[Int; n]>(), cell = start
  loop {
    path.push(cell)
    position = tracer.filled.plan.layout.position(cell) else panic("a path stays in its table")
    tracer.recall(position, compute)
    next = rule(tracer.step_at(position), cell) else return path
    check_step(tracer.filled.plan.layout.bounds, offsets, cell, next)
    cell = next
  }
}

fn check_step<n>(bounds: Bounds<n>, offsets: [[Int; n]], from: [Int; n], to: [Int; n])
    fails TraceError {
  if not bounds.has(to) { fail :step_outside(copy from[..], copy to[..]) }
  if not offsets.any(offset => every axis in 0..n { i128(from[axis]) + offset[axis] == to[axis] }) {
    fail :step_undeclared(copy from[..], copy to[..])
  }
}
