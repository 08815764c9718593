// Fills a table, and then walks paths back through it by a caller's rule.

import ./bounds { Bounds }
import ./offsets { Offsets }
import ./plan { PlanError }
import ./store { Table, is_whole_table }
import ./tracer { Step, Tracer, is_step }
import ./wanted { Wanted, WantedError }

// Why a path can't be walked. A step's two cells are the current one and the rule's answer.
pub type TraceError =
  | start_outside(List<Int>)
  | step_outside(List<Int>, List<Int>)
  | step_undeclared(List<Int>, List<Int>)

TraceError is Shown {
  fn text(self) -> Text {
    match self {
      :start_outside(cell) => "can't start at {cell}, which is outside the table"
      :step_outside(from, to) => "can't step from {from} to {to}, which is outside the table"
      :step_undeclared(from, to) => "can't step from {from} to {to}, which is at no declared offset"
    }
  }
}

// A full table, and a path for each start, in the order of the starts.
pub data Traced<T: Owned + Copy, n> { filled: Table<T, n>, paths: List<List<[Int; n]>> }

// Makes a table as `Table.new` does, and fills it with `compute`. That may be called again for a
// cell, once for each path, and has to give the same value for the same reads.
//
// `starts` is shown the full table, and chooses where the paths begin. They're walked one after
// another. `rule` is shown each cell of a path, and returns the next, which has to be at one of the
// offsets, or none to stop.
pub fn Traced.new<T: Owned + Copy, n, E>(
  bounds: Bounds<n>,
  offsets: [[Int; n]],
  wanted: [Wanted<n>] = [],
  compute: fn(Table<T, n>, [Int; n]) -> T fails E,
  starts: fn(Table<T, n>) -> List<[Int; n]> fails E,
  rule: fn(Step<T, n>, [Int; n]) -> [Int; n]? fails E,
) -> Traced<T, n> fails PlanError | WantedError | TraceError | E {
  require n > 0
  claim if succeeds {
    result.filled.next_cell is none
      and result.filled.plan.layout.bounds == bounds
      and result.filled.wanted == wanted
  }

  claim if succeeds {
    every path in result.paths { is_path(bounds, offsets, path) }
  }

  claim every whole: List<T> {
    if succeeds and is_whole_table(whole, result.filled.plan, wanted, compute) {
      result.filled.agrees_with(whole)
    }
  }

  // The rule is shown a step of the declared table, with the values of one that forgot nothing.
  claim before ask<T, n>(step, _) {
    step.cells.plan.layout.bounds == bounds
      and step.cells.plan.offsets == offsets
      and step.cells.wanted == wanted
      and every whole: List<T> {
        if is_whole_table(whole, step.cells.plan, wanted, compute) { step.agrees_with(whole) }
      }
  }

  var tracer = Tracer.new(Table<T, n>.new(bounds, offsets, wanted), compute)
  chosen = starts(tracer.cells)
  if chosen.first_where(start => not bounds.has(start)) is some(stray) {
    fail TraceError.start_outside(copy stray[..])
  }

  var paths = List<List<[Int; n]>>(), declared = Offsets.new(offsets)
  spec plan = tracer.cells.plan
  for start in chosen {
    invariant identical(tracer.cells.plan, plan) and tracer.cells.wanted == wanted
    invariant declared.listed == offsets
    invariant every path in paths { is_path(bounds, offsets, path) }
    invariant every whole: List<T> {
      if is_whole_table(whole, plan, wanted, compute) { tracer.agrees_with(whole) }
    }

    paths.push(walk(edit tracer, edit declared, start, compute, rule))
  }

  Traced { filled: tracer.into_table(), paths }
}

fn walk<T: Owned + Copy, n, E>(
  edit tracer: Tracer<T, n>,
  edit offsets: Offsets<n>,
  start: [Int; n],
  compute: fn(Table<T, n>, [Int; n]) -> T fails E,
  rule: fn(Step<T, n>, [Int; n]) -> [Int; n]? fails E,
) -> List<[Int; n]> fails TraceError | E {
  proved require tracer.cells.has(start)

  spec bounds = tracer.cells.plan.layout.bounds
  var path = List<[Int; n]>(), cell = start
  loop {
    invariant tracer.cells.continues(old tracer.cells)
    invariant offsets.listed == old offsets.listed
      and is_path(bounds, offsets.listed, path + [cell])
    invariant every whole: List<T> {
      if (old tracer).agrees_with(whole)
          and is_whole_table(whole, tracer.cells.plan, tracer.cells.wanted, compute) {
        tracer.agrees_with(whole)
      }
    }

    path.push(cell)
    position = tracer.cells.plan.layout.position(cell) else panic("a path stays in its table")
    tracer.recall(position, compute)
    next = ask(tracer.step_at(cell), rule) else return path
    check_step(tracer.cells.plan.layout.bounds, edit offsets, cell, next)
    cell = next
  }
}

// A claim can name this function's calls, and not those of `rule`. So only call the rule from here.
fn ask<T: Owned + Copy, n, E>(
  step: Step<T, n>,
  rule: fn(Step<T, n>, [Int; n]) -> [Int; n]? fails E,
) -> [Int; n]? fails E {
  rule(step, step.current)
}

inline fn check_step<n>(bounds: Bounds<n>, edit offsets: Offsets<n>, from: [Int; n], to: [Int; n])
    fails TraceError {
  claim succeeds == (bounds.has(to) and is_step(offsets.listed, from, to))
  claim offsets.listed == old offsets.listed

  if not bounds.has(to) { fail :step_outside(copy from[..], copy to[..]) }

  // Both cells are in a table whose cells an Int can count, so this can't overflow.
  var offset = to
  for axis in 0..n { offset[axis] -= from[axis] }
  if not offsets.has(offset) { fail :step_undeclared(copy from[..], copy to[..]) }
}

// Its cells are in the table, and each is at one of the offsets from the one before.
spec fn is_path<n>(bounds: Bounds<n>, offsets: [[Int; n]], path: [[Int; n]]) -> Bool {
  path.size > 0
    and (every cell in path { bounds.has(cell) })
    and every at in 1..path.size { is_step(offsets, path[at - 1], path[at]) }
}
