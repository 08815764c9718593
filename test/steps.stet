// Checks that a long path is quick, however many offsets there are and however they're listed.

import folded { Bounds, TraceError, Traced }
import ./support/timing { expect_quick }

fn main() {
  expect_quick("the schedule", () => check_schedule())
  expect_quick("the knapsack", () => check_knapsack())
}

const month = 2_592_000

fn check_schedule() {
  durations = List.filled_by(86_400, i => [i - 86_400])
  expected = [List.filled_by(month + 1, i => [month - i])]
  for offsets in [durations, durations.reversed()] {
    if schedule_paths(offsets) != expected { panic("the schedule's path is wrong") }
  }

  _ = schedule_paths(durations[..86_399]) catch TraceError.step_undeclared(from, to) {
    if from == [month] and to == [month - 1] { return }
    panic("the step from {from} to {to} was refused")
  }

  panic("a step at no offset was taken")
}

fn schedule_paths(offsets: [[Int; 1]]) -> List<List<[Int; 1]>> {
  Traced<Int, 1>.new(
    Bounds { low: [0], high: [month] },
    offsets,
    compute: (_, [i]) => i,
    starts: _ => [[month]],
    rule: (_, [i]) => if i > 0 { [i - 1] } else { none },
  ).paths
}

const items = 500_000

fn weight(item: Int) -> Int { 1 + item * 7919 % 50 }
fn worth(item: Int) -> Int { 1 + item * 104_729 % 1000 }

fn check_knapsack() {
  takes = List.filled_by(items, i => [-1, -weight(i + 1)])
  skip: List<[Int; 2]> = [[-1, 0]]
  path = knapsack_path(takes + skip)
  if path.size != items + 1 or path != knapsack_path(skip + takes) {
    panic("the knapsack's path is wrong")
  }
}

fn knapsack_path(offsets: [[Int; 2]]) -> List<[Int; 2]> {
  last = [items, 100]
  traced = Traced<Int, 2>.new(
    Bounds { low: [0, 0], high: last },
    offsets,
    wanted: [:cell(last)],
    compute: (done, [i, w]) => {
      if i == 0 { return 0 }
      skip = done.get([i - 1, w])
      if weight(i) > w { skip } else { max(skip, done.get([i - 1, w - weight(i)]) + worth(i)) }
    },
    starts: _ => [last],
    rule: (step, [i, w]) => {
      if i == 0 { return none }
      if step.get([i, w]) == step.get([i - 1, w]) { [i - 1, w] } else { [i - 1, w - weight(i)] }
    },
  )

  if traced.filled.get(last) != 95_100 { panic("the best worth is wrong") }
  traced.paths[0]
}
