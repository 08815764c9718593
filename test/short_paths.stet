// Checks that many short paths are quick, from either end of a row.

import folded { Bounds, Traced }
import ./support/timing { expect_quick }

const letters = 10_000
const width = 400_000

fn main() {
  starts = List.filled_by(letters + 1, j => [letters, j])
  expect_quick("left to right", () => check_paths(starts))
  expect_quick("right to left", () => check_paths(starts.reversed()))

  for row in [1, 50, 99] {
    wide = List.filled_by(width, j => [row, j])
    expect_quick("a wide row {row}, left to right", () => check_wide_paths(wide))
    expect_quick("a wide row {row}, right to left", () => check_wide_paths(wide.reversed()))
  }
}

fn check_paths(starts: [[Int; 2]]) {
  (a, b) = ("ab".repeat(letters / 2), "ba".repeat(letters / 2))
  traced = Traced<Int, 2>.new(
    Bounds { low: [0, 0], high: [letters, letters] },
    [[-1, -1], [-1, 0], [0, -1]],
    compute: (done, [i, j]) => {
      if i == 0 or j == 0 { return i + j }
      substitution = done.get([i - 1, j - 1]) + Int(a[i - 1] != b[j - 1])
      min(substitution, min(done.get([i - 1, j]), done.get([i, j - 1])) + 1)
    },
    starts: _ => copy starts,
    rule: (_, [i, j]) => if i == letters - 5 or j == 0 { none } else { [i - 1, j - 1] },
  )

  expected = starts.map(([i, j]) => List.filled_by(min(j, 5) + 1, back => [i - back, j - back]))
  if traced.paths != expected { panic("the paths are wrong") }
}

// The ring is a whole row, so a path can't afford even to copy it. It's saved every ten rows, and
// the paths from row 50 cross the place where it was.
fn check_wide_paths(starts: [[Int; 2]]) {
  traced = Traced<Int, 2>.new(
    Bounds { low: [0, 0], high: [99, width - 1] },
    [[-1, -1], [-1, 0], [-1, 1]],
    compute: (_, [i, j]) => i + j,
    starts: _ => copy starts,
    rule: (step, [i, j]) => {
      if step.get([i, j]) != i + j { panic("a cell is wrong") }
      if i > max(starts[0][0] - 3, 0) { [i - 1, j] } else { none }
    },
  )

  if traced.paths.size != width { panic("a path is missing") }
}
