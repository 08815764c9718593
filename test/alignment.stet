// Aligns two texts of 5,000 letters, and checks the path and the process's peak memory.

import folded { Bounds, Traced }
import ./support/peak { peak_bytes }

const letters = 5000

// This is for the path, and for the allocator's rounding. The whole table would take 200 MB.
const slack_bytes = 2_000_000

fn main() {
  (a, b) = ("ab".repeat(letters / 2), "ba".repeat(letters / 2))
  last = [letters, letters]
  before = peak_bytes()
  traced = Traced<Int, 2>.new(
    Bounds { low: [0, 0], high: last },
    [[-1, -1], [-1, 0], [0, -1]],
    wanted: [:cell(last)],
    compute: (done, [i, j]) => {
      if i == 0 or j == 0 { return i + j }
      substitution = done.get([i - 1, j - 1]) + Int(a[i - 1] != b[j - 1])
      min(substitution, min(done.get([i - 1, j]), done.get([i, j - 1])) + 1)
    },
    starts: _ => [last],
    rule: (step, [i, j]) => {
      here = step.get([i, j])
      if i > 0 and j > 0 and here == step.get([i - 1, j - 1]) + Int(a[i - 1] != b[j - 1]) {
        return [i - 1, j - 1]
      }

      if i > 0 and here == step.get([i - 1, j]) + 1 { return [i - 1, j] }
      if j > 0 { [i, j - 1] } else { none }
    },
  )

  used = peak_bytes() - before
  figure = traced.filled.plan.traced_count()
  if figure > 727_398 or used > figure * 8 + slack_bytes {
    panic("the plan reported {figure} values, and the trace took {used} bytes")
  }

  if traced.filled.get(last) != 2 { panic("the distance is wrong") }

  var expected: List<[Int; 2]> = [last]
  for k in reverse 0..letters { expected.push([k, k + 1]) }
  expected.push([0, 0])
  if traced.paths != [expected] { panic("the path is wrong") }
}
