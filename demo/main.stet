// Five calculations that each declare what a cell reads, and leave the rest to the package.

import folded { Bounds, Table, Traced }

// The cell [i, j] is the distance between the first i bytes of a and the first j bytes of b. Only
// the last cell is wanted.
fn print_edit_distance(a: Str, b: Str) {
  last = [a.size, b.size]
  var costs = Table<Int, 2>.new(
    Bounds { low: [0, 0], high: last },
    [[-1, 0], [0, -1], [-1, -1]],
    wanted: [:cell(last)],
  )

  costs.fill((done, [i, j]) => {
    if i == 0 or j == 0 { return i + j }
    substitution = done.get([i - 1, j - 1]) + Int(a[i - 1] != b[j - 1])
    min(substitution, min(done.get([i - 1, j]), done.get([i, j - 1])) + 1)
  })

  Console.print("{a} is {costs.get(last)} edits from {b}")
  print_plan(costs)
}

// The cell [i, j] is for the bytes from i to j. It reads the next row, so rows have to be filled
// from the bottom up.
fn print_longest_palindrome(text: Str) {
  last = text.size - 1
  var lengths = Table<Int, 2>.new(
    Bounds { low: [0, 0], high: [last, last] },
    [[1, 0], [0, -1], [1, -1]],
    wanted: [:cell([0, last])],
  )

  lengths.fill((done, [i, j]) => {
    if i >= j { return Int(i == j) }
    if text[i] == text[j] { return done.get([i + 1, j - 1]) + 2 }
    max(done.get([i + 1, j]), done.get([i, j - 1]))
  })

  Console.print("the longest palindrome hidden in {text} has {lengths.get([0, last])} letters")
  print_plan(lengths)
}

// Pascal's triangle, with a loop in place of `fill`. Row 4 is wanted, and row 5 isn't.
fn print_binomials() {
  var counts =
    Table<Int, 2>.new(Bounds { low: [0, 0], high: [60, 4] }, [[-1, 0], [-1, -1]], wanted: [:row(4)])

  while counts.next_cell is some([n, k]) {
    count = if n == 0 or k == 0 {
      Int(k == 0)
    } else {
      counts.get([n - 1, k]) + counts.get([n - 1, k - 1])
    }

    counts.set([n, k], count)
  }

  Console.print("row 4 of Pascal's triangle is {List.filled_by(5, k => counts.get([4, k]))}")
  print_plan(counts)
  _ = counts.get([5, 2]) catch e { Console.print("  {e}") }
}

// Counts the paths through a grid, and only finds out on the way which row it wants.
fn print_first_large_row(last: [Int; 2]) {
  var paths = Table<Int, 2>.by_rows(Bounds { low: [0, 0], high: last }, [[-1, 0], [0, -1]])
  var found: Int? = none
  while paths.next_cell is some([i, j]) {
    count = if i == 0 or j == 0 { 1 } else { paths.get([i - 1, j]) + paths.get([i, j - 1]) }
    paths.set([i, j], count)
    if found is none and count > 1000 {
      paths.ask_for([:row(i)])  // With `by_rows`, none of this row has been forgotten yet.
      found = i
    }
  }

  row = found else return
  counts = List.filled_by(last[1] + 1, j => paths.get([row, j]))
  Console.print("row {row} is the first past 1000: {counts}")
}

// Prints one text above the other, with a dash wherever it skips one of the other's letters.
fn print_alignment(a: Str, b: Str) {
  last = [a.size, b.size]
  traced = Traced<Int, 2>.new(
    Bounds { low: [0, 0], high: last },
    [[-1, -1], [-1, 0], [0, -1]],
    wanted: [:cell(last)],
    compute: (done, [i, j]) => {
      if i == 0 or j == 0 { return i + j }
      substitution = done.get([i - 1, j - 1]) + Int(a[i - 1] != b[j - 1])
      min(substitution, min(done.get([i - 1, j]), done.get([i, j - 1])) + 1)
    },
    starts: _ => [last],
    rule: (step, [i, j]) => {
      here = step.get([i, j])
      if i > 0 and j > 0 and here == step.get([i - 1, j - 1]) + Int(a[i - 1] != b[j - 1]) {
        return [i - 1, j - 1]
      }

      if i > 0 and here == step.get([i - 1, j]) + 1 { return [i - 1, j] }
      if j > 0 { [i, j - 1] } else { none }
    },
  )

  path = traced.paths[0]
  var above = "", below = ""
  for at in reverse 1..path.size {
    ([i, j], [next_i, next_j]) = (path[at], path[at - 1])
    above.add(a[i..next_i].pad_end(1, '-'))
    below.add(b[j..next_j].pad_end(1, '-'))
  }

  Console.print("{above}\n{below}\n{traced.filled.get(last)} edits")
}

fn print_plan(numbers: Table<Int, 2>) {
  sweeps = numbers.plan.order().map(sweep => "axis {sweep.axis} {sweep.direction.name}")
  Console.print("  went by {sweeps.join(", then ")}")
  Console.print("  stored {numbers.stored_count()} of {numbers.plan.cell_count()} cells")
}

fn main() {
  print_edit_distance("table", "forgettable")
  print_longest_palindrome("characteristically")
  print_binomials()
  print_first_large_row([1000, 3])
  print_alignment("kitten", "sitting")
}
