// Worked examples of asking for more cells, as a user of the package would write them.

import folded { Bounds, RequestError, Table, Wanted }

fn grid(wanted: [Wanted<2>] = []) -> Table<Int, 2> {
  Table<Int, 2>.new(Bounds { low: [0, 0], high: [4, 2] }, [[-1, 0], [0, -1]], wanted)
}

fn count_paths(done: Table<Int, 2>, cell: [Int; 2]) -> Int {
  [i, j] = cell
  if i == 0 or j == 0 { 1 } else { done.get([i - 1, j]) + done.get([i, j - 1]) }
}

// The grid just after this cell was written.
fn grid_after(last: [Int; 2], wanted: [Wanted<2>] = []) -> Table<Int, 2> {
  var paths = grid(wanted)
  while paths.next_cell is some(cell) {
    paths.set(cell, count_paths(paths, cell))
    if cell == last { break }
  }

  paths
}

test "a row can be asked for before any write" {
  var paths = grid()
  paths.ask_for([:row(1)])
  paths.fill(count_paths)
  expect List.filled_by(3, j => paths.get([1, j])) == [1, 2, 3]
  expect paths.get([2, 1]) fails :forgotten(_)
  expect paths.stored_count() == 6
}

test "one request can name cells that are written and cells that aren't" {
  var paths = grid_after([2, 1])
  paths.ask_for([:cell([2, 1]), :block(Bounds { low: [3, 0], high: [3, 1] })])
  paths.fill(count_paths)
  expect paths.get([2, 1]) == 3 and paths.get([3, 0]) == 1 and paths.get([3, 1]) == 4
  expect paths.get([2, 2]) fails :forgotten(_)
  expect paths.stored_count() == 6
}

test "cells that were wanted stay wanted, and one that's named again is held once" {
  var paths = grid_after([2, 0], [:cell([0, 1]), :cell([3, 2])])
  paths.ask_for([:cell([1, 2]), :cell([3, 2]), :cell([1, 2])])
  paths.fill(count_paths)
  expect paths.get([0, 1]) == 1 and paths.get([1, 2]) == 3 and paths.get([3, 2]) == 10
  expect paths.stored_count() == 6
}

test "a request that reaches outside the table keeps none of its cells" {
  var paths = grid()
  expect paths.ask_for([:cell([1, 1]), :cell([5, 0])]) fails :not_in_table([5, 0])
  paths.ask_for([])
  paths.fill(count_paths)
  expect paths.get([1, 1]) fails :forgotten(_)
  expect paths.stored_count() == 3
}

test "a request changes only the table that was asked" {
  var original = grid_after([1, 1])
  var asked = copy original
  asked.ask_for([:cell([1, 1])])
  original.fill(count_paths)
  asked.fill(count_paths)
  expect asked.get([1, 1]) == 2
  expect original.get([1, 1]) fails :forgotten(_)
}

test "a row can be asked for in a table that's filled from the bottom up" {
  text = "character"
  var lengths = Table<Int, 2>.new(Bounds { low: [0, 0], high: [8, 8] }, [[1, 0], [0, -1], [1, -1]])
  while lengths.next_cell is some([i, j]) {
    length = if i >= j {
      Int(i == j)
    } else if text[i] == text[j] {
      lengths.get([i + 1, j - 1]) + 2
    } else {
      max(lengths.get([i + 1, j]), lengths.get([i, j - 1]))
    }

    lengths.set([i, j], length)
    if [i, j] == [2, 8] { lengths.ask_for([:row(2)]) }
  }

  expect List.filled_by(9, j => lengths.get([2, j])) == [0, 0, 1, 1, 3, 3, 3, 3, 3]
  expect lengths.get([3, 8]) fails :forgotten(_)
  expect lengths.stored_count() == 19
}

test "a table can be asked 100,000 times" {
  var doubles = Table<Int, 1>.new(Bounds { low: [0], high: [999_999] }, [[-1]])
  while doubles.next_cell is some([i]) {
    doubles.set([i], 2 * i)
    if i % 10 == 0 { doubles.ask_for([:cell([i])]) }
  }

  expect doubles.get([500_000]) == 1_000_000
  expect doubles.get([500_001]) fails :forgotten(_)
  expect doubles.stored_count() == 100_001
}

test "a request for a forgotten cell keeps none of its cells" {
  var paths = grid_after([2, 1], [:cell([1, 0])])
  expect paths.ask_for([:row(3), :row(1)]) fails :already_forgotten([1, 1])
  paths.fill(count_paths)
  expect paths.get(each([1, 2], [3, 0])) fails :forgotten(_)
  expect paths.stored_count() == 4
  expect "{RequestError.already_forgotten([1, 1])}"
    == "can't keep [1, 1], which has been forgotten already"
}

test "a request with both faults is refused for reaching outside" {
  var paths = grid_after([2, 1])
  expect paths.ask_for([:row(0), :row(5)]) fails :not_in_table([5, 0])
}

test "a forgotten cell is found in a block that wouldn't fit in memory" {
  bounds = Bounds { low: [0], high: [1 << 60] }
  var numbers = Table<Int, 1>.new(bounds, [[-1]], [:cell([0])])
  for i in 0..3 { numbers.set([i], i) }
  unwritten = Bounds { low: [3], high: bounds.high }
  expect numbers.ask_for([:block(unwritten), :block(bounds)]) fails :already_forgotten([1])
}

unique type Token { number: Int }

test "a table can be asked for values that can't be copied" {
  var tokens = Table<Token, 1>.new(Bounds { low: [0], high: [5] }, [[-1]])
  tokens.set([0], Token { number: 70 })
  tokens.ask_for([:cell([0]), :cell([2])])
  tokens.fill((_, [i]) => Token { number: i })
  expect tokens.get([0]).number == 70 and tokens.get([2]).number == 2
}
