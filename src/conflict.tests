import ./bounds { Bounds }
import ./model { least_wait }

test "an axis that's read both ways is fine inside one that isn't" {
  expect find_conflict([[-1, -1], [-1, 0], [-1, 1]]).is_empty()
  expect find_conflict([[1, 1], [-1, 1], [1, 0]]).is_empty()
}

test "a conflict leaves out the offsets that an outer axis decides" {
  expect find_conflict([[-1, 0], [0, 1], [0, -2]]) == [[0, 1], [0, -2]]
}

test "a cell can't read itself" { expect find_conflict([[-1, 0], [0, 0]]) == [[0, 0]] }

test "offsets that only a diagonal sweep could satisfy are a conflict" {
  expect find_conflict([[1, -2], [-2, 1]]) == [[1, -2], [-2, 1]]
}

test "there's a conflict exactly when no order works, for every set of neighbors" {
  bounds = Bounds { low: [0, 0], high: [1, 1] }
  for set in 0..512 {
    var offsets = List<[Int; 2]>()
    for bit in 0..9 {
      if (set >> bit) & 1 == 1 { offsets.push([bit / 3 - 1, bit % 3 - 1]) }
    }

    conflict = find_conflict(offsets)
    expect conflict.is_empty() == (least_wait(bounds, offsets) is not none)
    expect conflict.is_empty() or least_wait(bounds, conflict) is none
  }
}
