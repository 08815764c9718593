const sample = Bounds { low: [-1, 10], high: [1, 14] }

test "both ends of each axis are included" {
  expect sample.has([-1, 10]) and sample.has([1, 14])
  expect not sample.has(each([-2, 10], [2, 10], [0, 9], [0, 15]))
}

test "one backward axis leaves no cells" {
  expect not Bounds { low: [3, 3], high: [3, 3] }.is_empty()
  empty = Bounds { low: [0, 3], high: [9, 2] }
  expect empty.is_empty() and not empty.has([0, 3]) and not empty.fits([0, 0])
}

test "an offset fits if it joins two cells" {
  offset = [each(-4..=4), each(-6..=6)]
  joins = any row in -1..2 {
    any column in 10..15 { sample.has([row + offset[0], column + offset[1]]) }
  }

  expect sample.fits(offset) == joins
}

test "the ends of Int don't overflow" {
  whole = Bounds { low: [Int.min_value()], high: [Int.max_value()] }
  expect whole.fits([Int.min_value()]) and whole.fits([Int.max_value()])
  expect not sample.fits([Int.min_value(), 0])
}
