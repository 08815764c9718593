// Divides a table's turns into segments, for tracing. The ring is saved at the end of each one, so
// that the next can be worked out again by itself.
//
// With N cells, a ring of R and segments of S, the saved rings take about N × R / S values, and one
// segment takes S. That's least when S is √(N × R).

internal type Segments {
  // How many turns each segment has. The last may have fewer.
  pub readonly length: Int,

  // How many values the saved rings have in all.
  pub readonly saved_room: i128,

  // The most values that one segment has, with the ring that it starts from.
  pub readonly recall_room: Int,
}

internal fn Segments.new(cell_count: Int, ring_size: Int) -> Segments {
  require cell_count >= 0, 1 <= ring_size <= max(cell_count, 1)

  length = root_of_product(max(cell_count, 1), ring_size)
  Segments {
    length,
    saved_room: i128(cell_count.ceil_div(length)) * ring_size,
    recall_room: length + min(ring_size, cell_count - length),
  }
}

// Rounds up. This is a binary search, since the product may be too large for `Int.isqrt`.
fn root_of_product(larger: Int, smaller: Int) -> Int {
  require 1 <= smaller <= larger

  var low = smaller, high = larger
  while low < high {
    middle = low + (high - low) / 2
    if i128(middle) * middle >= i128(larger) * smaller { high = middle } else { low = middle + 1 }
  }

  low
}
