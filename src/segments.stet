// Divides a table's turns into segments, for tracing. The ring is saved at the end of each one, so
// that the next can be worked out again by itself.
//
// With N cells, a ring of R and segments of S, the saved rings take about N × R / S values, and one
// segment takes S. That's least when S is √(N × R).

internal type Segments {
  pub readonly cell_count: Int,
  pub readonly ring_size: Int,

  // How many turns each segment has. The last may have fewer.
  pub readonly length: Int,

  pub readonly count: Int,
}
  claim 1 <= @ring_size <= @length <= max(@cell_count, 1)
  claim 0 <= @count <= @cell_count and (@count - 1) * @length < @cell_count <= @count * @length
  claim (@length - 1) * (@length - 1) < max(@cell_count, 1) * @ring_size <= @length * @length

internal fn Segments.new(cell_count: Int, ring_size: Int) -> Segments {
  require cell_count >= 0, 1 <= ring_size <= max(cell_count, 1)
  claim result.cell_count == cell_count and result.ring_size == ring_size
  claim never panics

  length = root_of_product(max(cell_count, 1), ring_size)
  Segments { cell_count, ring_size, length, count: cell_count.ceil_div(length) }
}

// How many turns there are before this segment. After the last one, that's all of them.
internal fn Segments.start_of(self, segment: Int) -> Int {
  require 0 <= segment <= @count
  claim result == min(segment * @length, @cell_count)

  if segment == @count { @cell_count } else { segment * @length }
}

internal fn Segments.segment_of(self, position: Int) -> Int {
  require 0 <= position < @cell_count
  claim 0 <= result < @count and 0 <= position - @start_of(result) < @length

  position / @length
}

// How many values the saved rings have in all.
internal fn Segments.saved_room(self) -> i128 { i128(@count) * @ring_size }

// The most values that one segment has, with the ring that it starts from.
internal fn Segments.recall_room(self) -> Int { @length + min(@ring_size, @cell_count - @length) }

// Rounds up. This is a binary search, since the product may be too large for `Int.isqrt`.
fn root_of_product(larger: Int, smaller: Int) -> Int {
  require 1 <= smaller <= larger
  claim smaller <= result <= larger
  claim (result - 1) * (result - 1) < larger * smaller <= result * result

  var low = smaller, high = larger
  while low < high {
    // The root is above `low - 1`, and no more than `high`.
    invariant (low - 1) * (low - 1) < larger * smaller <= high * high
    decreases high - low

    middle = low + (high - low) / 2
    if i128(middle) * middle >= i128(larger) * smaller { high = middle } else { low = middle + 1 }
  }

  low
}

// The saved rings but the last, and one segment, come to at most 2√(N × R), rounded up.
internal proof fn room_is_balanced(segments: Segments) {
  require segments.cell_count >= 1

  spec rings = (segments.count - 1) * segments.ring_size
  spec product = segments.cell_count * segments.ring_size
  spec under = rings + segments.length - 1
  claim under >= 0 and under * under < 4 * product

  prove 0 <= rings <= segments.length - 1
}

// Which position's value is at this index, when the saved rings are put one after another.
internal spec fn Segments.position_saved_at(self, index: Int) -> Int {
  opaque
  min((index / @ring_size + 1) * @length, @cell_count) - @ring_size + index % @ring_size
}

// The ring that's saved after a segment is full, and ends where the next segment starts.
internal proof fn saved_ring_is_at(segments: Segments, segment: Int) {
  require 0 <= segment < segments.count

  spec end = segments.start_of(segment + 1)
  spec saved_end = (segment + 1) * segments.ring_size
  claim segments.ring_size <= end and segments.ring_size <= saved_end <= segments.saved_room()
  claim every index in saved_end - segments.ring_size..saved_end {
    segments.position_saved_at(index) == end - (saved_end - index)
  }
}
