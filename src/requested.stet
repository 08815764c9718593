// Keeps the values at positions that were chosen after the table was made.

// Positions are chosen in any order, so they wait in a set. Putting one into a sorted list would
// move all the later ones, which is too slow to do on every turn. Their values then arrive in order
// of position, so the lists only grow at their ends.
internal type Requested<T: Owned> { waiting: Set<Int>, positions: List<Int>, values: List<T> }

internal fn Requested.new() -> Requested<T> {
  Requested { waiting: Set(), positions: [], values: [] }
}

// How many values can be read.
internal fn Requested.size(self) -> Size { @values.size }

// Chooses positions that haven't been offered yet. They may have been chosen already.
internal fn Requested.choose(edit self, positions: [Int]) {
  @waiting.extend(positions)

  // An exact fit would copy both lists at each request.
  @positions.reserve(@waiting.size)
  @values.reserve(@waiting.size)
}

// Keeps the value if its position was chosen. Each position has to be offered once, in order.
internal inline fn Requested.offer(edit self, position: Int, take value: T) {
  // Most tables never ask for more, and their writes shouldn't pay for a call.
  if @waiting.is_empty() or not @waiting.swap_remove(position) { return }

  // These do nothing unless this is a copy, which has lost the room that `choose` reserved.
  @positions.reserve_exact(@waiting.size + 1)
  @values.reserve_exact(@waiting.size + 1)
  @positions.push(position)
  @values.push(value)
}

internal fn Requested.get(self, position: Int) -> read T? {
  index = @positions.partition_point(kept => kept < position)
  if @positions.get(index) == position { @values[index] } else { none }
}
