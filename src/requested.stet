// Keeps the values at positions that were chosen after the table was made.

import ./archive { is_increasing }

// Positions are chosen in any order, so they wait in a set. Putting one into a sorted list would
// move all the later ones, which is too slow to do on every turn. Their values then arrive in order
// of position, so the lists only grow at their ends.
internal type Requested<T: Owned> { waiting: Set<Int>, positions: List<Int>, values: List<T> }
  claim @positions.size == @values.size and is_increasing(@positions)

internal fn Requested.new() -> Requested<T> {
  Requested { waiting: Set(), positions: [], values: [] }
}

// How many values can be read.
internal fn Requested.size(self) -> Size { @values.size }

// How many positions have been chosen.
internal fn Requested.chosen_count(self) -> Int { @positions.size + @waiting.size }

// Chooses positions that haven't been offered yet. They may have been chosen already.
internal fn Requested.choose(edit self, positions: [Int]) {
  claim identical(@positions, old @positions) and identical(@values, old @values)
  claim (old self).room() <= @room() <= (old self).room() + positions.size
  claim every position: Int {
    @waiting.has(position) == ((old @waiting).has(position) or positions.has(position))
  }

  @waiting.extend(positions)

  // An exact fit would copy both lists at each request.
  @positions.reserve(@waiting.size)
  @values.reserve(@waiting.size)
}

// Keeps the value if its position was chosen. Each position has to be offered once, in order.
internal fn Requested.offer(edit self, position: Int, take value: T) {
  proved require @has_reached(position)
  claim @has_reached(position + 1) and @room() == (old self).room()
  claim every other: Int { @wants(other) == (old self).wants(other) }
  claim if @wants(position) { identical(@get(position), some(old value)) }
  claim every other: Int {
    other == position or identical(@get(other), (old self).get(other))
  }

  claim every whole: List<T> {
    if (old self).agrees_with(whole) and identical(some(old value), whole.get(position)) {
      @agrees_with(whole)
    }
  }

  if not @waiting.swap_remove(position) { return }

  // These do nothing unless this is a copy, which has lost the room that `choose` reserved.
  @positions.reserve_exact(@waiting.size + 1)
  @values.reserve_exact(@waiting.size + 1)
  @positions.push(position)
  @values.push(value)
}

internal fn Requested.get(self, position: Int) -> read T? {
  claim (result is not none) == @positions.has(position)

  index = @positions.partition_point(kept => kept < position)
  if @positions.get(index) == position { @values[index] } else { none }
}

internal spec fn Requested.wants(self, position: Int) -> Bool {
  @waiting.has(position) or @positions.has(position)
}

// How many values it will hold, unless more are chosen.
internal spec fn Requested.room(self) -> Int { @positions.size + @waiting.size }

// It has been offered the positions before this one, and no others.
internal spec fn Requested.has_reached(self, end: Int) -> Bool {
  (every position in @positions { position < end }) and every position: Int {
    if @waiting.has(position) { position >= end }
  }
}

// Each value that it has kept is the one at that position in the list.
internal spec fn Requested.agrees_with(self, values: [T]) -> Bool {
  every index in 0..@values.size {
    identical(some(@values[index]), values.get(@positions[index]))
  }
}
