// Keeps the values at chosen positions, once the ring has dropped them.

import hint

// Values leave the ring in order of position, so `values` lines up with the start of `positions`,
// and only one position has to be looked at for each.
internal type Archive<T: Owned> { positions: List<Int>, values: List<T> }

internal fn Archive.new(take positions: List<Int>) -> Archive<T> {
  positions.sort()
  positions.dedup()
  Archive { positions, values: [] }
}

// How many values it holds.
internal fn Archive.size(self) -> Size { @values.size }

// Keeps the value if its position was chosen. Each position has to be offered once, in order.
internal inline fn Archive.offer(edit self, position: Int, take value: T) {
  if @positions.get(@values.size) == position { @values.push(value) }
}

internal fn Archive.get(self, position: Int) -> read T? {
  hint.no_inline()
  index = @positions.partition_point(chosen => chosen < position)
  if @positions.get(index) == position { @values.get(index) } else { none }
}
