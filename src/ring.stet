// Keeps the latest values of a sequence, and finds them by their positions in it.

internal type Ring<T: Owned> {
  pub readonly capacity: Int,

  // How many values have been pushed, which is the next one's position.
  pub readonly pushed: Int,

  slots: List<T>,

  // The slot just after the newest value's. Keeping it saves a division in each read.
  head: Size,
}

internal fn Ring.new(capacity: Int) -> Ring<T> {
  require capacity >= 1

  // A list that grew by itself could take twice the memory.
  var slots = List<T>()
  slots.reserve_exact(capacity)
  Ring { capacity, pushed: 0, slots, head: 0 }
}

// How many values it holds.
internal fn Ring.size(self) -> Size { @slots.size }

// Returns none if the value has been dropped, or hasn't been pushed yet.
internal inline fn Ring.get(self, position: Int) -> read T? {
  if position >= @pushed or position < @pushed - @slots.size { return none }

  slot = @head - (@pushed - position)
  @slots[if slot < 0 { slot + @slots.size } else { slot }]
}

// Returns the oldest value, if that has to make room.
internal inline fn Ring.push(edit self, take value: T) -> T? {
  @pushed += 1
  if @slots.size < @capacity {
    @slots.push(value)
    @head += 1
    return none
  }

  slot = if @head == @slots.size { 0 } else { @head }
  @head = slot + 1
  replace(edit @slots[slot], value)
}
