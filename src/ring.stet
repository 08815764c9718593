// Keeps the latest values of a sequence, and finds them by their positions in it.

internal type Ring<T: Owned> {
  pub readonly capacity: Int,

  // How many values have been pushed, which is the next one's position.
  pub readonly pushed: Int,

  slots: List<T>,

  // The slot just after the newest value's. Keeping it saves a division in each read.
  head: Size,
}
  // It holds the latest values, up to its capacity.
  claim @capacity >= 1 and @slots.size <= min(@pushed, @capacity)
  claim min(@slots.size, 1) <= @head <= @slots.size
    and (@head == @slots.size or @slots.size == @capacity)

internal fn Ring.new(capacity: Int) -> Ring<T> {
  require capacity >= 1
  claim result.capacity == capacity and result.pushed == 0 and result.size() == 0

  // A list that grew by itself could take twice the memory.
  var slots = List<T>()
  slots.reserve_exact(capacity)
  Ring { capacity, pushed: 0, slots, head: 0 }
}

// How many values it holds.
internal fn Ring.size(self) -> Size { @slots.size }

// Returns none if the value has been dropped, or hasn't been pushed yet.
internal inline fn Ring.get(self, position: Int) -> read T? {
  claim (result is not none) == @holds(position)

  if position >= @pushed or position < @pushed - @slots.size { return none }

  slot = @head - (@pushed - position)
  @slots[if slot < 0 { slot + @slots.size } else { slot }]
}

internal inline fn Ring.newest(self) -> read T {
  proved require @size() > 0
  claim identical(some(result), @get(@pushed - 1))

  @slots[@head - 1]
}

// Returns the oldest value, if that has to make room.
internal inline fn Ring.push(edit self, take value: T) -> T? {
  claim @pushed == old @pushed + 1 and @capacity == old @capacity
  claim @size() == min((old self).size() + 1, @capacity)
  claim identical(@get(old @pushed), some(old value))
  claim identical(result, (old self).get(old @pushed - @capacity))

  // The others stay as they were.
  claim every position in @pushed - @capacity..@pushed - 1 {
    identical(@get(position), (old self).get(position))
  }

  @pushed += 1
  if @slots.size < @capacity {
    // This does nothing unless the ring is a copy, which has lost the room that `new` reserved.
    @slots.reserve_exact(@capacity - @slots.size)
    @slots.push(value)
    @head += 1
    return none
  }

  slot = if @head == @slots.size { 0 } else { @head }
  @head = slot + 1
  replace(edit @slots[slot], value)
}

// Adds a copy of each value to a list, from the oldest to the newest.
internal fn Ring.copy_to<T: Owned + Copy>(self, edit saved: List<T>) {
  claim saved.size == old saved.size + @size()
  claim every index in 0..old saved.size { identical(saved[index], (old saved)[index]) }
  claim every index in old saved.size..saved.size {
    identical(some(saved[index]), @get(@pushed - (saved.size - index)))
  }

  saved.extend(@slots[@head..])
  saved.extend(@slots[..@head])
}

// Goes to where it would be after so many pushes, given the latest few of their values.
internal fn Ring.restore<T: Owned + Copy>(edit self, pushed: Int, saved: [T]) {
  require saved.size <= min(pushed, @capacity)
  claim @pushed == pushed and @capacity == old @capacity and @size() == saved.size
  claim every position in pushed - saved.size..pushed {
    identical(@get(position), some(saved[position - (pushed - saved.size)]))
  }

  @slots.clear()
  @slots.extend(saved)
  @head = saved.size
  @pushed = pushed
}

internal spec fn Ring.holds(self, position: Int) -> Bool {
  @pushed - @slots.size <= position < @pushed
}

// Each value that it holds is the one at that position in the list.
internal spec fn Ring.agrees_with(self, values: [T]) -> Bool {
  every position: Int {
    if @holds(position) { identical(@get(position), values.get(position)) }
  }
}
