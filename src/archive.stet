// Keeps the values at chosen positions, once the ring has dropped them.

import ./requested { Requested }

// Values leave the ring in order of position, so `values` lines up with the start of `positions`,
// and only one position has to be looked at for each.
internal type Archive<T: Owned> {
  positions: List<Int>,
  values: List<T>,

  // How many of the values have been offered. There are only more after `move_to` has gone back.
  // They stay where they are, so that tracing needs just one copy of them.
  offered: Size,

  // The other positions, which were chosen after `new`. Most tables have none, and the box saves
  // each of those about 100 bytes.
  requested: Box<Requested<T>>?,
}
  claim @offered <= @values.size <= @positions.size
  claim is_increasing(@positions)
  // No value is kept twice.
  claim every position in @positions { not @is_requested(position) }

internal fn Archive.new(take positions: List<Int>) -> Archive<T> {
  proved require is_increasing(positions)
  claim every position: Int { result.wants(position) == (old positions).has(position) }
  claim if every position in old positions { position >= 0 } { result.has_reached(0) }
  claim result.room() <= old positions.size and result.is_blank()

  // A list that grew by itself could take twice the memory.
  var values = List<T>()
  values.reserve_exact(positions.size)
  Archive { positions, values, offered: 0, requested: none }
}

// How many values can be read.
internal fn Archive.size(self) -> Size { @offered + (@requested?.size() else 0) }

// How many positions have been chosen.
internal fn Archive.chosen_count(self) -> Int {
  claim result == @room()

  @positions.size + (@requested?.chosen_count() else 0)
}

// Chooses more positions, when those before `end` have been offered.
internal fn Archive.choose(edit self, take more: List<Int>, end: Int) {
  proved require @has_reached(end)
  claim @has_reached(end) and @size() == (old self).size()
  claim (old self).room() <= @room() <= (old self).room() + old more.size
  claim every position: Int { identical(@get(position), (old self).get(position)) }
  claim every position: Int {
    @wants(position)
      == ((old self).wants(position) or (position >= end and (old more).has(position)))
  }

  more.retain(position => position >= end and @positions.get(@count_before(position)) != position)
  if @requested is none { @requested = Box.of(Requested<T>.new()) }
  if edit @requested is some(requested) { requested.choose(more) }
}

// Keeps the value if its position was chosen. Each position has to be offered once, in order.
internal inline fn Archive.offer(edit self, position: Int, take value: T) {
  proved require @has_reached(position)
  claim @has_reached(position + 1) and @positions == old @positions and @room() == (old self).room()
  claim every other: Int { @wants(other) == (old self).wants(other) }
  claim if @wants(position) { identical(@get(position), some(old value)) }
  claim every other: Int {
    other == position or identical(@get(other), (old self).get(other))
  }

  claim every whole: List<T> {
    if (old self).agrees_with(whole) and identical(some(old value), whole.get(position)) {
      @agrees_with(whole)
    }
  }

  if @positions.get(@offered) != position {
    if edit @requested is some(requested) { requested.offer(position, value) }
    return
  }

  if @offered < @values.size {
    @values[@offered] = value
  } else {
    // This does nothing unless the archive is a copy, which has lost the room that `new` reserved.
    @values.reserve_exact(@positions.size - @values.size)
    @values.push(value)
  }

  @offered += 1
}

// Goes back or forward to where it was just before this position was offered.
internal fn Archive.move_to(edit self, position: Int) {
  proved require @has_kept(position)
  claim @has_reached(position) and @positions == old @positions and identical(@values, old @values)

  @offered = @count_before(position)
}

internal fn Archive.get(self, position: Int) -> read T? {
  claim (result is not none)
    == (@positions[..@offered].has(position) or @requested?.get(position) is not none)

  index = @count_before(position)
  if index < @offered and @positions[index] == position { return @values[index] }
  @requested?.get(position)
}

// Like `get`, but it also finds a value that it has gone back past.
internal fn Archive.get_kept(self, position: Int) -> read T? {
  claim (result is not none) == @positions[..@values.size].has(position)
  claim every whole: List<T> {
    if result is not none and @agrees_with(whole) { identical(result, whole.get(position)) }
  }

  index = @count_before(position)
  if index < @values.size and @positions[index] == position { @values[index] } else { none }
}

fn Archive.count_before(self, position: Int) -> Size {
  @positions.partition_point(chosen => chosen < position)
}

internal spec fn Archive.wants(self, position: Int) -> Bool {
  @positions.has(position) or @is_requested(position)
}

spec fn Archive.is_requested(self, position: Int) -> Bool {
  @requested is some(requested) and requested.wants(position)
}

// The most values that it will hold, unless more are chosen.
internal spec fn Archive.room(self) -> Int { @positions.size + (@requested?.room() else 0) }

internal spec fn Archive.is_blank(self) -> Bool { @values.size == 0 and @requested is none }

// It has been offered the positions before this one, and no others.
internal spec fn Archive.has_reached(self, end: Int) -> Bool {
  (@requested?.has_reached(end) else true)
    and every index, position in @positions { (index < @offered) == (position < end) }
}

// It has values for the chosen positions before this one, even if it has gone back since. Only an
// archive with no requested positions can move, since a table isn't asked while it's being traced.
internal spec fn Archive.has_kept(self, end: Int) -> Bool {
  @requested is none
    and every index, position in @positions { index < @values.size or position >= end }
}

// Each value that it has kept is the one at that position in the list.
internal spec fn Archive.agrees_with(self, values: [T]) -> Bool {
  (@requested?.agrees_with(values) else true) and every index in 0..@values.size {
    identical(some(@values[index]), values.get(@positions[index]))
  }
}

internal spec fn is_increasing(positions: [Int]) -> Bool {
  every later in 0..positions.size {
    every earlier in 0..later { positions[earlier] < positions[later] }
  }
}
