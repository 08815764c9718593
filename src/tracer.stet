// Recalls the forgotten cells of a full table, by working them out again from a saved ring.

import ./layout { lag_is_constant }
import ./segments { Segments, saved_ring_is_at }
import ./store { ReadError, Table, full_at_last_turn, is_part_of, is_whole_table }

internal type Tracer<T: Owned + Copy, n> {
  // This is full, except while cells are being recalled.
  pub readonly filled: Table<T, n>,

  segments: Segments,

  // The ring as it was at the end of each segment, one after another.
  saved: List<T>,

  // The ring that one segment starts from and then its values, from the position `first` on.
  recalled: List<T>,
  first: Int,
}
  // These, the ring and a value that's being worked out stay within the plan's figure.
  claim @saved.size + @recalled.size + @filled.plan.ring_size + 1 <= @filled.plan.traced_count()
  claim identical(@segments, @filled.plan.segments())
  claim @saved.size == @segments.saved_room() and @recalled.size <= @segments.recall_room()
  claim @first >= 0 and @filled.has_been_at(@filled.plan.cell_count())

// What a rule can read at one step of a path.
pub type Step<T: Owned + Copy, n> {
  internal readonly filled: read Table<T, n>,
  internal readonly current: [Int; n],

  // The current cell's value comes last, after a ring's worth of earlier ones. No more are shown,
  // since what else has been recalled depends on the earlier paths.
  recent: [T],
  first: Int,
}
  claim @filled.next_cell is none and @filled.has(@current)
  claim @first == max(@filled.plan.layout.position_of(@current) - @filled.plan.ring_size, 0)
    and @first + @recent.size == @filled.plan.layout.position_of(@current) + 1

// Returns the value that was written to a cell. The current cell, the table's cells at its offsets
// and the wanted cells are sure to be readable.
pub fn Step.get<T: Owned + Copy, n>(self, cell: [Int; n]) -> read T fails ReadError {
  spec layout = @filled.plan.layout
  claim never panics
  claim every whole: List<T> {
    if succeeds and @agrees_with(whole) {
      identical(some(result), whole.get(layout.position_of(cell)))
    }
  }

  claim (fails :outside(_)) == not @filled.has(cell)
  claim if @filled.has(cell) and (cell == @current or @filled.wants(cell)) { succeeds }
  claim if @filled.has(cell) and is_step(@filled.plan.offsets, @current, cell) { succeeds }

  prove every offset in @filled.plan.offsets {
    if @filled.has(cell) and is_moved(@current, offset, cell) {
      1 <= layout.position_of(@current) - layout.position_of(cell) <= @filled.plan.ring_size
    }
  } by {
    lag_is_constant(layout, @current, offset, cell)
  }

  if @filled.plan.layout.position(cell) is some(position)
      and @recent.get(position - @first) is some(value) {
    return value
  }

  @filled.get(cell)
}

// Fills an unwritten table.
internal fn Tracer.new<T: Owned + Copy, n, E>(
  take cells: Table<T, n>,
  compute: fn(Table<T, n>, [Int; n]) -> T fails E,
) -> Tracer<T, n> fails E {
  proved require cells.is_blank()
  claim if succeeds {
    result.filled.continues(old cells) and result.filled.next_cell is none
  }

  claim every whole: List<T> {
    if succeeds and is_whole_table(whole, (old cells).plan, (old cells).wanted, compute) {
      result.agrees_with(whole)
    }
  }

  segments = cells.plan.segments()

  // A list that grew by itself could take twice the memory.
  var saved = List<T>(), recalled = List<T>()
  saved.reserve_exact(Int.of(segments.saved_room()) else panic("the trace doesn't fit in memory"))
  recalled.reserve_exact(segments.recall_room())

  for segment in 0..segments.count {
    invariant cells.continues(old cells) and cells.turn() == segments.start_of(segment)
    invariant saved.size == segment * segments.ring_size
    invariant every whole: List<T> {
      if is_whole_table(whole, cells.plan, cells.wanted, compute) {
        cells.agrees_with(whole) and are_rings_of(saved, whole, segments)
      }
    }

    for turn in segments.start_of(segment)..segments.start_of(segment + 1) {
      invariant cells.continues(old cells) and cells.turn() == turn
      invariant every whole: List<T> {
        if is_whole_table(whole, cells.plan, cells.wanted, compute) { cells.agrees_with(whole) }
      }

      _ = cells.advance(compute)
    }

    proof saved_ring_is_at(segments, segment)
    cells.save_ring(edit saved)
  }

  prove cells.turn() == cells.plan.cell_count()
  prove cells.next_cell is none by { full_at_last_turn(cells) }
  Tracer { filled: cells, segments, saved, recalled, first: 0 }
}

// Makes sure of the values that a step at this position shows. A path only goes to earlier
// positions, so it needs each segment once at most, and only up to where it enters it.
internal fn Tracer.recall<T: Owned + Copy, n, E>(
  edit self,
  position: Int,
  compute: fn(Table<T, n>, [Int; n]) -> T fails E,
) fails E {
  proved require @filled.next_cell is none, 0 <= position < @filled.plan.cell_count()
  claim @filled.continues(old @filled)
  claim if succeeds { @filled.next_cell is none and @has_recalled(position) }
  claim every whole: List<T> {
    if succeeds
        and (old self).agrees_with(whole)
        and is_whole_table(whole, @filled.plan, @filled.wanted, compute) {
      @agrees_with(whole)
    }
  }

  if @has_recalled(position) { return }

  segment = @segments.segment_of(position)
  start = @segments.start_of(segment)
  ring = ring_before(@saved, @segments, segment)
  @filled.restore(start, ring)
  @first = start - ring.size
  @recalled.clear()
  @recalled.extend(ring)
  for turn in start..position + 1 {
    invariant @filled.continues(old @filled) and @filled.turn() == turn
    invariant @first + @recalled.size == turn
    invariant every whole: List<T> {
      if (old self).agrees_with(whole)
          and is_whole_table(whole, @filled.plan, @filled.wanted, compute) {
        @filled.agrees_with(whole) and is_part_of(@recalled, whole, @first)
      }
    }

    @recalled.push(@filled.advance(compute))
  }

  // The wanted cells can only be read from a full table.
  @filled.restore(@segments.cell_count, ring_before(@saved, @segments, @segments.count))
}

// The ring that a segment starts from, which is empty for the first.
fn ring_before<T: Owned>(saved: [T], segments: Segments, segment: Int) -> [T] {
  proved require saved.size == segments.saved_room(), 0 <= segment <= segments.count
  claim result.size == min(segments.start_of(segment), segments.ring_size)
  claim every whole: List<T> {
    if are_rings_of(saved, whole, segments) {
      is_part_of(result, whole, segments.start_of(segment) - result.size)
    }
  }

  if segment == 0 { return saved[..0] }
  proof saved_ring_is_at(segments, segment - 1)
  saved[(segment - 1) * segments.ring_size..segment * segments.ring_size]
}

internal fn Tracer.step_at<T: Owned + Copy, n>(self, cell: [Int; n]) -> Step<T, n> {
  proved require @filled.next_cell is none
  proved require @filled.plan.layout.position(cell) is some(at) and @has_recalled(at)
  claim identical(result.filled, @filled) and result.current == cell
  claim every whole: List<T> {
    if @agrees_with(whole) { result.agrees_with(whole) }
  }

  position = @filled.plan.layout.position(cell) else panic("a path stays in its table")
  first = max(position - @filled.plan.ring_size, 0)
  Step {
    filled: @filled,
    current: cell,
    recent: @recalled[first - @first..=position - @first],
    first,
  }
}

internal fn Tracer.into_table<T: Owned + Copy, n>(take self) -> Table<T, n> { take @filled }

fn Tracer.has_recalled<T: Owned + Copy, n>(self, position: Int) -> Bool {
  @first <= max(position - @filled.plan.ring_size, 0) and position - @first < @recalled.size
}

// The claims above are written in these terms.

// Each value that it can show is the one at its position in the list.
pub spec fn Step.agrees_with<T: Owned + Copy, n>(self, whole: [T]) -> Bool {
  @filled.agrees_with(whole) and is_part_of(@recent, whole, @first)
}

internal spec fn Tracer.agrees_with<T: Owned + Copy, n>(self, whole: [T]) -> Bool {
  @filled.agrees_with(whole)
    and are_rings_of(@saved, whole, @segments)
    and is_part_of(@recalled, whole, @first)
}

spec fn are_rings_of<T: Owned>(saved: [T], whole: [T], segments: Segments) -> Bool {
  every index in 0..saved.size {
    identical(some(saved[index]), whole.get(segments.position_saved_at(index)))
  }
}

// The second cell is at one of the offsets from the first.
internal spec fn is_step<n>(offsets: [[Int; n]], from: [Int; n], to: [Int; n]) -> Bool {
  any offset in offsets { is_moved(from, offset, to) }
}

spec fn is_moved<n>(from: [Int; n], offset: [Int; n], to: [Int; n]) -> Bool {
  every axis in 0..n { to[axis] == from[axis] + offset[axis] }
}
