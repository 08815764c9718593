// Recalls the forgotten cells of a full table, by working them out again from a saved ring.

import ./layout { lag_is_constant }
import ./ring { Ring }
import ./segments { Segments, saved_ring_is_at }
import ./store { ReadError, Table, full_at_last_turn, is_part_of, is_whole_table }

internal type Tracer<T: Owned + Copy, n> {
  // This has been filled, and then stays at the turn where recalling last stopped. So going on from
  // there costs nothing but the cells, however long the ring is.
  pub readonly cells: Table<T, n>,

  segments: Segments,

  // The ring as it was at the end of each segment, one after another.
  saved: List<T>,

  // The latest values up to that turn, with room for a segment and the ring that it starts from.
  recalled: Ring<T>,
}
  // These, the ring and a value on its way into one of them stay within the plan's figure.
  claim @saved.size + @recalled.size() + @cells.plan.ring_size + 1 <= @cells.plan.traced_count()
  claim identical(@segments, @cells.plan.segments())
  claim @saved.size == @segments.saved_room()
    and @recalled.capacity == max(@segments.recall_room(), 1)
  claim @recalled.pushed == @cells.turn() and @cells.has_been_at(@cells.plan.cell_count())
  claim @recalled.pushed == @segments.cell_count
    or @recalled.size() >= min(@recalled.pushed, @segments.ring_size)

// What a rule can read at one step of a path.
pub type Step<T: Owned + Copy, n> {
  internal readonly cells: read Table<T, n>,
  internal readonly current: [Int; n],
  position: Int,
  recalled: read Ring<T>,

  // The ring of the full table.
  last_ring: [T],
}
  claim @cells.has_been_at(@cells.plan.cell_count()) and @cells.has(@current)
  claim @position == @cells.plan.layout.position_of(@current)
    and shows_step(@recalled, @position, @cells.plan.ring_size)
  claim @last_ring.size == min(@cells.plan.cell_count(), @cells.plan.ring_size)

// Returns the value that was written to a cell. The current cell, the table's cells at its offsets
// and the wanted cells are sure to be readable.
pub inline fn Step.get<T: Owned + Copy, n>(self, cell: [Int; n]) -> read T fails ReadError {
  spec layout = @cells.plan.layout
  claim never panics
  claim every whole: List<T> {
    if succeeds and @agrees_with(whole) {
      identical(some(result), whole.get(layout.position_of(cell)))
    }
  }

  claim (fails :outside(_)) == not @cells.has(cell)
  claim if @cells.has(cell) and (cell == @current or @cells.wants(cell)) { succeeds }
  claim if @cells.has(cell) and is_step(@cells.plan.offsets, @current, cell) { succeeds }

  prove every offset in @cells.plan.offsets {
    if @cells.has(cell) and is_moved(@current, offset, cell) {
      1 <= layout.position_of(@current) - layout.position_of(cell) <= @cells.plan.ring_size
    }
  } by {
    lag_is_constant(layout, @current, offset, cell)
  }

  position = @cells.plan.layout.position(cell) else fail :outside(copy cell[..])

  // No more than a ring's worth is shown, since what else has been recalled depends on other paths.
  if 0 <= @position - position <= @cells.plan.ring_size {
    return @recalled.get(position) else panic("a step's cells have been recalled")
  }

  if @last_ring.get(position - @last_ring_start()) is some(value) { return value }
  @cells.kept(position) else fail :forgotten(copy cell[..])
}

fn Step.last_ring_start<T: Owned + Copy, n>(self) -> Int {
  @cells.plan.cell_count() - @last_ring.size
}

// Fills an unwritten table.
internal fn Tracer.new<T: Owned + Copy, n, E>(
  take cells: Table<T, n>,
  compute: fn(Table<T, n>, [Int; n]) -> T fails E,
) -> Tracer<T, n> fails E {
  proved require cells.is_blank()
  claim if succeeds {
    result.cells.continues(old cells) and result.cells.next_cell is none
  }

  claim every whole: List<T> {
    if succeeds and is_whole_table(whole, (old cells).plan, (old cells).wanted, compute) {
      result.agrees_with(whole)
    }
  }

  segments = cells.plan.segments()

  // A list that grew by itself could take twice the memory.
  var saved = List<T>()
  saved.reserve_exact(Int.of(segments.saved_room()) else panic("the trace doesn't fit in memory"))
  var recalled = Ring<T>.new(max(segments.recall_room(), 1))
  recalled.restore(segments.cell_count, [])

  for segment in 0..segments.count {
    invariant cells.continues(old cells) and cells.turn() == segments.start_of(segment)
    invariant saved.size == segment * segments.ring_size
    invariant every whole: List<T> {
      if is_whole_table(whole, cells.plan, cells.wanted, compute) {
        cells.agrees_with(whole) and are_rings_of(saved, whole, segments)
      }
    }

    for turn in segments.start_of(segment)..segments.start_of(segment + 1) {
      invariant cells.continues(old cells) and cells.turn() == turn
      invariant every whole: List<T> {
        if is_whole_table(whole, cells.plan, cells.wanted, compute) { cells.agrees_with(whole) }
      }

      cells.advance(compute)
    }

    proof saved_ring_is_at(segments, segment)
    cells.save_ring(edit saved)
  }

  prove cells.turn() == cells.plan.cell_count()
  prove cells.next_cell is none by { full_at_last_turn(cells) }
  Tracer { cells, segments, saved, recalled }
}

// Makes sure of the values that a step at this position shows. A path only goes to earlier
// positions, so it needs each segment once at most, and only up to where it enters it.
internal fn Tracer.recall<T: Owned + Copy, n, E>(
  edit self,
  position: Int,
  compute: fn(Table<T, n>, [Int; n]) -> T fails E,
) fails E {
  proved require 0 <= position < @cells.plan.cell_count()
  claim @cells.continues(old @cells)
  claim if succeeds { @has_recalled(position) }
  claim every whole: List<T> {
    if succeeds
        and (old self).agrees_with(whole)
        and is_whole_table(whole, @cells.plan, @cells.wanted, compute) {
      @agrees_with(whole)
    }
  }

  if @has_recalled(position) { return }

  if not @is_worth_going_on_to(position) {
    segment = @segments.segment_of(position)
    start = @segments.start_of(segment)
    ring = ring_before(@saved, @segments, segment)
    @cells.restore(start, ring)
    @recalled.restore(start, ring)
  }

  for turn in @recalled.pushed..position + 1 {
    invariant @cells.continues(old @cells) and @cells.turn() == turn and @recalled.pushed == turn
    invariant @recalled.capacity == old @recalled.capacity
    invariant @recalled.size() >= min(turn, @segments.ring_size)
    invariant if turn > position { shows_step(@recalled, position, @segments.ring_size) }
    invariant every whole: List<T> {
      if (old self).agrees_with(whole)
          and is_whole_table(whole, @cells.plan, @cells.wanted, compute) {
        @cells.agrees_with(whole) and @recalled.agrees_with(whole)
      }
    }

    // The copy is made after the write, so that there's never more than one value to spare.
    @cells.advance(compute)
    _ = @recalled.push(copy @cells.newest())
  }
}

// Whether to go on from where recalling stopped, and not from the start of the position's segment.
//
// A path that steps back out of a segment leaves it stopped within a ring of that start. Going on
// from there keeps the cells on both sides, for the next paths that cross. But going a segment's
// length or more could drop a cell that this path would then have to work out twice.
fn Tracer.is_worth_going_on_to<T: Owned + Copy, n>(self, position: Int) -> Bool {
  require 0 <= position < @segments.cell_count

  start = @segments.start_of(@segments.segment_of(position))
  start - @recalled.pushed <= @segments.ring_size
    and 0 <= position - @recalled.pushed < @segments.length
}

// The ring that a segment starts from, which is empty for the first.
fn ring_before<T: Owned>(saved: [T], segments: Segments, segment: Int) -> [T] {
  proved require saved.size == segments.saved_room(), 0 <= segment <= segments.count
  claim result.size == min(segments.start_of(segment), segments.ring_size)
  claim every whole: List<T> {
    if are_rings_of(saved, whole, segments) {
      is_part_of(result, whole, segments.start_of(segment) - result.size)
    }
  }

  if segment == 0 { return saved[..0] }
  proof saved_ring_is_at(segments, segment - 1)
  saved[(segment - 1) * segments.ring_size..segment * segments.ring_size]
}

internal fn Tracer.step_at<T: Owned + Copy, n>(self, cell: [Int; n]) -> Step<T, n> {
  proved require @cells.plan.layout.position(cell) is some(at) and @has_recalled(at)
  claim identical(result.cells, @cells) and result.current == cell
  claim every whole: List<T> {
    if @agrees_with(whole) { result.agrees_with(whole) }
  }

  Step {
    cells: @cells,
    current: cell,
    position: @cells.plan.layout.position(cell) else panic("a path stays in its table"),
    recalled: @recalled,
    last_ring: ring_before(@saved, @segments, @segments.count),
  }
}

// Returns the table, full again.
internal fn Tracer.into_table<T: Owned + Copy, n>(take self) -> Table<T, n> {
  claim result.continues(old @cells) and result.next_cell is none
  claim every whole: List<T> {
    if (old self).agrees_with(whole) { result.agrees_with(whole) }
  }

  var cells = take @cells
  cells.restore(@segments.cell_count, ring_before(@saved, @segments, @segments.count))
  proof full_at_last_turn(cells)
  cells
}

fn Tracer.has_recalled<T: Owned + Copy, n>(self, position: Int) -> Bool {
  shows_step(@recalled, position, @segments.ring_size)
}

// Whether the values include the one at this position, and a ring's worth before it.
fn shows_step<T: Owned>(recalled: Ring<T>, position: Int, ring_size: Int) -> Bool {
  require position >= 0, ring_size >= 1

  position < recalled.pushed and recalled.pushed - recalled.size() <= max(position - ring_size, 0)
}

// The claims above are written in these terms.

// Each value that it can show is the one at its position in the list.
pub spec fn Step.agrees_with<T: Owned + Copy, n>(self, whole: [T]) -> Bool {
  @cells.agrees_with(whole)
    and @recalled.agrees_with(whole)
    and is_part_of(@last_ring, whole, @last_ring_start())
}

internal spec fn Tracer.agrees_with<T: Owned + Copy, n>(self, whole: [T]) -> Bool {
  @cells.agrees_with(whole)
    and are_rings_of(@saved, whole, @segments)
    and @recalled.agrees_with(whole)
}

spec fn are_rings_of<T: Owned>(saved: [T], whole: [T], segments: Segments) -> Bool {
  every index in 0..saved.size {
    identical(some(saved[index]), whole.get(segments.position_saved_at(index)))
  }
}

// The second cell is at one of the offsets from the first.
internal spec fn is_step<n>(offsets: [[Int; n]], from: [Int; n], to: [Int; n]) -> Bool {
  any offset in offsets { is_moved(from, offset, to) }
}

spec fn is_moved<n>(from: [Int; n], offset: [Int; n], to: [Int; n]) -> Bool {
  every axis in 0..n { to[axis] == from[axis] + offset[axis] }
}
