// Recalls the forgotten cells of a full table, by working them out again from a saved ring.

import ./segments { Segments }
import ./store { ReadError, Table }

internal type Tracer<T: Owned + Copy, n> {
  // This is full, except while cells are being recalled.
  pub readonly filled: Table<T, n>,

  segments: Segments,

  // The ring as it was at the end of each segment, one after another.
  saved: List<T>,

  // The ring that one segment starts from and then its values, from the position `first` on.
  recalled: List<T>,
  first: Int,
}

// What a rule can read at one step of a path.
pub type Step<T: Owned + Copy, n> {
  filled: read Table<T, n>,

  // The current cell's value comes last, after a ring's worth of earlier ones. No more are shown,
  // since what else has been recalled depends on the earlier paths.
  recent: [T],
  first: Int,
}

// Returns the value that was written to a cell. The current cell, the table's cells at its offsets
// and the wanted cells are sure to be readable.
pub fn Step.get<T: Owned + Copy, n>(self, cell: [Int; n]) -> read T fails ReadError {
  if @filled.plan.layout.position(cell) is some(position)
      and @recent.get(position - @first) is some(value) {
    return value
  }

  @filled.get(cell)
}

// Fills an unwritten table.
internal fn Tracer.new<T: Owned + Copy, n, E>(
  take cells: Table<T, n>,
  compute: fn(Table<T, n>, [Int; n]) -> T fails E,
) -> Tracer<T, n> fails E {
  segments = cells.plan.segments()

  // A list that grew by itself could take twice the memory.
  var saved = List<T>(), recalled = List<T>()
  saved.reserve_exact(Int.of(segments.saved_room) else panic("the trace doesn't fit in memory"))
  recalled.reserve_exact(segments.recall_room)

  var left = segments.length
  while cells.next_cell is some(cell) {
    cells.write_next(cell, compute(cells, cell))
    left -= 1
    if left == 0 or cells.next_cell is none {
      cells.save_ring(edit saved)
      left = segments.length
    }
  }

  Tracer { filled: cells, segments, saved, recalled, first: 0 }
}

// Makes sure of the values that a step at this position shows. A path only goes to earlier
// positions, so it needs each segment once at most, and only up to where it enters it.
internal fn Tracer.recall<T: Owned + Copy, n, E>(
  edit self,
  position: Int,
  compute: fn(Table<T, n>, [Int; n]) -> T fails E,
) fails E {
  if @has_recalled(position) { return }

  ring_size = @filled.plan.ring_size
  segment = position / @segments.length
  start = segment * @segments.length

  // The first segment starts from an empty ring.
  ring = @saved[max(segment - 1, 0) * ring_size..segment * ring_size]
  @filled.restore(start, ring)
  @first = start - ring.size
  @recalled.clear()
  @recalled.extend(ring)
  for _ in start..=position {
    cell = @filled.next_cell else panic("each position has a cell")
    value = compute(@filled, cell)
    @recalled.push(value)
    @filled.write_next(cell, value)
  }

  // The wanted cells can only be read from a full table.
  @filled.restore(@filled.plan.cell_count(), @saved[@saved.size - ring_size..])
}

internal fn Tracer.step_at<T: Owned + Copy, n>(self, position: Int) -> Step<T, n> {
  proved require @has_recalled(position)

  first = max(position - @filled.plan.ring_size, 0)
  Step { filled: @filled, recent: @recalled[first - @first..=position - @first], first }
}

internal fn Tracer.into_table<T: Owned + Copy, n>(take self) -> Table<T, n> { take @filled }

fn Tracer.has_recalled<T: Owned + Copy, n>(self, position: Int) -> Bool {
  @first <= max(position - @filled.plan.ring_size, 0) and position - @first < @recalled.size
}
