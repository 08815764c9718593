// Works out how a table will be folded, without making one.

import ./bounds { Bounds }
import ./conflict {
  fewer_offsets_are_satisfiable, find_conflict, is_satisfiable, satisfies, satisfies_all,
}
import ./layout { Layout, Sweep, rows_are_runs, satisfied_means_earlier }
import ./search { best_layout, best_row_layout, longest_lag_of, ring_for }
import ./segments { Segments, room_is_balanced }
import ./wanted { Wanted, WantedError, count_wanted, is_inside, wanted_volume }

pub type PlanError =
  // No axis order and directions can satisfy these offsets together.
  | no_order(List<List<Int>>)
  // An Int can't count the cells.
  | too_many_cells

PlanError is Shown {
  fn text(self) -> Text {
    match self {
      :no_order(offsets) => "no axis order and directions can satisfy the offsets {offsets}"
      :too_many_cells => "the table has more than {Int.max_value()} cells"
    }
  }
}

// Why a table can't be written a row at a time: one offset reads a lower row, and the other a
// higher one. It's no case of PlanError, since `new` can't fail this way, and its callers shouldn't
// have to handle it.
pub type RowError = | no_row_order(List<Int>, List<Int>)

RowError is Shown {
  fn text(self) -> Text {
    :no_row_order(lower, higher) = self
    "can't go a row at a time, since the offset {lower} reads a lower row and {higher} a higher one"
  }
}

pub type Plan<n> {
  internal readonly layout: Layout<n>,

  // How many of the latest values stay in memory.
  pub readonly ring_size: Int,

  internal readonly offsets: ProofOnly<List<[Int; n]>>,
}
  claim 1 <= @ring_size <= max(@layout.cell_count, 1)
  // Each cell that's read is written before its reader, and is still in the ring.
  claim every offset in @offsets {
    if @layout.bounds.fits(offset) { 1 <= @layout.lag_of(offset) <= @ring_size }
  }

// Each cell may read the cells at these offsets from itself.
pub fn Plan.new<n>(bounds: Bounds<n>, offsets: [[Int; n]]) -> Plan<n> fails PlanError {
  require n > 0
  claim if succeeds { result.layout.bounds == bounds and result.offsets == offsets }

  // Offsets are refused exactly when no order can satisfy those that have readers.
  claim (fails :no_order(_)) == not is_satisfiable(offsets.filter(offset => bounds.fits(offset)))

  // The offsets that a refusal names were declared, and clash by themselves.
  claim if fails :no_order(named) { is_clash(named, bounds, offsets) }

  // The size is only refused if an Int can't count the cells.
  claim if fails :too_many_cells { bounds.volume() > Int.max_value() }
  claim if succeeds { result.cell_count() == bounds.volume() }

  // The ring is no longer than some value waits, and with up to six axes, no plan has a shorter
  // one.
  claim if succeeds {
    result.ring_size == 1 or any offset in offsets {
      bounds.fits(offset) and result.layout.lag_of(offset) == result.ring_size
    }
  }

  claim if succeeds and n <= 6 {
    every other: Plan<n> {
      if other.layout.bounds == bounds and other.offsets == offsets {
        result.ring_size <= other.ring_size
      }
    }
  }

  // Any other request gets a plan. The search recurses just once for each axis.
  claim never panics except ["deep recursion"]
  claim terminates

  reads = satisfiable_reads(bounds, offsets)
  layout = best_layout(bounds, reads) else fail :too_many_cells
  proof every_plan_is_a_rival(bounds, offsets, reads)
  Plan.with_layout(layout, offsets, reads, 1)
}

// Like `new`, but the cells are written a row at a time, and the ring holds at least a whole row.
pub fn Plan.by_rows<n>(bounds: Bounds<n>, offsets: [[Int; n]]) -> Plan<n>
    fails PlanError | RowError {
  require n > 0
  claim if succeeds { result.layout.bounds == bounds and result.offsets == offsets }
  claim if succeeds { result.goes_by_rows() }

  // It's refused exactly when `new` would be, or when rows read each other both ways.
  spec has_order = is_satisfiable(offsets.filter(offset => bounds.fits(offset)))
  claim succeeds
    == (has_order
      and not reads_rows_both_ways(bounds, offsets)
      and bounds.volume() <= Int.max_value())
  claim (fails :no_order(_)) == not has_order
  claim (fails :no_row_order(_, _)) == (has_order and reads_rows_both_ways(bounds, offsets))

  // The ring is no longer than a row, or than some value waits. With up to six axes, no plan that
  // has the rows outside and holds a row has a shorter one.
  claim if succeeds {
    result.ring_size == result.layout.outer_stride() or any offset in offsets {
      bounds.fits(offset) and result.layout.lag_of(offset) == result.ring_size
    }
  }

  claim if succeeds and n <= 6 {
    every other: Plan<n> {
      if other.layout.bounds == bounds
          and other.offsets == offsets
          and other.layout.order[0].axis == 0 {
        result.ring_size <= max(other.ring_size, result.layout.outer_stride())
      }
    }
  }

  claim never panics except ["deep recursion"]
  claim terminates

  reads = satisfiable_reads(bounds, offsets)
  if reads.first_where(offset => offset[0] < 0) is some(lower)
      and reads.first_where(offset => offset[0] > 0) is some(higher) {
    fail RowError.no_row_order(copy lower[..], copy higher[..])
  }

  layout = best_row_layout(bounds, reads) else fail PlanError.too_many_cells
  proof every_plan_is_a_rival(bounds, offsets, reads)
  proof rows_are_runs(layout)
  Plan.with_layout(layout, offsets, reads, layout.outer_stride())
}

// The plan with the shortest ring that these reads allow, of at least `least_ring` slots.
fn Plan.with_layout<n>(
  layout: Layout<n>,
  offsets: [[Int; n]],
  reads: [[Int; n]],
  least_ring: Int,
) -> Plan<n> {
  proved require are_reads_of(reads, layout.bounds, offsets), satisfies_all(layout.order, reads)
  proved require 1 <= least_ring <= max(layout.cell_count, 1)
  claim identical(result.layout, layout) and result.offsets == offsets
  claim result.ring_size == ring_for(layout, reads, least_ring)
  claim never panics

  // A value's slot can go to its last reader, which has read it by the time that it's written. So
  // the ring needs no spare slot.
  var ring_size = least_ring
  for offset in reads {
    proof satisfied_means_earlier(layout, offset)
    lag = layout.lag(offset)

    // The proofs rule this out, but only for the numbers of axes that they're checked for.
    if lag < 1 {
      panic("the search chose an order that reads a cell before it's written")
    }

    ring_size = max(ring_size, lag)
  }

  Plan { layout, ring_size, offsets: proof_only(offsets) }
}

// The offsets that have readers, if some order satisfies them.
fn satisfiable_reads<n>(bounds: Bounds<n>, offsets: [[Int; n]]) -> List<[Int; n]> fails PlanError {
  claim if succeeds {
    are_reads_of(result, bounds, offsets) and is_satisfiable(result)
  }

  claim succeeds == is_satisfiable(offsets.filter(offset => bounds.fits(offset)))
  claim if fails { fails :no_order(_) }
  claim if fails :no_order(named) { is_clash(named, bounds, offsets) }

  // The search tries each offset against every order, so repeats are dropped, except with one or
  // two axes. Their few orders can take less time to try than a set takes to make.
  var reads = offsets.filter(offset => bounds.fits(offset))
  if n > 2 { reads = Set.of(reads).into_list() }

  conflict = find_conflict(reads)
  if conflict.is_empty() { return reads }

  named = as_listed(conflict, offsets)
  spec clashing =
    offsets.filter(offset => bounds.fits(offset) and named.any(listed => listed == offset[..]))
  proof fewer_offsets_are_satisfiable(conflict, clashing)
  fail :no_order(named)
}

// Some of the offsets, as often as they were declared and in that order.
fn as_listed<n>(chosen: [[Int; n]], offsets: [[Int; n]]) -> List<List<Int>> {
  claim every listed in result { offsets.any(offset => offset[..] == listed) }
  claim every offset in chosen {
    if offsets.has(offset) { result.any(listed => listed == offset[..]) }
  }

  set = Set.of(chosen)
  offsets.filter(offset => set.has(offset)).map(offset => copy offset[..])
}

// The nested loops that the cells are written in, from the outermost to the innermost.
pub fn Plan.order<n>(self) -> [Sweep; n] { @layout.order }

// How many cells the whole table has.
pub fn Plan.cell_count<n>(self) -> Int { @layout.cell_count }

// How many cells a table would keep beside its ring, at most. A cell counts once for each part that
// names it, so that can be too many for an Int. This allocates nothing for them.
pub fn Plan.wanted_count<n>(self, wanted: [Wanted<n>]) -> i128 fails WantedError {
  require n > 0
  claim succeeds == is_inside(wanted, @layout.bounds)
  claim if succeeds { result == wanted_volume(wanted, @layout.bounds) }
  claim never panics

  count_wanted(@layout, wanted)
}

// The most values that filling and tracing would hold at once, besides the paths and one copy of
// the wanted cells. That can be too many for an Int. A trace follows `Plan.new`, so ask that plan.
pub fn Plan.traced_count<n>(self) -> i128 {
  // It's at most 2√(N × R), rounded up, plus 4R.
  spec under = result - 4 * @ring_size - 1
  claim under < 0 or under * under < 4 * @cell_count() * @ring_size
  claim never panics
  claim terminates

  segments = @segments()
  proof if segments.cell_count >= 1 { room_is_balanced(segments) }

  // The 1 is for the value that has just been worked out, and isn't in the ring yet.
  segments.saved_room() + segments.recall_room() + @ring_size + 1
}

internal fn Plan.segments<n>(self) -> Segments { Segments.new(@layout.cell_count, @ring_size) }

// The claims above are written in these terms.

// No cell is written between two of another row, and a row's first cell is still in the ring when
// its last has been written.
pub spec fn Plan.goes_by_rows<n>(self) -> Bool { n > 0 and @layout.has_rows_in_runs(@ring_size) }

// One offset that has a reader points to a lower row, and another to a higher one.
internal spec fn reads_rows_both_ways<n>(bounds: Bounds<n>, offsets: [[Int; n]]) -> Bool {
  require n > 0

  (any offset in offsets { bounds.fits(offset) and offset[0] < 0 })
    and any offset in offsets { bounds.fits(offset) and offset[0] > 0 }
}

spec fn are_reads_of<n>(reads: [[Int; n]], bounds: Bounds<n>, offsets: [[Int; n]]) -> Bool {
  (every offset in reads { offsets.has(offset) and bounds.fits(offset) })
    and every offset in offsets { reads.has(offset) or not bounds.fits(offset) }
}

// The named offsets were declared, and no order satisfies just them.
spec fn is_clash<n>(named: [List<Int>], bounds: Bounds<n>, offsets: [[Int; n]]) -> Bool {
  (every listed in named { offsets.any(offset => offset[..] == listed) })
    and not is_satisfiable(
      offsets.filter(offset => bounds.fits(offset) and named.any(listed => listed == offset[..]))
    )
}

// Any plan's order is one that the search had to beat, since it writes each read cell first.
proof fn every_plan_is_a_rival<n>(bounds: Bounds<n>, offsets: [[Int; n]], reads: [[Int; n]]) {
  require are_reads_of(reads, bounds, offsets)
  claim every other: Plan<n> {
    if other.layout.bounds == bounds and other.offsets == offsets {
      satisfies_all(other.layout.order, reads)
        and longest_lag_of(other.layout, reads) <= other.ring_size
    }
  } by {
    prove every offset in reads { satisfies(other.layout.order, offset) } by {
      // A Plan's lags are all at least 1.
      satisfied_means_earlier(other.layout, offset)
    }
  }
}
