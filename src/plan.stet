// Works out how a table will be folded, without making one.

import ./bounds { Bounds }
import ./conflict { find_conflict, is_satisfiable, satisfies, satisfies_all }
import ./layout { Layout, Sweep, satisfied_means_earlier }
import ./search { best_layout, longest_lag_of }
import ./segments { Segments, room_is_balanced }
import ./wanted { Wanted, WantedError, count_wanted, is_inside, wanted_volume }

pub type PlanError =
  // No axis order and directions can satisfy these offsets together.
  | no_order(List<List<Int>>)
  // An Int can't count the cells.
  | too_many_cells

PlanError is Shown {
  fn text(self) -> Text {
    match self {
      :no_order(offsets) => "no axis order and directions can satisfy the offsets {offsets}"
      :too_many_cells => "the table has more than {Int.max_value()} cells"
    }
  }
}

pub type Plan<n> {
  internal readonly layout: Layout<n>,

  // How many of the latest values stay in memory.
  pub readonly ring_size: Int,

  internal readonly offsets: ProofOnly<List<[Int; n]>>,
}
  claim 1 <= @ring_size <= max(@layout.cell_count, 1)
  // Each cell that's read is written before its reader, and is still in the ring.
  claim every offset in @offsets {
    if @layout.bounds.fits(offset) { 1 <= @layout.lag_of(offset) <= @ring_size }
  }

// Each cell may read the cells at these offsets from itself.
pub fn Plan.new<n>(bounds: Bounds<n>, offsets: [[Int; n]]) -> Plan<n> fails PlanError {
  require n > 0
  claim if succeeds { result.layout.bounds == bounds and result.offsets == offsets }

  // Offsets are refused exactly when no order can satisfy those that have readers.
  claim (fails :no_order(_)) == not is_satisfiable(offsets.filter(offset => bounds.fits(offset)))

  // The offsets that a refusal names were declared, and clash by themselves.
  claim if fails :no_order(named) {
    (every listed in named { offsets.any(offset => offset[..] == listed) })
      and not is_satisfiable(
        offsets.filter(offset => bounds.fits(offset) and named.any(listed => listed == offset[..]))
      )
  }

  // The size is only refused if an Int can't count the cells.
  claim if fails :too_many_cells { bounds.volume() > Int.max_value() }
  claim if succeeds { result.cell_count() == bounds.volume() }

  // The ring is no longer than some value waits, and with up to six axes, no plan has a shorter
  // one.
  claim if succeeds {
    result.ring_size == 1 or any offset in offsets {
      bounds.fits(offset) and result.layout.lag_of(offset) == result.ring_size
    }
  }

  claim if succeeds and n <= 6 {
    every other: Plan<n> {
      if other.layout.bounds == bounds and other.offsets == offsets {
        result.ring_size <= other.ring_size
      }
    }
  }

  // Any other request gets a plan. The search recurses just once for each axis.
  claim never panics except ["deep recursion"]
  claim terminates

  reads = reads_of(bounds, offsets)
  conflict = find_conflict(reads)
  if not conflict.is_empty() { fail :no_order(as_listed(conflict, offsets)) }

  layout = best_layout(bounds, reads) else fail :too_many_cells

  // A value's slot can go to its last reader, which has read it by the time that it's written. So
  // the ring needs no spare slot.
  var ring_size = 1
  for index, offset in reads {
    invariant 1 <= ring_size <= max(layout.cell_count, 1)
      and every earlier in reads[..index] { 1 <= layout.lag_of(earlier) <= ring_size }

    proof satisfied_means_earlier(layout, offset)
    lag = layout.lag(offset)

    // The proofs rule this out, but only for the numbers of axes that they're checked for.
    if lag < 1 {
      panic("the search chose an order that reads a cell before it's written")
    }

    ring_size = max(ring_size, lag)
  }

  prove every other: Plan<n> {
    if other.layout.bounds == bounds and other.offsets == offsets {
      satisfies_all(other.layout.order, reads)
        and longest_lag_of(other.layout, reads) <= other.ring_size
    }
  } by {
    // Any plan's order is one that the search had to beat, since it writes each read cell first.
    prove every offset in reads { satisfies(other.layout.order, offset) } by {
      // A Plan's lags are all at least 1.
      satisfied_means_earlier(other.layout, offset)
    }
  }

  Plan { layout, ring_size, offsets: proof_only(offsets) }
}

// The offsets that have readers. The search tries each against every order, so repeats are dropped,
// except with one or two axes. Their few orders can take less time to try than a set takes to make.
fn reads_of<n>(bounds: Bounds<n>, offsets: [[Int; n]]) -> List<[Int; n]> {
  claim every offset: [Int; n] {
    result.has(offset) == (offsets.has(offset) and bounds.fits(offset))
  }

  reads = offsets.filter(offset => bounds.fits(offset))
  if n <= 2 { reads } else { Set.of(reads).into_list() }
}

// Some of the offsets, as often as they were declared and in that order.
fn as_listed<n>(chosen: [[Int; n]], offsets: [[Int; n]]) -> List<List<Int>> {
  set = Set.of(chosen)
  offsets.filter(offset => set.has(offset)).map(offset => copy offset[..])
}

// The nested loops that the cells are written in, from the outermost to the innermost.
pub fn Plan.order<n>(self) -> [Sweep; n] { @layout.order }

// How many cells the whole table has.
pub fn Plan.cell_count<n>(self) -> Int { @layout.cell_count }

// How many cells a table would keep beside its ring, at most. A cell counts once for each part that
// names it, so that can be too many for an Int. This allocates nothing for them.
pub fn Plan.wanted_count<n>(self, wanted: [Wanted<n>]) -> i128 fails WantedError {
  require n > 0
  claim succeeds == is_inside(wanted, @layout.bounds)
  claim if succeeds { result == wanted_volume(wanted, @layout.bounds) }
  claim never panics

  count_wanted(@layout, wanted)
}

// The most values that filling and tracing would hold at once, besides the paths and one copy of
// the wanted cells. That can be too many for an Int.
pub fn Plan.traced_count<n>(self) -> i128 {
  // It's at most 2√(N × R), rounded up, plus 4R.
  spec under = result - 4 * @ring_size - 1
  claim under < 0 or under * under < 4 * @cell_count() * @ring_size
  claim never panics
  claim terminates

  segments = @segments()
  proof if segments.cell_count >= 1 { room_is_balanced(segments) }

  // The 1 is for the value that has just been worked out, and isn't in the ring yet.
  segments.saved_room() + segments.recall_room() + @ring_size + 1
}

internal fn Plan.segments<n>(self) -> Segments { Segments.new(@layout.cell_count, @ring_size) }
