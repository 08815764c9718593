// The table itself, which stores the latest cells in a ring, and older wanted ones in an archive.

import ./archive { Archive }
import ./bounds { Bounds }
import ./conflict { is_satisfiable }
import ./granted { Granted, least_remembered_cells }
import ./layout { block_keeps_order, lag_is_constant, only_cell_there, position_in_range }
import ./plan { Plan, PlanError, RowError, reads_rows_both_ways }
import ./ring { Ring }
import ./wanted {
  Wanted, WantedError, count_wanted, is_inside, is_stray, is_wanted, wanted_positions,
  wanted_volume,
}

// Why a cell can't be read. The package's failures hold lists and not arrays, so that they're the
// same type for any number of axes. Otherwise one function couldn't pass on those of two tables.
pub type ReadError = outside(List<Int>) | unwritten(List<Int>) | forgotten(List<Int>)

ReadError is Shown {
  fn text(self) -> Text {
    match self {
      :outside(cell) => "can't read {cell}, which is outside the table"
      :unwritten(cell) => "can't read {cell}, which hasn't been written yet"
      :forgotten(cell) => "can't read {cell}, which has been forgotten"
    }
  }
}

// Why a cell can't be written.
pub type WriteError = outside(List<Int>) | already_written(List<Int>) | too_early(List<Int>)

WriteError is Shown {
  fn text(self) -> Text {
    match self {
      :outside(cell) => "can't write {cell}, which is outside the table"
      :already_written(cell) => "can't write {cell}, which has been written already"
      :too_early(cell) => "can't write {cell} until the cells before it have been written"
    }
  }
}

// Why a cell of the table can't be asked for. It's no case of WantedError, since making a table
// can't fail this way, and its callers shouldn't have to handle it.
pub type RequestError = | already_forgotten(List<Int>)

RequestError is Shown {
  fn text(self) -> Text {
    :already_forgotten(cell) = self
    "can't keep {cell}, which has been forgotten already"
  }
}

// A table of T with n axes.
pub type Table<T: Owned, n> {
  pub readonly plan: Plan<n>,

  // The cell whose turn it is, or none once they've all been written.
  pub readonly next_cell: [Int; n]?,

  ring: Ring<T>,
  archive: Archive<T>,
  granted: Granted<n>,
  internal readonly wanted: ProofOnly<List<Wanted<n>>>,
}
  // The plan never changes, and only a request changes what's wanted.
  claim every method { identical(@plan, old @plan) }
  claim every method except [ask_for] { @wanted == old @wanted }
  // The archive is for the wanted cells, and no others.
  claim every cell: [Int; n] {
    if @has(cell) {
      @archive.wants(@plan.layout.position_of(cell)) == @wants(cell)
    }
  }
  // A part is only skipped as a repeat if all its cells are wanted.
  claim every block: Bounds<n> {
    if @granted.has(block) {
      every cell: [Int; n] {
        if block.has(cell) { @wants(cell) }
      }
    }
  }
  // However many requests there are, it remembers no more parts than it has wanted cells.
  claim @granted.size() <= max(@archive.room(), 1)
  claim n > 0 and @archive.room() <= wanted_volume(@wanted, @plan.layout.bounds)
  // The ring has been given the cells before the next one, and the archive those that it dropped.
  claim @ring.capacity == @plan.ring_size
    and @ring.size() == min(@ring.pushed, @ring.capacity)
    and @archive.has_reached(max(0, @ring.pushed - @ring.capacity))
  claim if @next_cell is some(cell) {
    @has(cell) and @plan.layout.position_of(cell) == @ring.pushed
  } else {
    @ring.pushed == @plan.layout.cell_count
  }

// Each cell may read the cells at these offsets from itself. So `[-1, 0]` lets the cell `[i, j]`
// read `[i - 1, j]`. The wanted cells are never forgotten.
pub fn Table.new<T: Owned, n>(
  bounds: Bounds<n>,
  offsets: [[Int; n]],
  wanted: [Wanted<n>] = [],
) -> Table<T, n> fails PlanError | WantedError {
  require n > 0
  claim if succeeds {
    result.plan.layout.bounds == bounds
      and result.plan.offsets == offsets
      and result.wanted == wanted
  }

  claim if succeeds {
    every cell: [Int; n] { not result.is_written(cell) }
  }

  claim if succeeds { result.is_blank() }

  // A table is refused exactly when it has one of three faults, and the failure names one it has.
  spec has_order = is_satisfiable(offsets.filter(offset => bounds.fits(offset)))
  claim succeeds == (has_order and bounds.volume() <= Int.max_value() and is_inside(wanted, bounds))
  claim (fails :no_order(_)) == not has_order
  claim if fails :too_many_cells { bounds.volume() > Int.max_value() }
  claim if fails :not_in_table(named) { is_stray(wanted, bounds, named) }

  Table.with_plan(Plan.new(bounds, offsets), wanted)
}

// Like `new`, but the table is written a row at a time, and its ring holds at least a whole row. So
// a row can be asked for until just after its last cell is written.
pub fn Table.by_rows<T: Owned, n>(
  bounds: Bounds<n>,
  offsets: [[Int; n]],
  wanted: [Wanted<n>] = [],
) -> Table<T, n> fails PlanError | RowError | WantedError {
  require n > 0
  claim if succeeds {
    result.plan.layout.bounds == bounds
      and result.plan.offsets == offsets
      and result.wanted == wanted
      and result.plan.goes_by_rows()
      and every cell: [Int; n] { not result.is_written(cell) }
  }

  // It's refused exactly when `new` would be, or when rows read each other both ways.
  claim succeeds
    == (is_satisfiable(offsets.filter(offset => bounds.fits(offset)))
      and not reads_rows_both_ways(bounds, offsets)
      and bounds.volume() <= Int.max_value()
      and is_inside(wanted, bounds))

  Table.with_plan(Plan.by_rows(bounds, offsets), wanted)
}

fn Table.with_plan<T: Owned, n>(plan: Plan<n>, wanted: [Wanted<n>]) -> Table<T, n>
    fails WantedError {
  require n > 0

  archive = Archive<T>.new(wanted_positions(plan.layout, wanted))
  Table {
    plan,
    next_cell: plan.layout.first_cell(),
    ring: Ring.new(plan.ring_size),
    archive,
    granted: Granted.new(),
    wanted: proof_only(wanted),
  }
}

// Returns the value that was written to a cell. Any cell that's still in memory can be read, but
// only wanted cells and those at the next cell's offsets are sure to be.
pub inline fn Table.get<T: Owned, n>(self, cell: [Int; n]) -> read T fails ReadError {
  claim never panics
  claim succeeds == (@stored(cell) is not none)
  claim if succeeds { identical(some(result), @stored(cell)) and @is_written(cell) }
  claim (fails :outside(_)) == not @has(cell)
  claim (fails :unwritten(_)) == (@has(cell) and not @is_written(cell))

  // Nothing is forgotten while it's needed.
  claim if @has(cell) and @is_read_next(cell) { succeeds }
  claim if @is_written(cell) and @wants(cell) { succeeds }

  // Any other cell is forgotten as soon as a ring's worth of later ones has been written.
  claim (fails :forgotten(_))
    == (@is_written(cell) and not @wants(cell) and @age(cell) > @plan.ring_size)

  // A table that has no next cell has no unwritten one.
  claim if @has(cell) and @next_cell is none { @is_written(cell) }

  proof reads_are_in_ring(self, cell)

  position = @plan.layout.position(cell) else fail :outside(copy cell[..])
  if @ring.get(position) is some(value) { return value }
  if position >= @ring.pushed { fail :unwritten(copy cell[..]) }
  @archive.get(position) else fail :forgotten(copy cell[..])
}

// Writes the cell whose turn it is. Any other is refused, since its slot may still be needed.
pub fn Table.set<T: Owned, n>(edit self, cell: [Int; n], take value: T) fails WriteError {
  claim never panics
  claim succeeds == (old @next_cell == cell)
  claim if succeeds { @follows(old self, cell, old value) } else { identical(self, old self) }

  if @next_cell != cell {
    position = @plan.layout.position(cell) else fail :outside(copy cell[..])
    if position < @ring.pushed { fail :already_written(copy cell[..]) }
    fail :too_early(copy cell[..])
  }

  @write_next(cell, value)
}

// Writes each remaining cell in turn, with the value that `compute` returns for it. If that fails,
// the cell stays unwritten and a later call starts from there.
pub fn Table.fill<T: Owned, n, E>(edit self, compute: fn(Table<T, n>, [Int; n]) -> T fails E)
    fails E {
  claim if succeeds { @next_cell is none }
  claim @keeps_values_of(old self)

  // Each new cell has what `compute` returned for it, when given the table at that cell's turn.
  claim every cell: [Int; n] {
    if not (old self).is_written(cell) and @stored(cell) is some(value) {
      any turn: Table<T, n> {
        turn.is_turn_between(old self, self, cell)
          and compute(turn, cell) returns computed
          and identical(computed, value)
      }
    }
  }

  // It only fails if `compute` does, for the cell that is then next.
  claim if fails {
    @next_cell is some(cell) and not (compute(self, cell) returns _)
  }

  while @next_cell is some(cell) {
    invariant identical(@plan, old @plan) and @wanted == old @wanted and @keeps_values_of(old self)
    invariant every done: [Int; n] {
      if not (old self).is_written(done) and @stored(done) is some(value) {
        any turn: Table<T, n> {
          turn.is_turn_between(old self, self, done)
            and compute(turn, done) returns computed
            and identical(computed, value)
        }
      }
    }

    decreases @plan.layout.cell_count - @ring.pushed

    @write_next(cell, compute(self, cell))
  }
}

// Makes more cells wanted, from now on. One that has been written must still be readable, or the
// whole request is refused.
pub fn Table.ask_for<T: Owned, n>(edit self, parts: [Wanted<n>]) fails WantedError | RequestError {
  claim if fails { identical(self, old self) }
  claim if succeeds { @wanted == old @wanted + parts }

  // Nothing else changes.
  claim identical(@plan, old @plan) and identical(@ring, old @ring) and @next_cell == old @next_cell
  claim every cell: [Int; n] { identical(@stored(cell), (old self).stored(cell)) }
  claim @stored_count() == (old self).stored_count()

  // It's refused exactly when it has one of two faults, and the failure names one that it has.
  spec bounds = (old @plan).layout.bounds
  claim succeeds
    == (is_inside(parts, bounds) and every cell: [Int; n] {
      not (is_wanted(parts, cell) and (old self).is_forgotten(cell))
    })

  claim (fails :not_in_table(_)) == not is_inside(parts, bounds)
  claim if fails :not_in_table(named) { is_stray(parts, bounds, named) }
  claim if fails :already_forgotten(named) {
    any cell: [Int; n] {
      cell[..] == named and is_wanted(parts, cell) and @is_forgotten(cell)
    }
  }

  // The parts are checked before their cells are listed, which may take more memory than there is.
  count = count_wanted(@plan.layout, parts)

  // Most requests have no repeat, and are spared the copy.
  var fresh = parts, without_repeats = List<Wanted<n>>()
  if parts.any(part => @granted.has_part(@plan.layout, part)) {
    without_repeats = parts.filter(part => not @granted.has_part(@plan.layout, part))
    fresh = without_repeats
  }

  for index, part in fresh {
    invariant every cell: [Int; n] {
      not (is_wanted(fresh[..index], cell) and @is_forgotten(cell))
    }

    block = part.as_block(@plan.layout.bounds)
    if block.is_empty() { continue }
    if @first_forgotten(block) is some(cell) { fail RequestError.already_forgotten(copy cell[..]) }
  }

  @archive.choose(wanted_positions(@plan.layout, fresh), @dropped_count())
  if count >= least_remembered_cells { @granted.add(@plan.layout, fresh, @archive.chosen_count()) }
  @wanted = proof_only(@wanted + parts)
}

// How many values are in memory now.
pub fn Table.stored_count<T: Owned, n>(self) -> Int {
  claim result <= @plan.ring_size + wanted_volume(@wanted, @plan.layout.bounds)

  @ring.size() + @archive.size()
}

// Adds a copy of the ring's values to a list, for `restore`.
internal fn Table.save_ring<T: Owned + Copy, n>(self, edit saved: List<T>) {
  claim saved.size == old saved.size + min(@turn(), @plan.ring_size)
  claim every index in 0..old saved.size { identical(saved[index], (old saved)[index]) }
  claim every whole: List<T> {
    if @agrees_with(whole) {
      every index in old saved.size..saved.size {
        identical(some(saved[index]), whole.get(@turn() - (saved.size - index)))
      }
    }
  }

  @ring.copy_to(edit saved)
}

// Goes back or forward to a turn that the table has been at, given the ring that was saved then.
// Every read then gets the answer that it got at that turn.
internal fn Table.restore<T: Owned + Copy, n>(edit self, turn: Int, saved: [T]) {
  proved require @has_been_at(turn), saved.size == min(turn, @plan.ring_size)
  claim @turn() == turn and @continues(old self)
  claim every whole: List<T> {
    if (old self).agrees_with(whole) and is_part_of(saved, whole, turn - saved.size) {
      @agrees_with(whole)
    }
  }

  @ring.restore(turn, saved)
  @archive.move_to(max(0, turn - @ring.capacity))
  @next_cell = @plan.layout.cell_at(turn)
}

// The value of a wanted cell that left the ring before the table was full, whatever turn the table
// has gone back to since.
internal fn Table.kept<T: Owned, n>(self, position: Int) -> read T? {
  claim every cell: [Int; n] {
    if @has(cell)
        and @wants(cell)
        and @plan.layout.position_of(cell) == position
        and position < @plan.cell_count() - @plan.ring_size
        and @has_been_at(@plan.cell_count()) {
      result is not none
    }
  }

  claim every whole: List<T> {
    if result is not none and @agrees_with(whole) { identical(result, whole.get(position)) }
  }

  @archive.get_kept(position)
}

// Works out the next cell, and writes it.
internal inline fn Table.advance<T: Owned + Copy, n, E>(
  edit self,
  compute: fn(Table<T, n>, [Int; n]) -> T fails E,
) fails E {
  proved require @turn() < @plan.cell_count()
  claim @continues(old self)
  claim @turn() == (old self).turn() + if succeeds { 1 } else { 0 }
  claim every whole: List<T> {
    if succeeds
        and (old self).agrees_with(whole)
        and is_whole_table(whole, @plan, @wanted, compute) {
      @agrees_with(whole)
    }
  }

  cell = @next_cell else panic("a table that isn't full has a next cell")
  @write_next(cell, compute(self, cell))
}

// The value that was written last.
internal inline fn Table.newest<T: Owned, n>(self) -> read T {
  proved require @turn() > 0
  claim every whole: List<T> {
    if @agrees_with(whole) { identical(some(result), whole.get(@turn() - 1)) }
  }

  @ring.newest()
}

inline fn Table.write_next<T: Owned, n>(edit self, cell: [Int; n], take value: T) {
  proved require @next_cell == cell
  claim @follows(old self, cell, old value)

  proof only_cell_there(@plan.layout, cell)
  oldest = @ring.pushed - @ring.capacity
  if take @ring.push(value) is some(dropped) { @archive.offer(oldest, dropped) }
  @next_cell = @plan.layout.cell_after(cell)
}

// The block's cells are visited in the order of writing, and only up to those in the ring.
fn Table.first_forgotten<T: Owned, n>(self, block: Bounds<n>) -> [Int; n]? {
  proved require @has(block.low), @has(block.high)
  claim if result is some(cell) {
    block.has(cell) and @is_forgotten(cell)
  } else {
    every cell: [Int; n] { not (block.has(cell) and @is_forgotten(cell)) }
  }

  inner = @plan.layout.of_block(block)
  prove every cell: [Int; n] {
    if block.has(cell) { 0 <= inner.position_of(cell) < inner.cell_count }
  } by {
    position_in_range(inner, cell)
  }

  var next = inner.first_cell()
  while next is some(cell) {
    invariant next is none or (next is some(at) and block.has(at))
    invariant every other: [Int; n] {
      if block.has(other) and 0 <= inner.position_of(other) < inner.turn_of(next) {
        not @is_forgotten(other)
      }
    }

    decreases inner.cell_count - inner.turn_of(next)

    proof only_cell_there(inner, cell)
    proof block_keeps_order(@plan.layout, inner, cell)
    position = @plan.layout.position(cell) else panic("a block's cells are in its table")
    if position >= @dropped_count() { return none }
    if @archive.get(position) is none { return cell }
    next = inner.cell_after(cell)
  }

  none
}

// How many cells have left the ring.
fn Table.dropped_count<T: Owned, n>(self) -> Int { @ring.pushed - @ring.size() }

// The claims above are written in these terms.

pub spec fn Table.has<T: Owned, n>(self, cell: [Int; n]) -> Bool { @plan.layout.bounds.has(cell) }

pub spec fn Table.wants<T: Owned, n>(self, cell: [Int; n]) -> Bool { is_wanted(@wanted, cell) }

pub spec fn Table.is_written<T: Owned, n>(self, cell: [Int; n]) -> Bool {
  @has(cell) and 0 <= @plan.layout.position_of(cell) < @ring.pushed
}

pub spec fn Table.is_forgotten<T: Owned, n>(self, cell: [Int; n]) -> Bool {
  @is_written(cell) and @stored(cell) is none
}

// How many turns ago the cell was written.
pub spec fn Table.age<T: Owned, n>(self, cell: [Int; n]) -> Int {
  @ring.pushed - @plan.layout.position_of(cell)
}

// How many cells have been written.
internal spec fn Table.turn<T: Owned, n>(self) -> Int { @ring.pushed }

internal spec fn Table.is_blank<T: Owned, n>(self) -> Bool {
  @ring.pushed == 0 and @archive.is_blank()
}

// The table has the wanted cells that had left the ring by this turn.
internal spec fn Table.has_been_at<T: Owned, n>(self, turn: Int) -> Bool {
  0 <= turn <= @plan.layout.cell_count and @archive.has_kept(max(0, turn - @ring.capacity))
}

// This is the same table as `before`, and it can still go to any turn that that could.
internal spec fn Table.continues<T: Owned, n>(self, before: Table<T, n>) -> Bool {
  identical(@plan, before.plan) and @wanted == before.wanted and every turn: Int {
    if before.has_been_at(turn) { @has_been_at(turn) }
  }
}

// Each value in memory is the one at its position in the list.
pub spec fn Table.agrees_with<T: Owned, n>(self, whole: [T]) -> Bool {
  @ring.agrees_with(whole) and @archive.agrees_with(whole)
}

// The list is a table that forgot nothing. It has what `compute` gives each cell, in the order of
// writing, whenever the values that can be read at that cell's turn are the list's own.
pub spec fn is_whole_table<T: Owned, n, E>(
  whole: [T],
  plan: Plan<n>,
  wanted: [Wanted<n>],
  compute: fn(Table<T, n>, [Int; n]) -> T fails E,
) -> Bool {
  every done: Table<T, n> {
    if identical(done.plan, plan)
        and done.wanted == wanted
        and done.agrees_with(whole)
        and done.next_cell is some(cell)
        and compute(done, cell) returns value {
      identical(some(value), whole.get(done.turn()))
    }
  }
}

// The values are the list's, from the position `first` on.
internal spec fn is_part_of<T: Owned>(values: [T], whole: [T], first: Int) -> Bool {
  every index in 0..values.size { identical(some(values[index]), whole.get(first + index)) }
}

// Whether the cell is at one of the declared offsets from the cell whose turn it is.
pub spec fn Table.is_read_next<T: Owned, n>(self, cell: [Int; n]) -> Bool {
  @next_cell is some(reader) and any offset in @plan.offsets {
    every axis in 0..n { cell[axis] == reader[axis] + offset[axis] }
  }
}

// What's in memory for a cell.
pub spec fn Table.stored<T: Owned, n>(self, cell: [Int; n]) -> read T? {
  if not @is_written(cell) { return none }
  position = @plan.layout.position_of(cell)
  if @ring.holds(position) { @ring.get(position) } else { @archive.get(position) }
}

// This table is `before`, with one cell written for the first time. Any other cell that has a value
// has the one that it had.
pub spec fn Table.follows<T: Owned, n>(
  self,
  before: Table<T, n>,
  cell: [Int; n],
  value: T,
) -> Bool {
  not before.is_written(cell)
    and @is_written(cell)
    and identical(@stored(cell), some(value))
    and every other: [Int; n] {
      if other != cell {
        @is_written(other) == before.is_written(other)
          and (@stored(other) is none or identical(@stored(other), before.stored(other)))
      }
    }
}

// Each cell that was written in `before` has the same value, unless it has been forgotten.
pub spec fn Table.keeps_values_of<T: Owned, n>(self, before: Table<T, n>) -> Bool {
  every cell: [Int; n] {
    if before.is_written(cell) {
      @is_written(cell) and (@stored(cell) is none or identical(@stored(cell), before.stored(cell)))
    }
  }
}

// This is the table at a cell's turn, on the way from `first` to `last`.
pub spec fn Table.is_turn_between<T: Owned, n>(
  self,
  first: Table<T, n>,
  last: Table<T, n>,
  cell: [Int; n],
) -> Bool {
  @next_cell == cell
    and identical(@plan, first.plan)
    and @wanted == first.wanted
    and @keeps_values_of(first)
    and last.keeps_values_of(self)
}

proof fn reads_are_in_ring<T: Owned, n>(store: Table<T, n>, cell: [Int; n]) {
  spec layout = store.plan.layout
  claim if store.has(cell) and store.is_read_next(cell) {
    1 <= store.ring.pushed - layout.position_of(cell) <= store.ring.capacity
  }

  if store.has(cell) and store.next_cell is some(reader) {
    // An offset that joins two cells fits the bounds, so the plan made the ring as long as its lag.
    prove every offset in store.plan.offsets {
      if every axis in 0..n { cell[axis] == reader[axis] + offset[axis] } {
        1 <= store.ring.pushed - layout.position_of(cell) <= store.ring.capacity
      }
    } by {
      lag_is_constant(layout, reader, offset, cell)
    }
  }
}

internal proof fn full_at_last_turn<T: Owned, n>(store: Table<T, n>) {
  claim (store.next_cell is none) == (store.turn() == store.plan.cell_count())

  if store.next_cell is some(cell) { position_in_range(store.plan.layout, cell) }
}
