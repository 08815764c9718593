// What a table asks of the heap, which doesn't rest on the table's own count of what it stores, and
// how it goes back to an earlier turn.

import random
import sim
import ./model { cells_in_order, random_wanted }

// Each cell reads the one above and the one to its left, so the ring is one row long.
fn grid(rows: Int, columns: Int, wanted: [Wanted<2>]) -> Table<Int, 2> {
  Table.new(Bounds { low: [1, 1], high: [rows, columns] }, [[-1, 0], [0, -1]], wanted)
}

fn column(at: Int, rows: Int) -> Wanted<2> { :block(Bounds { low: [1, at], high: [rows, at] }) }

// What making a grid takes beyond the smallest one, which pays for the same search.
fn bytes_to_make(rows: Int, columns: Int, wanted: [Wanted<2>]) -> Int {
  sim.bytes_allocated(() => { _ = grid(rows, columns, wanted) })
    - sim.bytes_allocated(() => { _ = grid(4, 4, []) })
    + 4 * 8
}

test "a table reserves its ring and no more, however many cells it has" {
  rows = each(2_000, 90_000, 1 << 50)
  expect bytes_to_make(rows, 1025, []) == 1025 * 8
}

test "a wanted cell reserves its value and 8 bytes" {
  expect bytes_to_make(5000, 1025, [column(7, 5000)]) == 1025 * 8 + 5000 * (8 + 8)
}

test "a cell that two parts name is kept once, and the list with the repeat is replaced" {
  wanted: List<Wanted<2>> = [:row(3), :cell([3, 1025]), :row(4)]
  with_repeat = (2 * 1025 + 1) * 8
  expect bytes_to_make(5000, 1025, wanted) == 1025 * 8 + 2 * 1025 * (8 + 8) + with_repeat
}

// std's sort takes 12 bytes an item, and a few thousand more.
test "parts that aren't in the order of writing take about 12 more bytes a cell to sort" {
  wanted = [column(9, 50_000), column(7, 50_000)]
  expect bytes_to_make(50_000, 1025, wanted) <= 1025 * 8 + 100_000 * (8 + 8 + 13)
}

test "filling a table takes no more memory" {
  var numbers = grid(300, 65, [column(7, 300), :row(3)])
  expect sim.bytes_allocated(() => numbers.fill((done, [i, j]) => {
    if i == 1 or j == 1 { 0 } else { min(done.get([i - 1, j]), done.get([i, j - 1])) + 1 }
  })) == 0

  expect numbers.get([3, 65]) == 2
}

test "a copy of an unwritten table takes no more than its ring and its wanted cells" {
  blank = grid(3000, 1025, [column(7, 1025)])
  var numbers = copy blank
  expect sim.bytes_allocated(() => numbers.fill((_, [i, j]) => i + j)) <= (1025 + 1025) * 8
  expect numbers.get([9, 7]) == 16 and blank.stored_count() == 0
}

test "a table that's copied at any turn stays within its ring and its wanted cells" (seed: u64) {
  var rng = random.new(seed)
  bounds = Bounds { low: [1, 1], high: [4 + rng.below(30), 4 + rng.below(30)] }
  wanted = random_wanted(edit rng, bounds)
  var original = grid(bounds.high[0], bounds.high[1], wanted)
  cells = cells_in_order(bounds, original.plan.order())
  for cell in cells[..rng.below(1 + (cells.size >> rng.below(8)))] { original.set(cell, 1) }

  used = sim.bytes_allocated(() => {
    var numbers = copy original
    numbers.fill((_, _) => 2)
  })

  // A list has room for at least four items.
  kept = max(cells.count(cell => model.is_wanted(wanted, cell)), 4)
  expect used <= original.plan.ring_size * 8 + kept * (8 + 8)
}

test "a plan counts wanted cells that wouldn't fit in memory" {
  bounds = Bounds { low: [1, 1], high: [4, 1 << 60] }
  plan = Plan.new(bounds, [[0, -1]])
  expect plan.ring_size == 1 and plan.wanted_count([]) == 0
  expect plan.wanted_count([:row(2), column(7, 4), column(7, 0), :cell([2, 7])]) == (1 << 60) + 5
  expect plan.wanted_count([:block(bounds), :block(bounds)]) == i128(Int.max_value()) + 1
  expect plan.wanted_count([:row(2), :row(5)]) fails :not_in_table([5, 1])
}

// All that a calculation could learn from the table.
fn answers(numbers: Table<Int, 2>, cells: [[Int; 2]]) -> ([Int; 2]?, Int, List<Text>) {
  reads = cells.map(cell => { "{numbers.get(cell)}" } catch e { "{e}" })
  (numbers.next_cell, numbers.stored_count(), reads)
}

test "a table that's restored to a turn answers as it did then, and goes on from there" (
  seed: u64,
) {
  var rng = random.new(seed)
  bounds = Bounds { low: [1, 1], high: [1 + rng.below(6), 1 + rng.below(6)] }
  var numbers = grid(bounds.high[0], bounds.high[1], random_wanted(edit rng, bounds))
  cells = cells_in_order(bounds, numbers.plan.order())
  var rings = List.filled(cells.size + 1, List<Int>())
  var first_time = List.filled(1, answers(numbers, cells))
  for turn, cell in cells {
    numbers.set(cell, turn)
    numbers.save_ring(edit rings[turn + 1])
    first_time.push(answers(numbers, cells))
  }

  for _ in 0..5 {
    from = rng.below(cells.size + 1)
    numbers.restore(from, rings[from])
    expect answers(numbers, cells) == first_time[from]
    for turn in from..min(from + rng.below(12), cells.size) {
      numbers.set(cells[turn], turn)
      expect answers(numbers, cells) == first_time[turn + 1]
    }
  }
}

test "a request reserves its cells' room, so filling takes no more memory" {
  var numbers = grid(300, 65, [:row(3)])
  numbers.ask_for([column(7, 300), :row(4)])
  numbers.ask_for([column(9, 300)])
  expect sim.bytes_allocated(() => numbers.fill((_, [i, j]) => i + j)) == 0
  expect numbers.get([100, 9]) == 109
}

test "a copy reserves the room of its requested cells again, and no more" {
  var asked = grid(3000, 65, [])
  asked.ask_for([column(7, 1025)])
  var numbers = copy asked
  expect sim.bytes_allocated(() => numbers.fill((_, [i, j]) => i + j)) == 65 * 8 + 1025 * (8 + 8)
  expect numbers.get([9, 7]) == 16 and asked.stored_count() == 0
}

test "a table remembers no more parts than it has wanted cells, however many are named" {
  var numbers = grid(300, 100, [])
  for low in 1..=60 {
    for high in low + 40..=100 {
      numbers.ask_for([:block(Bounds { low: [3, low], high: [3, high] })])
      expect 1 <= numbers.granted.size() <= 100
    }
  }

  numbers.fill((_, [i, j]) => i + j)
  expect numbers.get([3, 1]) == 4 and numbers.stored_count() == 200
}
