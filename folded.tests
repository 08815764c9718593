import random
import ./src/model {
  Shape, cells_in_order, has_order, is_wanted, moved, random_shape, random_wanted,
}

fn fibonacci_table(last: Int) -> Table<Int, 1> {
  Table.new(Bounds { low: [0], high: [last] }, [[-1], [-2]])
}

fn fibonacci(numbers: Table<Int, 1>, cell: [Int; 1]) -> Int {
  [i] = cell
  if i < 2 { i } else { numbers.get([i - 1]) + numbers.get([i - 2]) }
}

test "Fibonacci numbers need two slots" {
  var numbers = fibonacci_table(90)
  numbers.fill(fibonacci)
  expect numbers.get([90]) == 2_880_067_194_370_816_120
  expect numbers.stored_count() == 2 and numbers.next_cell is none
}

test "a read says why it has no value" {
  var numbers = fibonacci_table(9)
  expect numbers.get([0]) fails :unwritten([0])
  for i in 0..3 { numbers.set([i], 10 * i) }
  expect numbers.get([1]) == 10 and numbers.get([2]) == 20
  expect numbers.get([0]) fails :forgotten([0])
  expect numbers.get([3]) fails :unwritten([3])
  expect numbers.get([-1]) fails :outside([-1])
  expect numbers.get([10]) fails :outside([10])
}

test "a write out of turn is refused, and changes nothing" {
  var numbers = fibonacci_table(9)
  numbers.set([0], 7)
  expect numbers.set([0], 8) fails :already_written([0])
  expect numbers.set([2], 8) fails :too_early([2])
  expect numbers.set([10], 8) fails :outside([10])
  expect numbers.get([0]) == 7 and numbers.next_cell == [1] and numbers.stored_count() == 1
}

test "each error names its cell" {
  expect "{ReadError.outside([1, 2])}" == "can't read [1, 2], which is outside the table"
  expect "{ReadError.unwritten([1])}" == "can't read [1], which hasn't been written yet"
  expect "{ReadError.forgotten([1])}" == "can't read [1], which has been forgotten"
  expect "{WriteError.outside([1, 2])}" == "can't write [1, 2], which is outside the table"
  expect "{WriteError.already_written([1])}" == "can't write [1], which has been written already"
  expect "{WriteError.too_early([1])}"
    == "can't write [1] until the cells before it have been written"
}

test "a fill that reads too far back stops there, and can be resumed" {
  var numbers = fibonacci_table(10)
  expect numbers.fill((done, [i]) => if i < 3 {
    min(i, 1)
  } else {
    done.get([i - 3])
  }) fails :forgotten([0])

  expect numbers.next_cell == [3]
  numbers.fill(fibonacci)
  expect numbers.get([10]) == 55
}

test "an empty table is finished from the start" {
  var numbers = fibonacci_table(-1)
  numbers.fill((_, _) => panic("there's no cell to compute"))
  expect numbers.next_cell is none and numbers.stored_count() == 0
  expect numbers.get([0]) fails :outside([0])
  expect numbers.set([0], 1) fails :outside([0])
}

const square = Bounds { low: [0, 0], high: [9, 9] }

fn filled_square(wanted: [Wanted<2>]) -> Table<Int, 2> {
  var numbers = Table<Int, 2>.new(square, [[0, -1]], wanted)
  numbers.fill((_, [i, j]) => 10 * i + j)
  numbers
}

test "a wanted row, column and cell outlast the ring" {
  numbers = filled_square([:row(2), :block(Bounds { low: [0, 7], high: [9, 7] }), :cell([0, 0])])
  at = each(0..10)
  expect numbers.get([2, at]) == 20 + at and numbers.get([at, 7]) == 10 * at + 7
  expect numbers.get([0, 0]) == 0
  expect numbers.get([0, 1]) fails :forgotten(_)
}

test "a wanted cell is stored once, even if it's asked for twice or is still in the ring" {
  expect filled_square([:row(9), :row(9), :cell([9, 0])]).stored_count() == 10
}

test "wanting a cell outside the table is refused" {
  expect filled_square([:row(0), :row(10)]) fails :not_in_table([10, 0])
  expect filled_square([:cell([0, -1])]) fails :not_in_table([0, -1])
  expect filled_square([:block(Bounds { low: [-1, 0], high: [3, 3] })]) fails :not_in_table([-1, 0])
  expect filled_square([:block(Bounds { low: [5, 5], high: [5, 10] })]) fails :not_in_table([5, 10])
  expect "{WantedError.not_in_table([10, 0])}" == "the wanted cell [10, 0] is outside the table"
}

fn read_both(index: Int) -> Int {
  var numbers = fibonacci_table(9)
  numbers.fill(fibonacci)
  numbers.get([index]) + filled_square([:row(9)]).get([9, index])
}

test "one function can pass on the failures of tables with different numbers of axes" {
  expect read_both(9) == 34 + 99
  expect read_both(0) fails :forgotten([0])
}

test "an empty block or row asks for nothing" {
  expect filled_square([:block(Bounds { low: [20, 0], high: [19, 0] })]).stored_count() == 1
  expect Table<Int, 2>.new(Bounds { low: [0, 0], high: [3, -1] }, [], [:row(3)]) succeeds
}

test "a wanted row may reach the ends of Int" {
  (least, most) = (Int.min_value(), Int.max_value())
  bounds = Bounds { low: [least, most - 2], high: [least + 2, most] }
  var numbers = Table<Int, 2>.new(bounds, [[0, 1]], [:row(least)])
  numbers.fill((_, [_, j]) => j)
  column = most - each(0..3)
  expect numbers.get([least, column]) == column
}

// Moves each axis of a small table so that it touches one end of Int.
fn expect_working_at_ends<n>(shape: Shape<n>, edit rng: random.Rng) {
  if not has_order(shape.bounds, shape.offsets) { return }
  var bounds = shape.bounds
  for axis in 0..n {
    length = bounds.high[axis] - bounds.low[axis]
    bounds.low[axis] = if rng.below(2) == 0 { Int.min_value() } else { Int.max_value() - length }
    bounds.high[axis] = bounds.low[axis] + length
  }

  wanted = random_wanted(edit rng, bounds)
  var names = Table<Text, n>.new(bounds, shape.offsets, wanted)
  unmoved = Plan.new(shape.bounds, shape.offsets)
  expect names.plan.order() == unmoved.order() and names.plan.ring_size == unmoved.ring_size

  names.fill((_, cell) => "{cell}")
  for cell in cells_in_order(bounds, unmoved.order()) {
    if is_wanted(wanted, cell) { expect names.get(cell) == "{cell}" }
  }
}

test "a table works the same at the ends of Int" (seed: u64) {
  var rng = random.new(seed)
  expect_working_at_ends(random_shape<1>(edit rng, 12), edit rng)
  expect_working_at_ends(random_shape<2>(edit rng, 6), edit rng)
  expect_working_at_ends(random_shape<3>(edit rng, 4), edit rng)
}

unique type Token { number: Int }

test "values needn't be copyable" {
  var tokens = Table<Token, 1>.new(Bounds { low: [0], high: [5] }, [[1]], [:cell([4])])
  tokens.fill((done, [i]) => Token {
    number: if i == 5 { 0 } else { done.get([i + 1]).number + 1 },
  })

  expect tokens.get([0]).number == 5 and tokens.get([4]).number == 1
}

// Each cell holds its own name, so no cell's value can pass for another's. Every cell is read and
// written at every turn.
fn expect_safe_table<n>(shape: Shape<n>, edit rng: random.Rng) {
  wanted = random_wanted(edit rng, shape.bounds)
  var names = Table<Text, n>.new(shape.bounds, shape.offsets, wanted) catch :no_order(_) {
    expect not has_order(shape.bounds, shape.offsets)
    return
  }

  cells = cells_in_order(shape.bounds, names.plan.order())
  expect names.plan.wanted_count(wanted)
    == wanted.sum(part => cells.count(cell => is_wanted([part], cell)))
  for turn in 0..=cells.size {
    var readable = 0
    for at, cell in cells {
      if at >= turn {
        expect names.get(cell) fails :unwritten(named) and named == cell[..]
      } else if at >= turn - names.plan.ring_size or is_wanted(wanted, cell) {
        readable += 1
        expect names.get(cell) == "{cell}"
      } else {
        expect names.get(cell) fails :forgotten(named) and named == cell[..]
      }

      if at < turn {
        expect names.set(cell, "again") fails :already_written(named) and named == cell[..]
      }

      if at > turn {
        expect names.set(cell, "early") fails :too_early(named) and named == cell[..]
      }
    }

    expect names.stored_count() == readable
    expect names.next_cell == cells.get(turn)
    reader = cells.get(turn) else break
    for offset in shape.offsets {
      source = moved(reader, offset)
      if cells.has(source) {
        expect names.get(source) == "{source}"
      } else {
        expect names.get(source) fails :outside(_)
      }
    }

    names.set(reader, "{reader}")
  }
}

test "at every turn, each read gives its own cell's value or the right error" (seed: u64) {
  var rng = random.new(seed)
  expect_safe_table(random_shape<1>(edit rng, 12), edit rng)
  expect_safe_table(random_shape<2>(edit rng, 6), edit rng)
  expect_safe_table(random_shape<3>(edit rng, 4), edit rng)
  expect_safe_table(random_shape<5>(edit rng, 2), edit rng)
}

type Interrupted {}

// `fill` is interrupted once, at a random cell, and then resumed.
fn expect_faithful_fill<n>(shape: Shape<n>, edit rng: random.Rng) {
  if not has_order(shape.bounds, shape.offsets) { return }
  wanted = random_wanted(edit rng, shape.bounds)
  var names = Table<Text, n>.new(shape.bounds, shape.offsets, wanted)
  cells = cells_in_order(shape.bounds, names.plan.order())
  stop = cells[rng.below(cells.size)]
  var computed = List<[Int; n]>()
  for is_resumed in [false, true] {
    names.fill((done, cell) => {
      if cell == stop and not is_resumed { fail Interrupted {} }
      for offset in shape.offsets {
        source = moved(cell, offset)
        if cells.has(source) { expect done.get(source) == "{source}" }
      }

      computed.push(cell)
      "{cell}"
    }) catch Interrupted(_) {}

    expect names.next_cell == if is_resumed { none } else { stop }
  }

  expect computed == cells
  for cell in cells {
    if is_wanted(wanted, cell) { expect names.get(cell) == "{cell}" }
  }
}

test "fill computes each cell once and in turn, from its offsets, and stores the result" (
  seed: u64,
) {
  var rng = random.new(seed)
  expect_faithful_fill(random_shape<1>(edit rng, 12), edit rng)
  expect_faithful_fill(random_shape<2>(edit rng, 6), edit rng)
  expect_faithful_fill(random_shape<3>(edit rng, 4), edit rng)
  expect_faithful_fill(random_shape<7>(edit rng, 2), edit rng)
}

test "a table with several faults is refused for its offsets, and then for its size" {
  huge = Bounds { low: [0], high: [Int.max_value()] }
  expect Table<Int, 1>.new(huge, [[1], [-1]], [:row(-1)]) fails :no_order(_)
  expect Table<Int, 1>.new(huge, [[1]], [:row(-1)]) fails :too_many_cells
}
