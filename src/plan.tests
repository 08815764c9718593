import random
import ./model {
  Shape, all_orders, down, has_order, least_wait, least_wait_by_digits, longest_wait, random_shape,
  relisted, up,
}

const wide = Bounds { low: [1, 1], high: [10, 1000] }

test "the long axis goes outside, so that the ring spans the short one" {
  plan = Plan.new(wide, [[-1, 0], [0, -1], [-1, -1]])
  expect plan.order() == [up(1), up(0)] and plan.ring_size == 11 and plan.cell_count() == 10_000
}

test "an axis that's read both ways has to go inside, even if it's long" {
  plan = Plan.new(wide, [[1, -1], [1, 1]])
  expect plan.order() == [down(0), up(1)] and plan.ring_size == 1001
}

test "a free direction is chosen to shorten the ring" {
  plan = Plan.new(Bounds { low: [1, 1], high: [1000, 10] }, [[-1, -3]])
  expect plan.order() == [up(0), down(1)] and plan.ring_size == 7
}

test "an axis that isn't read along costs nothing" {
  plan = Plan.new(wide, [[0, -1], [0, -2]])
  expect plan.order() == [up(0), up(1)] and plan.ring_size == 2
}

test "with no offsets, only the latest value stays" {
  plan = Plan.new(wide, [])
  expect plan.order() == [up(0), up(1)] and plan.ring_size == 1
}

test "a refusal names the offsets that clash" {
  expect Plan.new(wide, [[-1, 0], [0, 1], [0, -1]]) fails :no_order([[0, 1], [0, -1]])
  expect Plan.new(wide, [[0, 0]]) fails :no_order([[0, 0]])
  expect "{PlanError.no_order([[1], [-1]])}"
    == "no axis order and directions can satisfy the offsets [[1], [-1]]"
}

test "an offset that's too long to have a reader is ignored" {
  plan = Plan.new(wide, [[-1, 0], [10, 0], [0, -1000], [Int.min_value(), Int.max_value()]])
  expect plan.ring_size == 1
}

test "only a table that an Int can't count is too large" {
  plan = Plan.new(Bounds { low: [1], high: [Int.max_value()] }, [[Int.max_value() - 1]])
  expect plan.ring_size == Int.max_value() - 1
  expect Plan.new(Bounds { low: [1, 1], high: [1 << 32, 1 << 31] }, []) fails :too_many_cells
  expect Plan.new(Bounds { low: [Int.min_value()], high: [0] }, [[-1]]) fails :too_many_cells
  expect "{PlanError.too_many_cells}" == "the table has more than 9223372036854775807 cells"
}

// Each axis has two coordinates, except the last.
fn long_box<n>(last_extent: Int) -> Bounds<n> {
  require n > 0

  var high = [2; n]
  high[n - 1] = last_extent
  Bounds { low: [1; n], high }
}

fn expect_exact_size_limit<n>() {
  require 1 < n < 63

  too_long = 1 << (64 - n)
  expect Plan.new(long_box<n>(too_long - 1), []).cell_count() == (too_long - 1) << (n - 1)
  expect Plan.new(long_box<n>(too_long), []) fails :too_many_cells
}

test "the limit on cells is the same for any number of axes" {
  expect_exact_size_limit<2>()
  expect_exact_size_limit<3>()
  expect_exact_size_limit<4>()
  expect_exact_size_limit<5>()
  expect_exact_size_limit<6>()
  expect_exact_size_limit<7>()
  expect_exact_size_limit<8>()
  expect_exact_size_limit<16>()
}

test "twenty axes are planned without trying every order" {
  var high = [1; 20], offsets = List<[Int; 20]>()
  high[13] = 99
  for axis in 0..20 {
    var offset = [0; 20]
    offset[axis] = 1
    offsets.push(offset)
  }

  plan = Plan.new(Bounds { low: [0; 20], high }, offsets)
  expect plan.order()[0] == down(13) and plan.ring_size == 1 << 19
}

fn expect_best_plan<n>(shape: Shape<n>) {
  best = least_wait(shape.bounds, shape.offsets)

  // This also checks the quicker models, which the tests with more axes rely on.
  expect has_order(shape.bounds, shape.offsets) == (best is not none)
  expect least_wait_by_digits(shape.bounds, shape.offsets) == best

  plan = Plan.new(shape.bounds, shape.offsets) catch e {
    expect best is none
    :no_order(named) = e else panic("a small table has too many cells")
    conflict = shape.offsets.filter(offset => named.any(listed => listed == offset[..]))
    expect conflict.size == named.size and least_wait(shape.bounds, conflict) is none
    return
  }

  expect longest_wait(shape.bounds, plan.order(), shape.offsets) == best
  expect best is some(wait) and plan.ring_size == max(wait, 1)

  // The model lists orders with lower axes outside and ascending sweeps first, which settles a tie.
  expect all_orders<n>()
      .first_where(order => longest_wait(shape.bounds, order, shape.offsets) == best)
    == plan.order()
}

test "a plan is refused only if no order works, and otherwise has the least ring" (seed: u64) {
  var rng = random.new(seed)
  expect_best_plan(random_shape<1>(edit rng, 9))
  expect_best_plan(random_shape<2>(edit rng, 6))
  expect_best_plan(random_shape<3>(edit rng, 4))
}

test "the same holds with four axes" {
  var rng = random.new(each(u64(0), 1, 2, 3, 4, 5, 6, 7))
  expect_best_plan(random_shape<4>(edit rng, 3))
}

// The rule of thumb would put the first axis outside, since it's read over the least share of its
// length. With six axes, that needs a ring of 33.
test "five and six axes are searched in full, where the rule of thumb would do worse" {
  five = Plan.new(Bounds { low: [1; 5], high: [5, 2, 2, 2, 2] }, [[-2, -1, -1, -1, -1]])
  expect five.order()[4].axis == 0 and five.ring_size == 3
  six = Plan.new(Bounds { low: [1; 6], high: [5, 2, 2, 2, 2, 2] }, [[-2, -1, -1, -1, -1, -1]])
  expect six.order()[5].axis == 0 and six.ring_size == 3
}

test "with seven axes, the rule of thumb comes before the tie between orders" {
  plan = Plan.new(Bounds { low: [1; 7], high: [9, 1, 1, 1, 1, 1, 1] }, [[-1, 0, 0, 0, 0, 0, 0]])
  expect plan.order() == [up(1), up(0), up(2), up(3), up(4), up(5), up(6)] and plan.ring_size == 1
}

test "a table with no cells has none that reads itself" {
  expect Plan.new(Bounds { low: [1], high: [0] }, [[0]]).cell_count() == 0
}

fn expect_least_ring<n>(shape: Shape<n>) {
  best = least_wait_by_digits(shape.bounds, shape.offsets)
  plan = Plan.new(shape.bounds, shape.offsets) catch :no_order(_) {
    expect best is none
    return
  }

  expect best is some(wait) and plan.ring_size == max(wait, 1)
}

test "the ring is still the least with five and six axes" {
  var rng = random.new(u64(each(0..12)))
  expect_least_ring(random_shape<5>(edit rng, 9))
  expect_least_ring(random_shape<6>(edit rng, 9))
}

fn expect_working_plan<n>(shape: Shape<n>) {
  plan = Plan.new(shape.bounds, shape.offsets) catch :no_order(named) {
    conflict = shape.offsets.filter(offset => named.any(listed => listed == offset[..]))
    expect conflict.size == named.size and not has_order(shape.bounds, conflict)
    return
  }

  expect longest_wait(shape.bounds, plan.order(), shape.offsets) is some(wait)
    and plan.ring_size == max(wait, 1)
}

test "with five to eight axes, a plan works, or is refused for offsets that do clash" {
  var rng = random.new(u64(each(0..40)))
  expect_working_plan(random_shape<8>(edit rng, 2))
  expect_working_plan(random_shape<7>(edit rng, 2))
  expect_working_plan(random_shape<6>(edit rng, 2))
  expect_working_plan(random_shape<5>(edit rng, 3))
}

test "offsets that chase each other round eight axes are refused, until any one is left out" {
  bounds = Bounds { low: [0; 8], high: [1; 8] }
  var offsets = List.filled_by(8, axis => {
    var offset = [0; 8]
    (offset[axis], offset[(axis + 1) % 8]) = (1, -1)
    offset
  })

  expect Plan.new(bounds, offsets) fails :no_order(named) and named.size == 8
  offsets.remove(each(0..8))
  expect longest_wait(bounds, Plan.new(bounds, offsets).order(), offsets) is not none
}

fn expect_same_when_relisted<n>(shape: Shape<n>, edit rng: random.Rng) {
  offsets = relisted(edit rng, shape.offsets)
  plan = Plan.new(shape.bounds, shape.offsets) catch :no_order(named) {
    // A refusal names the same offsets, as often as they're listed and in that order.
    clashing = offsets.map(offset => copy offset[..]).filter(offset => named.has(offset))
    expect Plan.new(shape.bounds, offsets) fails :no_order(again) and again == clashing
    return
  }

  other = Plan.new(shape.bounds, offsets)
  expect other.order() == plan.order() and other.ring_size == plan.ring_size
}

test "how the offsets are listed, and how often, never changes the plan" (seed: u64) {
  var rng = random.new(seed)
  expect_same_when_relisted(random_shape<1>(edit rng, 9), edit rng)
  expect_same_when_relisted(random_shape<2>(edit rng, 6), edit rng)
  expect_same_when_relisted(random_shape<3>(edit rng, 4), edit rng)
  expect_same_when_relisted(random_shape<4>(edit rng, 3), edit rng)
}

test "nor does it with more axes than are searched in full" {
  var rng = random.new(u64(each(0..6)))
  expect_same_when_relisted(random_shape<8>(edit rng, 3), edit rng)
}

fn alignment_plan(letters: Int) -> Plan<2> {
  Plan.new(Bounds { low: [0, 0], high: [letters, letters] }, [[-1, -1], [-1, 0], [0, -1]])
}

test "a plan says how many values tracing would hold" {
  expect Plan.new(Bounds { low: [0], high: [99] }, [[-1]]).traced_count() <= 24
  expect alignment_plan(5000).traced_count() <= 727_398
  expect alignment_plan(100_000).traced_count() <= 63_646_827
}

// The limit is 2√(N × R), rounded up, plus 4R.
fn expect_within_limit(cell_count: Int, ring_size: Int) {
  plan = Plan.new(Bounds { low: [1], high: [cell_count] }, [[-ring_size]])
  expect plan.cell_count() == cell_count and plan.ring_size == ring_size

  // The figure is within the limit if this is below 2√(N × R). Its square may not fit in an i128,
  // but a quarter of that does.
  under = max(plan.traced_count() - 4 * i128(ring_size) - 1, 0)
  expect (under / 2) * ((under + 1) / 2) < i128(cell_count) * ring_size
}

test "the figure for tracing is within its limit for every small table" {
  for cell_count in 1..80 {
    for ring_size in 1..max(cell_count, 2) { expect_within_limit(cell_count, ring_size) }
  }

  expect Plan.new(Bounds { low: [1], high: [0] }, [[-1]]).traced_count() <= 4
}

test "the figure for tracing is within its limit for huge tables too" {
  cell_count = Int.max_value() - each(0, 1, 1 << 61, 1 << 62)
  expect_within_limit(cell_count, each(1, 2, 1 << 31, 1 << 61, cell_count - 1))
}
