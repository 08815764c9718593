// Checks that repeating an offset costs a plan little.

import folded { Bounds, Plan }
import random
import ./support/timing { expect_quick }

fn main() {
  var rng = random.new(1)
  for _ in 0..3 {
    check_drawn_repeats<2>(edit rng)
    check_drawn_repeats<3>(edit rng)
    check_drawn_repeats<4>(edit rng)
    check_drawn_repeats<5>(edit rng)
    check_drawn_repeats<6>(edit rng)
    check_drawn_repeats<9>(edit rng)
    check_drawn_repeats<30>(edit rng)
  }

  expect_quick("six resources", () => check_six_resources())
}

// A list that's drawn from a few offsets gets the same plan as they do. They all go back along the
// first axis, which leaves the search a great many orders to try.
fn check_drawn_repeats<n>(edit rng: random.Rng) {
  require n > 0

  bounds = Bounds { low: [0; n], high: [2; n] }
  few = List.filled_by(1 + rng.below(40), _ => {
    var offset = [-1; n]
    for axis in 1..n { offset[axis] = -rng.below(3) }
    offset
  })

  many = List.filled_by(400_000, _ => few[rng.below(few.size)]) + few
  expected = Plan.new(bounds, few)
  expect_quick("repeats of {few.size} offsets on {n} axes", () => {
    plan = Plan.new(bounds, many)
    if plan.order() != expected.order() or plan.ring_size != expected.ring_size {
      panic("repeats changed the plan")
    }
  })
}

fn check_six_resources() {
  bounds = Bounds { low: [0; 7], high: [100_000, 1, 1, 1, 1, 1, 1] }
  offsets = List.filled_by(100_000, k => {
    var offset = [-1; 7]
    for digit in 0..6 { offset[1 + digit] = -((k >> digit) & 1) }
    offset
  })

  plan = Plan.new(bounds, offsets)
  if plan.ring_size != 64 or plan.order() != Plan.new(bounds, offsets[..64]).order() {
    panic("the plan is wrong")
  }
}
