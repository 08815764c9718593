// Checks that repeating an offset costs a plan little.

import folded { Bounds, Plan }
import ./support/timing { expect_quick }

fn main() { expect_quick("six resources", () => check_six_resources()) }

fn check_six_resources() {
  bounds = Bounds { low: [0; 7], high: [100_000, 1, 1, 1, 1, 1, 1] }
  offsets = List.filled_by(100_000, k => {
    var offset = [-1; 7]
    for digit in 0..6 { offset[1 + digit] = -((k >> digit) & 1) }
    offset
  })

  plan = Plan.new(bounds, offsets)
  if plan.ring_size != 64 or plan.order() != Plan.new(bounds, offsets[..64]).order() {
    panic("the plan is wrong")
  }
}
