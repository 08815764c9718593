import random
import ./bounds { Bounds }
import ./model { Shape, cells_in_order, has_order, is_wanted, random_shape, random_wanted }

// Each cell holds its own name, so no cell's value can pass for another's. The steps jump about, as
// they do from one path to the next.
fn expect_right_steps<n>(shape: Shape<n>, edit rng: random.Rng) {
  if not has_order(shape.bounds, shape.offsets) { return }
  wanted = random_wanted(edit rng, shape.bounds)
  names = Table<Text, n>.new(shape.bounds, shape.offsets, wanted)
  ring_size = names.plan.ring_size
  cells = cells_in_order(shape.bounds, names.plan.order())
  var tracer = Tracer.new(names, (_, cell) => "{cell}")
  for _ in 0..10 {
    position = rng.below(cells.size)
    tracer.recall(position, (_, cell) => "{cell}")
    step = tracer.step_at(cells[position])
    for at, cell in cells {
      is_near = position - ring_size <= at <= position
      if is_near or at >= cells.size - ring_size or is_wanted(wanted, cell) {
        expect step.get(cell) == "{cell}"
      } else {
        expect step.get(cell) fails :forgotten(named) and named == cell[..]
      }
    }

    expect step.get([Int.min_value(); n]) fails :outside(_)
  }
}

test "a step shows the cells just before it and those that the full table has" (seed: u64) {
  var rng = random.new(seed)
  expect_right_steps(random_shape<1>(edit rng, 40), edit rng)
  expect_right_steps(random_shape<2>(edit rng, 8), edit rng)
  expect_right_steps(random_shape<3>(edit rng, 4), edit rng)
}

test "a cell is recalled from the start of its segment, unless it's there already" {
  var calls = List<Int>()
  var tracer = Tracer.new(Table<Int, 1>.new(Bounds { low: [0], high: [99] }, [[-1]]), (_, [i]) => i)
  for position in [52, 51, 50, 41, 3] {
    tracer.recall(position, (_, [i]) => {
      calls.push(i)
      i
    })
  }

  expect calls == [50, 51, 52, 40, 41, 0, 1, 2, 3]
}

test "recalling goes on from where it stopped, even past the end of a segment" {
  var calls = List<Int>()
  var tracer = Tracer.new(Table<Int, 1>.new(Bounds { low: [0], high: [99] }, [[-1]]), (_, [i]) => i)
  for position in [50, 52, 49, 52, 48, 53, 44, 43] {
    tracer.recall(position, (_, [i]) => {
      calls.push(i)
      i
    })
  }

  expect calls == [50, 51, 52] + List.filled_by(14, i => 40 + i) + [40, 41, 42, 43]
}
