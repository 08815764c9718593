import random

test "an offset is found exactly when it's listed, before and after the set is made" (seed: u64) {
  var rng = random.new(seed)
  listed = List.filled_by(100, _ => [rng.below(12), rng.below(12)])
  var offsets = Offsets.new(listed)
  for _ in 0..1000 {
    offset = [rng.below(12), rng.below(12)]
    expect offsets.has(offset) == listed.has(offset)
  }

  expect offsets.hashed is not none
}

test "no set is made for offsets near the front, or for a few that aren't" {
  listed = List.filled_by(1000, i => [i])
  var offsets = Offsets.new(listed)
  for turn in 0..10_000 { expect offsets.has([turn % 10]) }
  for turn in 0..10 { expect offsets.has([999 - turn]) }
  expect offsets.hashed is none
}
