// Tells whether an offset was declared, in a time that doesn't grow with the number of offsets.

// Hashing an offset takes about as long as comparing it with this many others.
const comparisons_per_hash = 16

// Most paths are short, or take offsets near the front of the list. Searching it is quickest for
// those, so a set is only made once the searches have wasted as much time as that will take.
internal type Offsets<n> {
  pub readonly listed: [[Int; n]],
  wasted_comparisons: Int,
  hashed: Set<[Int; n]>?,
}
  claim if @hashed is some(set) {
    every offset: [Int; n] { set.has(offset) == @listed.has(offset) }
  }

internal fn Offsets.new<n>(listed: [[Int; n]]) -> Offsets<n> {
  claim result.listed == listed

  Offsets { listed, wasted_comparisons: 0, hashed: none }
}

internal inline fn Offsets.has<n>(edit self, offset: [Int; n]) -> Bool {
  claim result == @listed.has(offset) and @listed == old @listed

  if @hashed is some(set) { return set.has(offset) }

  index = @listed.find(offset) else return false
  if index > comparisons_per_hash {
    @wasted_comparisons += index - comparisons_per_hash
    if @wasted_comparisons > comparisons_per_hash * @listed.size { @hashed = Set.of(@listed) }
  }

  true
}
