// Decides whether any order can satisfy some offsets.
//
// An order satisfies an offset if, on the outermost axis where the offset isn't 0, it points
// against the sweep. So an axis can go next only if the offsets that are still undecided don't
// point both ways along it. It then decides those that move along it, which only makes the other
// axes easier.

// Returns some of the offsets that no order can satisfy together, or an empty list if some order
// satisfies them all.
internal fn find_conflict<n>(offsets: [[Int; n]]) -> List<[Int; n]> {
  var undecided = copy offsets
  while one_way_axis(undecided) is some(axis) { undecided.retain(offset => offset[axis] == 0) }

  undecided
}

// Finds an axis that some offsets move along, all in the same direction.
fn one_way_axis<n>(offsets: [[Int; n]]) -> Size? {
  for axis in 0..n {
    if offsets.any(offset => offset[axis] < 0) != offsets.any(offset => offset[axis] > 0) {
      return axis
    }
  }

  none
}
