// Times an edit distance on a folded table, beside one that's folded by hand. The argument is the
// length of each text.

import folded { Bounds, Table }
import random

fn by_table(a: [u8], b: [u8]) -> Int {
  last = [a.size, b.size]
  var costs = Table<Int, 2>.new(
    Bounds { low: [0, 0], high: last },
    [[-1, 0], [0, -1], [-1, -1]],
    wanted: [:cell(last)],
  )
  costs.fill((done, [i, j]) => {
    if i == 0 or j == 0 { return i + j }
    substitution = done.get([i - 1, j - 1]) + Int(a[i - 1] != b[j - 1])
    min(substitution, min(done.get([i - 1, j]), done.get([i, j - 1])) + 1)
  })

  costs.get(last)
}

fn by_hand(a: [u8], b: [u8]) -> Int {
  var above = List.filled_by(b.size + 1, j => j), row = List.filled(b.size + 1, 0)
  for i in 1..=a.size {
    row[0] = i
    for j in 1..=b.size {
      row[j] = min(above[j - 1] + Int(a[i - 1] != b[j - 1]), min(above[j], row[j - 1]) + 1)
    }

    swap(edit above, edit row)
  }

  above[b.size]
}

fn report<E>(name: Str, work: fn() -> Int fails E) {
  start = Clock.monotonic()
  distance = work()
  Console.print("{name}: {distance} edits in {Clock.monotonic() - start}")
}

fn main() -> u8 {
  [arg] = Env.args() else return usage()
  length = Size.of(arg.to_int() else return usage()) else return usage()
  var rng = random.new(1)
  a = List.filled_by(length, _ => u8(rng.below(4)))
  b = List.filled_by(length, _ => u8(rng.below(4)))
  report("by hand", () => by_hand(a, b))
  report("by table", () => by_table(a, b))
  0
}

fn usage() -> u8 {
  Log.line("usage: bench LENGTH")
  2
}
