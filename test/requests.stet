// Asks for a cell on each of millions of turns, and checks the time and the process's peak memory.

import folded { Bounds, Table, Wanted }
import ./support/peak { peak_bytes }

const half = 2_000_000
const line = Bounds { low: [0], high: [2 * half - 1] }

// The allocator may round each large block up, and hold on to some that were freed.
const slack_bytes = 8_000_000

// README.md allows this much for a requested Int, and this much more if it has to wait.
const kept_bytes = 2 * (8 + 8)
const waiting_bytes = 64

// The smaller checks go first, since a peak never comes down.
fn main() {
  base = peak_bytes() + slack_bytes
  ask_on_each_turn("one cell, again and again", [], held: 2, pick: _ => half)
  check_peak(base)

  ask_on_each_turn("the cell that was just written", [], held: half + 1, pick: i => i)
  check_peak(base + half * kept_bytes)

  // In these two, each cell comes before a great many that are wanted already.
  ask_on_each_turn("cells from the end", [], held: half, pick: i => line.high[0] - i)
  check_peak(base + half * (kept_bytes + waiting_bytes))

  second_half = Bounds { low: [half], high: line.high }
  ask_on_each_turn("cells before a block", [:block(second_half)], held: 2 * half, pick: i => i)
}

// Writes the line, with a request after each turn of its first half.
fn ask_on_each_turn(name: Str, wanted: [Wanted<1>], held: Int, pick: fn(Int) -> Int) {
  start = Clock.monotonic()
  var doubles = Table<Int, 1>.new(line, [[-1]], wanted)
  for i in 0..half {
    doubles.set([i], 2 * i)
    doubles.ask_for([:cell([pick(i)])])
  }

  doubles.fill((_, [i]) => 2 * i)
  elapsed = Clock.monotonic() - start
  if elapsed > 10s { panic("asking for {name} took {elapsed}") }
  if doubles.stored_count() != held { panic("asking for {name} kept {doubles.stored_count()}") }
  for i in 0..half {
    if doubles.get([pick(i)]) != 2 * pick(i) { panic("the cell [{pick(i)}] is wrong") }
  }
}

fn check_peak(allowed: Int) {
  if peak_bytes() > allowed {
    panic("the peak is {peak_bytes()} bytes, which is over {allowed}")
  }
}
