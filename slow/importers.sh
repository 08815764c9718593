#!/bin/sh
# A program with a claim of its own proves some of this package's again, for its own tables, and
# can't be released if that fails. This tries it in a new project, which takes minutes.

set -e
package=$(cd "$(dirname "$0")/.." && pwd)
work=$(mktemp -d)
trap 'rm -rf "$work"' EXIT

cd "$work"
stet new importer tool empty > /dev/null
cd importer
stet add "$package" local/folded

# An Int can count the cells of at most 62 axes that each have two coordinates.
for axes in 7 12 20 24 28 32 36 40 62; do
  cat > src/main.stet <<END
import local/folded { Bounds, Table, Traced }

fn twice(number: u8) -> Int {
  claim result >= number

  Int(number) * 2
}

fn main() {
  first = [0; $axes]
  var numbers = Table<Int, $axes>.new(Bounds { low: first, high: first }, [], [:row(0)])
  numbers.ask_for([:cell(first)])
  _ = Table<Int, $axes>.by_rows(Bounds { low: first, high: first }, [])
  numbers.fill((_, _) => twice(3))
  Console.print("{numbers.get(first)}")

  // The calculation and the rule have side effects, unlike those in the package's own proofs.
  var calls = 0, total = 0
  traced = Traced<Int, $axes>.new(
    Bounds { low: first, high: first },
    [],
    compute: (_, _) => {
      calls += 1
      twice(3)
    },
    starts: _ => [first],
    rule: (step, cell) => {
      total += step.get(cell)
      none
    },
  )

  Console.print("{traced.paths} {calls} {total}")
}
END
  echo "$axes axes"
  stet prove
done
