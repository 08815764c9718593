// Remembers the large parts of the requests that succeeded, so that a repeat of one can be skipped
// without visiting its cells.

import ./bounds { Bounds }
import ./layout { Layout }
import ./wanted { Wanted, is_inside }

// A smaller part is quick to visit again, and remembering it would add a lot to what it costs.
internal const least_remembered_cells = 32

// Most tables are never given such a part, and the box keeps those small.
internal type Granted<n> { blocks: Box<Set<Bounds<n>>>? }

internal fn Granted.new<n>() -> Granted<n> {
  claim result.size() == 0 and every block: Bounds<n> { not result.has(block) }

  Granted { blocks: none }
}

internal inline fn Granted.has_part<n>(self, layout: Layout<n>, part: Wanted<n>) -> Bool {
  require n > 0
  claim result == @has(part.as_block(layout.bounds))

  @blocks is some(blocks) and blocks.has(part.as_block(layout.bounds))
}

// How many parts it remembers.
internal fn Granted.size<n>(self) -> Size { @blocks?.size else 0 }

// A few cells make up a great many different blocks, so it starts again once it has `limit` of
// them. A part that's repeated on every turn is then visited just once more.
internal fn Granted.add<n>(edit self, layout: Layout<n>, parts: [Wanted<n>], limit: Int) {
  proved require n > 0, is_inside(parts, layout.bounds)
  claim @size() <= max((old self).size(), max(limit, 1))
  claim every block: Bounds<n> {
    if @has(block) {
      (old self).has(block) or any part in parts { part.as_block(layout.bounds) == block }
    }
  }

  for part in parts {
    block = part.as_block(layout.bounds)
    if block.is_empty() or layout.of_block(block).cell_count < least_remembered_cells { continue }
    if @blocks is none { @blocks = Box.of(Set<Bounds<n>>()) }
    if edit @blocks is some(blocks) {
      if blocks.size >= limit { blocks.clear() }
      blocks.add(block)
    }
  }
}

internal spec fn Granted.has<n>(self, block: Bounds<n>) -> Bool {
  @blocks is some(blocks) and blocks.has(block)
}
