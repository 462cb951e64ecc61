// Facts that follow from an arena's claims, for other proofs to cite. None of this is compiled.

part of gaparena

// While a mark is live, the arena has every block that it had at the mark.
pub proof fn marked_blocks_are_kept(arena: Arena, mark: Mark) {
  claim if arena.layout_at(mark) is some(noted) { noted.blocks.is_prefix_of(arena.blocks()) }
}

// A gap's last byte has a use, so it's in a chunk, and not in the free part of the open one.
proof fn gaps_lie_below_highest_end(arena: Arena) {
  spec end = arena.layout().highest_end()

  claim every gap in arena.remembered_gaps() { gap.offset + gap.size <= end } by {
    prove arena.layout().count_uses(gap.offset + gap.size - 1) > 0
  }
}

// At any time, no block shares a byte with an earlier one or with a header.
pub proof fn blocks_are_apart(arena: Arena) {
  claim every at, block in arena.blocks() { arena.is_apart(block, arena.blocks()[..at]) } by {
    block_is_apart(arena, at)
  }
}

// A byte that a block shared would have two uses.
proof fn block_is_apart(arena: Arena, at: Int) {
  require 0 <= at < arena.blocks().size
  claim arena.is_apart(arena.blocks()[at], arena.blocks()[..at])

  block = arena.blocks()[at]
  prove every i in 0..at { not block.overlaps(arena.blocks()[i]) } by {
    byte = max(block.offset, arena.blocks()[i].offset)
    prove arena.layout().count_uses(byte) <= 1
  }

  prove every start in arena.chunks.starts { not block.overlaps(header_at(start)) } by {
    prove arena.layout().count_uses(max(block.offset, start)) <= 1
  }
}
