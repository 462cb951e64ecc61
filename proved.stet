// Laws about several calls, each as a function that makes them. This file is only here for its
// proofs, and the package's users can't import it.

import ./gaparena { Alignment, Arena, Block }

// A write to one block changes no other block, and no header.
pub fn write_to_block(edit arena: Arena, block: Block, bytes: [u8]) {
  proved require arena.blocks().has(block) and bytes.size == block.size
  claim arena.bytes(block) == bytes and arena.blocks() == (old arena).blocks()
  claim every other in arena.blocks() {
    other == block or arena.bytes(other) == (old arena).bytes(other)
  }

  claim if (old arena).has_intact_headers() { arena.has_intact_headers() }

  proof gaparena.blocks_are_apart(arena)
  arena.bytes(block).copy_from(bytes)
}
