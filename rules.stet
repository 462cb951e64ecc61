// The terms in which the arena's claims state its rules. None of this is compiled.

part of gaparena

pub spec fn Arena.region_size(self) -> Int { @region.size }

pub spec fn Arena.options(self) -> Options {
  Options { chunk_size: @chunk_size, max_gaps: u8(@catalog.contents().capacity) }
}

pub spec fn Arena.remembered_gaps(self) -> [Gap] { @catalog.contents().remembered }

pub spec fn Arena.has_gap_for(self, size: Int, alignment: Alignment) -> Bool {
  any gap in @remembered_gaps() { gap.can_hold(size, alignment) }
}

// Whether a block is empty, or fits a remembered gap, the open chunk or a new chunk.
pub spec fn Arena.has_room(self, size: Int, alignment: Alignment) -> Bool {
  size == 0
    or @has_gap_for(size, alignment)
    or next_aligned(@cursor, alignment) + size <= @limit
    or next_aligned(@frontier + chunk_header_size, alignment) + size <= @region.size
}

// Whether a block would fit after the last chunk, even with the most padding that it could need.
pub spec fn Arena.has_ample_room(self, size: Int, alignment: Int) -> Bool {
  @frontier + chunk_header_size + (alignment - 1) + size <= @region.size
}

// If any remembered gap could hold the block, it's inside one, and no smaller one could hold it.
pub spec fn Arena.is_in_tightest_gap(self, block: Block, alignment: Alignment) -> Bool {
  block.size == 0 or not @has_gap_for(block.size, alignment) or any used in @remembered_gaps() {
    used.offset <= block.offset
      and block.offset + block.size <= used.offset + used.size
      and every other in @remembered_gaps() {
        if other.can_hold(block.size, alignment) { used.size <= other.size }
      }
  }
}

// Whether each gap that has been forgotten since then had to go, and is no larger than any kept.
pub spec fn Arena.forgot_only_smallest_since(self, before: Arena) -> Bool {
  @catalog.contents().forgot_only_smallest_since(before.catalog.contents())
}
