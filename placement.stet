// The three ways to place a block, in the order that `allocate` tries them.

part of gaparena

// What each way of placing a block does.
spec fn Arena.has_added(
  self,
  block: Block,
  size: Int,
  alignment: Alignment,
  before: Arena,
) -> Bool {
  block.size == size
    and block.offset % alignment == 0
    and @blocks() == before.blocks() + [block]
    and @forgot_only_smallest_since(before)
    and before.frontier <= @frontier
    and @layout().highest_end() == max(before.layout().highest_end(), block.offset + block.size)
    and @region[..before.frontier] == before.region[..before.frontier]
}

inline fn Arena.place_in_gap(edit self, size: Size, alignment: Alignment) -> Block? {
  claim (old self).layout().placing_in_gap(size, alignment)
    == if result is none { none } else { some(@layout()) }
  claim (result is not none) == (old self).has_gap_for(size, alignment)
  claim if result is some(block) { (old self).is_in_tightest_gap(block, alignment) }
  claim if result is some(block) {
    @has_added(block, size, alignment, old self)
  } else {
    identical(self, old self)
  }

  proof gaps_lie_below_highest_end(self)
  offset = try @catalog.fill(size, alignment)
  @given.add(offset, size)
}

inline fn Arena.place_in_open_chunk(edit self, size: Size, alignment: Alignment) -> Block? {
  claim (old self).layout().placing_in_open_chunk(size, alignment)
    == if result is none { none } else { some(@layout()) }
  claim (result is not none) == (old self).fits_open_chunk(size, alignment)
  claim if result is some(block) {
    @has_added(block, size, alignment, old self)
  } else {
    identical(self, old self)
  }

  padding = padding_at(@cursor, alignment)
  offset = @cursor + padding
  if offset + size > @limit { return none }

  @catalog.remember(Gap { offset: @cursor, size: padding, cause: :padding })
  @cursor = offset + size
  @given.add(offset, size)
}

fn Arena.place_in_new_chunk(edit self, size: Size, alignment: Alignment) -> Block {
  proved require size > 0
  claim (old self).layout().placing_in_new_chunk(size, alignment)
    == if fails { none } else { some(@layout()) }
  claim succeeds == (old self).fits_new_chunk(size, alignment)
  claim if succeeds {
    @has_added(result, size, alignment, old self)
  } else {
    identical(self, old self)
  }

  start = @frontier
  after_header = start + chunk_header_size
  offset = after_header + padding_at(after_header, alignment)
  end = offset + size
  if end > @region.size { fail OutOfSpace { size, alignment } }

  is_own_chunk = needs_own_chunk(end - start, @chunk_size)
  if is_own_chunk {
    @frontier = end
  } else {
    @catalog.remember(Gap { offset: @cursor, size: @limit - @cursor, cause: :chunk_end })
    @cursor = end
    @limit = min(start + @chunk_size, @region.size)
    @frontier = @limit
  }

  @catalog.remember(Gap { offset: after_header, size: offset - after_header, cause: :padding })
  @region.store_le64(start, u64(@frontier - start))
  @header_bytes += chunk_header_size
  @chunk_starts = proof_only(@chunk_starts + [start])
  block = @given.add(offset, size, own_chunk_start: if is_own_chunk { start } else { none })

  // One at a time, these are much quicker to prove.
  prove every byte: Int {
    @layout().count_uses(byte)
      == (old self).layout().count_uses(byte) + Int(start <= byte < @frontier)
  }

  prove every i, chunk in @chunk_starts {
    chunk + chunk_header_size <= @chunk_start(i + 1) <= @frontier
  }

  prove (old self).layout().placing_in_new_chunk(size, alignment) == @layout() by {
    unfold (old self).layout().placing_in_new_chunk(size, alignment)
  }

  prove @layout().grew_from((old self).layout())
  block
}

// Abandoning the open chunk for a large block could waste most of it.
fn needs_own_chunk(size_with_header_and_padding: Int, chunk_size: Size) -> Bool {
  size_with_header_and_padding > chunk_size / 4
}
