// The three ways to place a block, in the order that `allocate` tries them.

part of gaparena

// What each way of placing a block does.
spec fn Arena.has_added(
  self,
  block: Block,
  size: Int,
  alignment: Alignment,
  before: Arena,
) -> Bool {
  block.size == size
    and block.offset % alignment == 0
    and @blocks() == before.blocks() + [block]
    and @forgot_only_smallest_since(before)
    and before.chunks.frontier <= @chunks.frontier
    and @layout().highest_end() == max(before.layout().highest_end(), block.offset + block.size)
    and @region[..before.chunks.frontier] == before.region[..before.chunks.frontier]
}

inline fn Arena.place_in_gap(edit self, size: Size, alignment: Alignment) -> Block? {
  claim (old self).layout().placing_in_gap(size, alignment)
    == if result is none { none } else { some(@layout()) }
  claim (result is not none) == (old self).has_gap_for(size, alignment)
  claim if result is some(block) { (old self).is_in_tightest_gap(block, alignment) }
  claim if result is some(block) {
    @has_added(block, size, alignment, old self)
  } else {
    identical(self, old self)
  }

  proof gaps_lie_below_highest_end(self)
  offset = try @catalog.fill(size, alignment)
  @chunks.note_block_elsewhere()
  @given.add(offset, size)
}

inline fn Arena.place_in_open_chunk(edit self, size: Size, alignment: Alignment) -> Block? {
  claim (old self).layout().placing_in_open_chunk(size, alignment)
    == if result is none { none } else { some(@layout()) }
  claim (result is not none) == (old self).fits_open_chunk(size, alignment)
  claim if result is some(block) {
    @has_added(block, size, alignment, old self)
  } else {
    identical(self, old self)
  }

  padding = padding_at(@chunks.cursor, alignment)
  offset = @chunks.cursor + padding
  if offset + size > @chunks.limit { return none }

  @catalog.remember(Gap { offset: @chunks.cursor, size: padding, cause: :padding })
  @chunks.advance(offset + size)
  block = @given.add(offset, size)

  prove every byte: Int {
    @layout().count_uses(byte) == (old self).layout().count_uses(byte)
  }

  block
}

fn Arena.place_in_new_chunk(edit self, size: Size, alignment: Alignment) -> Block {
  proved require size > 0
  claim (old self).layout().placing_in_new_chunk(size, alignment)
    == if fails { none } else { some(@layout()) }
  claim succeeds == (old self).fits_new_chunk(size, alignment)
  claim if succeeds {
    @has_added(result, size, alignment, old self)
  } else {
    identical(self, old self)
  }

  start = @chunks.frontier
  after_header = start + chunk_header_size
  offset = after_header + padding_at(after_header, alignment)
  end = offset + size
  if end > @region.size { fail OutOfSpace { size, alignment } }

  if needs_own_chunk(end - start, @chunk_size) {
    @chunks.add_own(edit @region, end)
  } else {
    @catalog.remember(Gap {
      offset: @chunks.cursor,
      size: @chunks.limit - @chunks.cursor,
      cause: :chunk_end,
    })

    @chunks.open(edit @region, block_end: end, end: min(start + @chunk_size, @region.size))
  }

  @catalog.remember(Gap { offset: after_header, size: offset - after_header, cause: :padding })
  block = @given.add(offset, size)

  // One at a time, these are much quicker to prove.
  prove every byte: Int {
    @layout().count_uses(byte)
      == (old self).layout().count_uses(byte) + Int(start <= byte < @chunks.frontier)
  }

  prove (old self).layout().placing_in_new_chunk(size, alignment) == @layout()

  prove @layout().grew_from((old self).layout())
  block
}

// Abandoning the open chunk for a large block could waste most of it.
fn needs_own_chunk(size_with_header_and_padding: Int, chunk_size: Size) -> Bool {
  size_with_header_and_padding > chunk_size / 4
}
