// The terms in which the arena's claims state its rules. None of this is compiled.

part of gaparena

pub spec fn Arena.region_size(self) -> Int { @region.size }

pub spec fn Arena.options(self) -> Options {
  Options { chunk_size: @chunk_size, max_gaps: u8(@catalog.contents().capacity) }
}

// Every block that has been returned, and not released or rolled back, from oldest to newest.
// A trimmed block takes the place of the one that it was cut from.
pub spec fn Arena.blocks(self) -> [Block] { @given.blocks }

pub spec fn Arena.remembered_gaps(self) -> [Gap] { @catalog.contents().remembered }

pub spec fn Arena.forgotten_gaps(self) -> [Gap] { @catalog.contents().forgotten }

// The rest of the open chunk, and everything after the last chunk.
pub spec fn Arena.untouched(self) -> Int {
  (@chunks.limit - @chunks.cursor) + (@region.size - @chunks.frontier)
}

// Whether the newest block was given a chunk of its own.
pub spec fn Arena.is_newest_in_own_chunk(self) -> Bool { @layout().own_chunk_start is not none }

// Whether a block ends where the open chunk's free space begins.
pub spec fn Arena.is_at_free_space(self, block: Block) -> Bool {
  block.offset + block.size == @chunks.cursor
}

pub spec fn is_total_of(bytes: GapBytes, listed: [Gap]) -> Bool {
  bytes.padding == gaps.total_size(listed, :padding)
    and bytes.chunk_ends == gaps.total_size(listed, :chunk_end)
}

// All that `allocate` and `store` promise of a request. Its answer is a block, or none if it was
// refused.
pub spec fn Arena.has_answered(
  self,
  size: RequestSize,
  alignment: Alignment,
  answer: Block?,
  before: Arena,
) -> Bool {
  (answer is not none) == before.has_room(size, alignment)
    and @layout() == before.layout().allocating(size, alignment)
    and if answer is some(block) {
      block.size == size
        and block.offset % alignment == 0
        and before.is_in_tightest_gap(block, alignment)
        and @forgot_only_smallest_since(before)
        and @blocks() == before.blocks() + [block]
        and @is_apart(block, before.blocks())
        and (every kept in before.blocks() { @bytes(kept) == before.bytes(kept) })
        and @peak() == max(before.peak(), block.offset + block.size)
        and identical(@marks, before.marks)
    } else {
      identical(self, before)
    }
}

pub spec fn Arena.has_gap_for(self, size: Int, alignment: Alignment) -> Bool {
  any gap in @remembered_gaps() { gap.can_hold(size, alignment) }
}

spec fn Arena.fits_open_chunk(self, size: Int, alignment: Alignment) -> Bool {
  next_aligned(@chunks.cursor, alignment) + size <= @chunks.limit
}

spec fn Arena.fits_new_chunk(self, size: Int, alignment: Alignment) -> Bool {
  next_aligned(@chunks.frontier + chunk_header_size, alignment) + size <= @region.size
}

// Whether a block is empty, or fits a remembered gap, the open chunk or a new chunk.
pub spec fn Arena.has_room(self, size: Int, alignment: Alignment) -> Bool {
  size == 0
    or @has_gap_for(size, alignment)
    or @fits_open_chunk(size, alignment)
    or @fits_new_chunk(size, alignment)
}

// If any remembered gap could hold the block, it's inside one, and no smaller one could hold it.
pub spec fn Arena.is_in_tightest_gap(self, block: Block, alignment: Alignment) -> Bool {
  block.size == 0 or not @has_gap_for(block.size, alignment) or any used in @remembered_gaps() {
    used.offset <= block.offset
      and block.offset + block.size <= used.offset + used.size
      and every other in @remembered_gaps() {
        if other.can_hold(block.size, alignment) { used.size <= other.size }
      }
  }
}

// Whether each gap that has been forgotten since then had to go, and is no larger than any kept.
pub spec fn Arena.forgot_only_smallest_since(self, before: Arena) -> Bool {
  @catalog.contents().forgot_only_smallest_since(before.catalog.contents())
}

pub spec fn Block.covers(self, byte: Int) -> Bool { @offset <= byte < @offset + @size }

// Whether the two share a byte. If they do, they share the one where the later of them starts.
pub spec fn Block.overlaps(self, other: Block) -> Bool {
  byte = max(@offset, other.offset)
  @covers(byte) and other.covers(byte)
}

// Whether a block is inside the region, and shares no byte with these others or with a header.
pub spec fn Arena.is_apart(self, block: Block, others: [Block]) -> Bool {
  block.offset + block.size <= @region.size
    and (every other in others { not block.overlaps(other) })
    and every start in @chunks.starts { not block.overlaps(header_at(start)) }
}

// Whether each header holds its chunk's size. Only a write to a stale or made-up block ends that.
pub spec fn Arena.has_intact_headers(self) -> Bool { @chunks.has_intact_headers(@region) }

// The layout that a mark noted, or none unless the mark is live.
pub spec fn Arena.layout_at(self, mark: Mark) -> Layout? {
  snapshot = try @marks.snapshots.get(mark.depth)
  if snapshot.serial == mark.serial { snapshot.layout } else { none }
}

pub spec fn Arena.is_live(self, mark: Mark) -> Bool { @layout_at(mark) is not none }

// How many marks the arena has ever given, whether or not they've ended.
pub spec fn Arena.marks_taken(self) -> Int { @marks.next_serial }

pub spec fn Arena.has_taken(self, mark: Mark) -> Bool { mark.serial < @marks.next_serial }

pub spec fn Arena.has_ended(self, mark: Mark) -> Bool { @has_taken(mark) and not @is_live(mark) }

pub spec fn Mark.is_later_than(self, other: Mark) -> Bool { @serial > other.serial }

// All that `mark` and `try_mark` promise of a mark that they give.
pub spec fn Arena.has_marked(self, mark: Mark, before: Arena) -> Bool {
  @layout_at(mark) == @layout()
    and @has_taken(mark)
    and not before.has_taken(mark)
    and identical(self, Arena { ..before, marks: @marks })
    and @marks_taken() == before.marks_taken() + 1
    and (every other: Mark {
      other == mark or @layout_at(other) == before.layout_at(other)
    })
    and every other: Mark {
      if before.has_taken(other) { mark.is_later_than(other) }
    }
}

// Whether a live mark was taken after the newest block was given.
spec fn Arena.is_newest_block_marked(self) -> Bool {
  any snapshot in @marks.snapshots { snapshot.layout.blocks.size == @blocks().size }
}

pub spec fn Arena.trim_refusal(self, block: Block, size: Int) -> RefusedTrim? {
  if @blocks().last() != block { return :not_newest }
  if size > block.size { return :larger_than_block }
  if size < block.size and @is_newest_block_marked() { return :older_than_mark }
  none
}
