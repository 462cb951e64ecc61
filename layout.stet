// A model of the arena: where a block and a trimmed tail go, as README.md describes it, and what it
// takes for the result to be sound. `allocate` and `trim` are proved to follow these definitions,
// so a block's place depends only on a Layout. None of this is compiled.

part of gaparena

// The part of an arena that decides where its blocks go, and that a rollback restores. It leaves
// out what's written in the region, the marks and the peak.
pub spec type Layout {
  region_size: Size,
  chunk_size: Size,
  contents: Contents,
  cursor: Size = 0,
  limit: Size = 0,
  frontier: Size = 0,
  chunk_starts: List<Size> = [],
  blocks: List<Block> = [],

  // Where the newest block's chunk starts, if that block was given a chunk of its own.
  own_chunk_start: Size? = none,
}

pub spec fn Arena.layout(self) -> Layout {
  layout_of(@region.size, @chunk_size, @catalog.contents(), @chunks, @given)
}

// The layout of an arena's parts, whether they're its own or a snapshot's.
spec fn layout_of(
  region_size: Size,
  chunk_size: Size,
  contents: Contents,
  chunks: Chunks,
  given: GivenBlocks,
) -> Layout {
  Layout {
    region_size,
    chunk_size,
    contents,
    cursor: chunks.cursor,
    limit: chunks.limit,
    frontier: chunks.frontier,
    chunk_starts: chunks.starts,
    blocks: given.blocks,
    own_chunk_start: chunks.own_chunk_start,
  }
}

pub spec fn new_layout(region_size: Size, options: Options) -> Layout {
  contents = Contents { capacity: options.max_gaps, remembered: [], forgotten: [] }
  Layout { region_size, chunk_size: options.chunk_size, contents }
}

// A refusal leaves the layout as it was.
pub spec fn Layout.allocating(self, size: RequestSize, alignment: Alignment) -> Layout {
  if size == 0 { return @with_block(0, size) }
  @placing_in_gap(size, alignment)
    else @placing_in_open_chunk(size, alignment)
    else @placing_in_new_chunk(size, alignment)
    else self
}

spec fn Layout.placing_in_gap(self, size: RequestSize, alignment: Alignment) -> Layout? {
  opaque

  at = try gaps.first_fit(@contents.remembered, size, alignment)
  gap = @contents.remembered[at]
  offset = next_aligned(gap.offset, alignment)

  // No arena has such a gap, but this has to be defined for any Layout.
  if gap.offset + gap.size > @region_size { return none }
  Layout { ..self, contents: @contents.filling(at, offset, size) }.with_block(offset, size)
}

spec fn Layout.placing_in_open_chunk(self, size: RequestSize, alignment: Alignment) -> Layout? {
  opaque

  offset = next_aligned(@cursor, alignment)
  if offset + size > @limit { return none }
  Layout { ..self, cursor: offset + size }.skipping(@cursor, offset, :padding)
    .with_block(offset, size)
}

spec fn Layout.placing_in_new_chunk(self, size: RequestSize, alignment: Alignment) -> Layout? {
  opaque

  offset = next_aligned(@frontier + chunk_header_size, alignment)
  end = offset + size
  if end > @region_size { return none }

  limit = min(@frontier + @chunk_size, @region_size)
  is_own_chunk = 4 * (end - @frontier) > @chunk_size
  opened = if is_own_chunk {
    Layout { ..self, frontier: end }
  } else {
    Layout { ..self, cursor: end, limit, frontier: limit }.skipping(@cursor, @limit, :chunk_end)
  }

  placed = Layout { ..opened, chunk_starts: @chunk_starts + [@frontier] }.skipping(
    @frontier + chunk_header_size,
    offset,
    :padding,
  ).with_block(offset, size)

  Layout { ..placed, own_chunk_start: if is_own_chunk { @frontier } else { none } }
}

// Cuts the newest block down to this size.
pub spec fn Layout.trimming(self, size: Size) -> Layout {
  newest = @blocks.last() else return self
  end = newest.offset + newest.size

  // No arena has a block that ends past its region, but this has to be defined for any Layout.
  if size >= newest.size or end > @region_size { return self }

  freed = if @own_chunk_start is not none {
    Layout { ..self, frontier: newest.offset + size }
  } else if end == @cursor {
    Layout { ..self, cursor: newest.offset + size }
  } else {
    @skipping(newest.offset + size, end, :padding)
  }

  Layout { ..freed, blocks: @blocks[..@blocks.size - 1] + [Block { ..newest, size }] }
}

spec fn Layout.skipping(self, from: Size, to: Size, cause: Cause) -> Layout {
  skipped = Gap { offset: from, size: max(to - from, 0), cause }
  Layout { ..self, contents: @contents.remembering(skipped) }
}

spec fn Layout.with_block(self, offset: Size, size: Size) -> Layout {
  Layout { ..self, blocks: @blocks + [Block { offset, size }], own_chunk_start: none }
}

// After the last chunk, this is where the next would start.
spec fn Layout.chunk_start(self, index: Int) -> Int { @chunk_starts.get(index) else @frontier }

spec fn header_at(start: Size) -> Block { Block { offset: start, size: chunk_header_size } }

// A byte can be in a block, in a header, in a gap or in the free part of the open chunk.
spec fn Layout.count_uses(self, byte: Int) -> Int {
  @blocks.count(block => block.covers(byte))
    + @chunk_starts.count(start => header_at(start).covers(byte))
    + @contents.gaps_covering(byte)
    + Int(@cursor <= byte < @limit)
}

// Each byte of the chunks has exactly one use, and no other byte has any. This holds of an arena
// now, and of what each of its marks noted.
spec fn Layout.is_sound(self) -> Bool {
  header_bytes = chunk_header_size * @chunk_starts.size
  @cursor <= @limit <= @frontier <= @region_size
    and @chunk_start(0) == 0
    and (every i, start in @chunk_starts {
      start + chunk_header_size <= @chunk_start(i + 1) <= @frontier
    })
    and (every byte: Int { @count_uses(byte) == Int(0 <= byte < @frontier) })
    and (every block in @blocks { block.offset + block.size <= @frontier })
    and @frontier
      == @blocks.sum(block => block.size) + @contents.bytes() + header_bytes + (@limit - @cursor)
    and if @own_chunk_start is some(start) { @ends_with_own_chunk(start) }
}

// Whether the last chunk starts here, isn't the open one, and ends with its only block, the newest.
spec fn Layout.ends_with_own_chunk(self, start: Size) -> Bool {
  newest = @blocks.last() else return false
  @chunk_starts.last() == start
    and @limit <= start
    and start + chunk_header_size <= newest.offset
    and newest.offset + newest.size == @frontier
    and every i in 0..@blocks.size - 1 { @blocks[i].offset + @blocks[i].size <= start }
}

// Whether this has all of an earlier layout's blocks and chunks, and the same region and options.
// A later block's own chunk is later too, so shrinking it leaves the earlier chunks as they were.
spec fn Layout.grew_from(self, earlier: Layout) -> Bool {
  @region_size == earlier.region_size
    and @chunk_size == earlier.chunk_size
    and @contents.capacity == earlier.contents.capacity
    and earlier.blocks.is_prefix_of(@blocks)
    and earlier.chunk_starts.is_prefix_of(@chunk_starts)
    and @chunk_start(earlier.chunk_starts.size) == earlier.frontier
    and if @own_chunk_start is not none {
      earlier.chunk_starts.size < @chunk_starts.size
        or (earlier.own_chunk_start is not none and earlier.blocks.size == @blocks.size)
    }
}

spec fn Layout.highest_end(self) -> Int {
  if @limit == @frontier { @cursor } else { @frontier }
}
