// Where a block and a trimmed tail go, as README.md describes it. `allocate` and `trim` are proved
// to follow these definitions, so a block's place depends only on a Layout. None of this is
// compiled.

part of gaparena

// All of an arena but what's written in its region.
pub spec type Layout {
  region_size: Size,
  chunk_size: Size,
  contents: Contents,
  cursor: Size = 0,
  limit: Size = 0,
  frontier: Size = 0,
  chunk_starts: List<Size> = [],
  blocks: List<Block> = [],

  // Where the newest block's chunk starts, if that block was given a chunk of its own.
  own_chunk_start: Size? = none,
}

pub spec fn Arena.layout(self) -> Layout {
  Layout {
    region_size: @region.size,
    chunk_size: @chunk_size,
    contents: @catalog.contents(),
    cursor: @cursor,
    limit: @limit,
    frontier: @frontier,
    chunk_starts: @chunk_starts,
    blocks: @given.blocks,
    own_chunk_start: @given.own_chunk_start,
  }
}

pub spec fn new_layout(region_size: Size, options: Options) -> Layout {
  contents = Contents { capacity: options.max_gaps, remembered: [], forgotten: [] }
  Layout { region_size, chunk_size: options.chunk_size, contents }
}

// A refusal leaves the layout as it was.
pub spec fn Layout.allocating(self, size: RequestSize, alignment: Alignment) -> Layout {
  if size == 0 { return @with_block(0, size) }
  @placing_in_gap(size, alignment)
    else @placing_in_open_chunk(size, alignment)
    else @placing_in_new_chunk(size, alignment)
    else self
}

spec fn Layout.placing_in_gap(self, size: RequestSize, alignment: Alignment) -> Layout? {
  opaque

  at = try gaps.first_fit(@contents.remembered, size, alignment)
  gap = @contents.remembered[at]
  offset = next_aligned(gap.offset, alignment)

  // No arena has such a gap, but this has to be defined for any Layout.
  if gap.offset + gap.size > @region_size { return none }
  Layout { ..self, contents: @contents.filling(at, offset, size) }.with_block(offset, size)
}

spec fn Layout.placing_in_open_chunk(self, size: RequestSize, alignment: Alignment) -> Layout? {
  opaque

  offset = next_aligned(@cursor, alignment)
  if offset + size > @limit { return none }
  Layout { ..self, cursor: offset + size }.skipping(@cursor, offset, :padding)
    .with_block(offset, size)
}

spec fn Layout.placing_in_new_chunk(self, size: RequestSize, alignment: Alignment) -> Layout? {
  opaque

  offset = next_aligned(@frontier + chunk_header_size, alignment)
  end = offset + size
  if end > @region_size { return none }

  limit = min(@frontier + @chunk_size, @region_size)
  is_own_chunk = 4 * (end - @frontier) > @chunk_size
  opened = if is_own_chunk {
    Layout { ..self, frontier: end }
  } else {
    Layout { ..self, cursor: end, limit, frontier: limit }.skipping(@cursor, @limit, :chunk_end)
  }

  placed = Layout { ..opened, chunk_starts: @chunk_starts + [@frontier] }.skipping(
    @frontier + chunk_header_size,
    offset,
    :padding,
  ).with_block(offset, size)

  Layout { ..placed, own_chunk_start: if is_own_chunk { @frontier } else { none } }
}

// Cuts the newest block down to this size.
pub spec fn Layout.trimming(self, size: Size) -> Layout {
  newest = @blocks.last() else return self
  end = newest.offset + newest.size

  // No arena has a block that ends past its region, but this has to be defined for any Layout.
  if size >= newest.size or end > @region_size { return self }

  freed = if @own_chunk_start is not none {
    Layout { ..self, frontier: newest.offset + size }
  } else if end == @cursor {
    Layout { ..self, cursor: newest.offset + size }
  } else {
    @skipping(newest.offset + size, end, :padding)
  }

  Layout { ..freed, blocks: @blocks[..@blocks.size - 1] + [Block { ..newest, size }] }
}

spec fn Layout.skipping(self, from: Size, to: Size, cause: Cause) -> Layout {
  skipped = Gap { offset: from, size: max(to - from, 0), cause }
  Layout { ..self, contents: @contents.remembering(skipped) }
}

spec fn Layout.with_block(self, offset: Size, size: Size) -> Layout {
  Layout { ..self, blocks: @blocks + [Block { offset, size }], own_chunk_start: none }
}
