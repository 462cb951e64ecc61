// The chunks that have been cut from a region, and their headers. Nothing else writes or reads a
// header.

// A chunk starts with its own size, so that the chunks can be listed.
pub const header_size = 8

// This is a small plain value, so a mark saves it whole, and a rollback or a release replaces it.
pub type Chunks {
  // The open chunk is free from cursor up to limit.
  pub readonly cursor: Size = 0,
  pub readonly limit: Size = 0,

  // Chunks cover the region up to here.
  pub readonly frontier: Size = 0,

  // Where the newest block's chunk starts, if that block was given a chunk of its own. Its place
  // doesn't show this, since a block that slipped into such a chunk's padding can end there too.
  pub readonly own_chunk_start: Size? = none,

  pub readonly header_bytes: Size = 0,
  pub readonly starts: ProofOnly<List<Size>> = proof_only([]),
}
  claim @cursor <= @limit <= @frontier
  claim @header_bytes == header_size * @starts.size
  claim @start_of(0) == 0
  claim every i, start in @starts { start + header_size <= @start_of(i + 1) <= @frontier }
  claim if @own_chunk_start is some(start) { @starts.last() == start and @limit <= start }

// After the last chunk, this is where the next would start.
pub spec fn Chunks.start_of(self, index: Int) -> Int { @starts.get(index) else @frontier }

pub spec fn Chunks.has_intact_headers(self, region: [u8]) -> Bool {
  require @frontier <= region.size

  every i, start in @starts { region.load_le64(start) == @start_of(i + 1) - start }
}

spec fn Chunks.can_append(self, region: [u8], end: Size) -> Bool {
  @header_bytes <= @frontier and @frontier + header_size <= end <= region.size
}

pub fn Chunks.new() -> Chunks { Chunks {} }

// Makes room for a new block in the open chunk.
pub inline fn Chunks.advance(edit self, block_end: Size) {
  proved require block_end <= @limit

  @cursor = block_end
  @own_chunk_start = none
}

// Adds a chunk for a new block, and opens it in place of the one that was open.
pub inline fn Chunks.open(edit self, edit region: [u8], block_end: Size, end: Size) {
  proved require @can_append(region, end) and block_end <= end

  @append(edit region, end)
  @limit = end
  @advance(block_end)
}

// Adds a chunk that ends where a new block does. The open chunk stays open.
pub inline fn Chunks.add_own(edit self, edit region: [u8], block_end: Size) {
  proved require @can_append(region, block_end)

  start = @frontier
  @append(edit region, block_end)
  @own_chunk_start = start
}

// Notes a new block that's empty or went into a gap. The last chunk can't shrink after that.
pub inline fn Chunks.note_block_elsewhere(edit self) { @own_chunk_start = none }

// Makes the newest block's tail untouched space again. Returns false, and changes nothing, unless
// that block has a chunk of its own or ends where the open chunk's free space begins.
pub inline fn Chunks.take_back(edit self, edit region: [u8], from: Size, to: Int) -> Bool {
  proved require from <= to <= @frontier <= region.size
  proved require if @own_chunk_start is some(start) { start + header_size <= from }
  claim if (old self).has_intact_headers(old region) { @has_intact_headers(region) }

  if @own_chunk_start is some(start) {
    @frontier = from
    write_header(edit region, start, from)
  } else if to == @cursor {
    @cursor = from
  } else {
    return false
  }

  true
}

// The highest end of any block.
pub inline fn Chunks.highest_end(self) -> Size {
  // The last chunk is either the open one, or a block's own, which ends where that block does.
  if @limit == @frontier { @cursor } else { @frontier }
}

// The rest of the open chunk, and everything after the last chunk.
pub inline fn Chunks.untouched(self, region_size: Size) -> Int {
  (@limit - @cursor) + (region_size - @frontier)
}

// Walks over the headers, from the start of the region.
pub fn Chunks.sizes(self, region: [u8]) -> List<Size> {
  proved require @frontier <= region.size
  claim if @has_intact_headers(region) {
    result.size == @starts.size
      and every i, size in result { size == @start_of(i + 1) - @start_of(i) }
  }

  var sizes = List<Size>(), start = 0
  while start < @frontier {
    decreases @frontier - start
    invariant if @has_intact_headers(region) {
      sizes.size <= @starts.size
        and start == @start_of(sizes.size)
        and every i, size in sizes { size == @start_of(i + 1) - @start_of(i) }
    }

    size =
      @read_header(region, start) else panic("a stale or made-up block overwrote a chunk's header")
    sizes.push(size)
    start += size
  }

  sizes
}

inline fn Chunks.append(edit self, edit region: [u8], end: Size) {
  proved require @can_append(region, end)
  claim @starts == old @starts + [old @frontier] and @frontier == end and @own_chunk_start is none
  claim @cursor == old @cursor and @limit == old @limit
  claim region[..old @frontier] == (old region)[..old @frontier]
  claim if (old self).has_intact_headers(old region) { @has_intact_headers(region) }

  write_header(edit region, @frontier, end)
  @header_bytes += header_size
  @starts = proof_only(@starts + [@frontier])
  @frontier = end
  @own_chunk_start = none
}

inline fn write_header(edit region: [u8], start: Size, end: Size) {
  proved require start + header_size <= end <= region.size

  region.store_le64(start, u64(end - start))
}

// Returns none unless the header describes a chunk that has room for that header, and that ends by
// the end of the last one.
fn Chunks.read_header(self, region: [u8], start: Int) -> Size? {
  size = try Size.of(try region.le64(start))
  if size >= header_size and start <= @frontier - size { size } else { none }
}
