// A bump arena that remembers a few alignment gaps and unfinished chunk ends, and slips later small
// requests into them.

pub module

part given, layout, lemmas, marks, placement, rules, trim

must only panic explicitly
must terminate

import ./alignment as alignments { next_aligned, padding_at }
import ./catalog { Catalog, SavedCatalog }
import ./chunks { Chunks }
import ./contents { Contents }
import ./gap as gaps { max_size }
import ./report

// A chunk starts with its own size, so that the chunks can be listed. Blocks have no headers.
pub const chunk_header_size = chunks.header_size

// A block's offset in the region is a multiple of its alignment.
pub type Alignment = alignments.Alignment

// How many bytes are asked for. This may come from a caller's input, so it has no upper limit.
pub type RequestSize = Int where it >= 0

// Bytes that were skipped, and why.
pub type Gap = gaps.Gap
pub type Cause = gaps.Cause

// An account of every byte in the region.
pub type Report = report.Report
pub type GapBytes = report.GapBytes

// A part of the region. It's plain data, so its offset and size can be stored in another block.
pub data Block { offset: Size, size: Size }

pub data Options {
  // The size of an ordinary chunk, including its header.
  chunk_size: Size = 4096,

  // How many gaps the catalog holds. With 0, this is a plain bump arena.
  max_gaps: u8 = 16,
}

// The request that the region had no room for.
pub data OutOfSpace { size: RequestSize, alignment: Alignment }

OutOfSpace is Shown {
  fn text(self) -> Text {
    "the arena has no room for {@size.with_noun("byte", "bytes")} aligned to {@alignment}"
  }
}

pub type Arena {
  region: List<u8>,
  chunk_size: Size,
  catalog: Catalog,
  chunks: Chunks = Chunks(),
  given: GivenBlocks = GivenBlocks {},
  marks: Marks = Marks {},

  // The peak at the last rollback or trim. Only those lower the blocks' highest end, so requests
  // needn't keep track of the peak.
  earlier_peak: Size = 0,
}
  claim @chunks.frontier <= @region.size
  claim @layout().is_sound()
  claim if @marks.snapshots.last() is some(newest) { @layout().grew_from(newest.layout) }
  claim every snapshot in @marks.snapshots {
    snapshot.layout.highest_end() <= max(@earlier_peak, @layout().highest_end())
  }
  claim every method except [bytes] {
    if (old self).has_intact_headers() { @has_intact_headers() }
  }
  claim every method except [bytes] {
    @region_size() == (old self).region_size() and @options() == (old self).options()
  }
  claim every method except [bytes] {
    every mark: Mark {
      if (old self).has_ended(mark) { @has_ended(mark) }
    }
  }
  claim every method except [bytes, mark, try_mark] { @marks_taken() == (old self).marks_taken() }

pub fn Arena.new(region_size: Size, options: Options = Options {}) -> Arena {
  claim result.region_size() == region_size and result.options() == options
  claim result.layout() == new_layout(region_size, options)
  claim result.blocks() == [] and result.has_intact_headers() and result.peak() == 0
  claim result.marks_taken() == 0 and every mark: Mark { not result.is_live(mark) }

  Arena {
    region: List.filled(region_size, u8(0)),
    chunk_size: options.chunk_size,
    catalog: Catalog(options.max_gaps),
  }
}

// Reserves a block in the tightest remembered gap that fits, or else in the open chunk, or else in
// a new chunk. It doesn't clear the block's bytes. A refusal changes nothing.
pub fn Arena.allocate(edit self, size: RequestSize, alignment: Alignment = 1) -> Block
    fails OutOfSpace {
  claim @has_answered(size, alignment, if succeeds { result } else { none }, old self)
  claim if fails OutOfSpace(refused) { refused == OutOfSpace { size, alignment } }
  claim never allocates
  claim never panics

  if size == 0 {
    @chunks.note_block_elsewhere()
    return @given.add(0, size)
  }

  if size > max_size { fail OutOfSpace { size, alignment } }

  block = @place_in_gap(size, alignment)
    else @place_in_open_chunk(size, alignment)
    else @place_in_new_chunk(size, alignment)

  proof block_is_apart(self, @blocks().size - 1)
  block
}

// Copies bytes or text into a new block.
pub fn Arena.store(edit self, bytes: [u8], alignment: Alignment = 1) -> Block fails OutOfSpace {
  claim @has_answered(bytes.size, alignment, if succeeds { result } else { none }, old self)
  claim if fails OutOfSpace(refused) { refused == OutOfSpace { size: bytes.size, alignment } }
  claim if succeeds { @bytes(result) == bytes }
  claim never allocates
  claim never panics

  block = @allocate(bytes.size, alignment)
  @bytes(block).copy_from(bytes)
  block
}

// Returns a block's bytes, to read or to change in place. The block has to be this arena's, and
// not released, rolled back or replaced by a trim. Blocks have no headers, so only one beyond the
// chunks is caught.
pub fn Arena.bytes(self, block: Block) -> edit [u8] {
  // The second comparison always holds. It spares a caller from proving that the range is valid.
  require block.offset + block.size <= @chunks.frontier <= @region.size

  @region[block.offset..block.offset + block.size]
}

// Each figure is counted by itself, and none is what's left over from the others, so a byte that
// went missing would show in their sum.
pub fn Arena.report(self) -> Report {
  claim result.requested
      + result.remembered.padding
      + result.remembered.chunk_ends
      + result.forgotten.padding
      + result.forgotten.chunk_ends
      + result.bookkeeping
      + result.untouched
    == @region_size()
  claim result.region_size == @region_size() and result.untouched >= 0
  claim result.untouched == @untouched()
  claim result.requested == @blocks().sum(block => block.size)
  claim is_total_of(result.remembered, @remembered_gaps())
  claim is_total_of(result.forgotten, @forgotten_gaps())
  claim result.bookkeeping == chunk_header_size * @chunks.starts.size

  Report {
    region_size: @region.size,
    requested: @given.total_size,
    remembered: GapBytes {
      padding: @catalog.remembered_bytes(:padding),
      chunk_ends: @catalog.remembered_bytes(:chunk_end),
    },
    forgotten: GapBytes {
      padding: @catalog.forgotten_bytes(:padding),
      chunk_ends: @catalog.forgotten_bytes(:chunk_end),
    },
    bookkeeping: @chunks.header_bytes,
    untouched: @chunks.untouched(@region.size),
  }
}

// The highest end of any block given since the last release, even one that was then trimmed or
// rolled back. That's the smallest region that would have given the same blocks.
pub fn Arena.peak(self) -> Size { max(@earlier_peak, @chunks.highest_end()) }

// Lists the remembered gaps in the order that they're tried, which is smallest first.
pub fn Arena.gaps(self) -> List<Gap> {
  claim result == @remembered_gaps() and result.size <= @options().max_gaps
  claim gaps.is_smallest_first(result)
  claim never panics

  @catalog.gaps()
}

// Lists the chunks' sizes, including their headers, from the start of the region.
pub fn Arena.chunk_sizes(self) -> List<Size> {
  claim if @has_intact_headers() {
    result.size == @chunks.starts.size
      and every i, size in result { size == @chunks.start_of(i + 1) - @chunks.start_of(i) }
  }

  @chunks.sizes(@region)
}

// Releases every block without visiting them, ends every mark, and keeps the region for reuse.
pub fn Arena.release_all(edit self) {
  claim @blocks() == [] and @layout() == new_layout(@region_size(), @options())
  claim @region == old @region and @peak() == 0
  claim every mark: Mark {
    not @is_live(mark) and @has_taken(mark) == (old self).has_taken(mark)
  }

  @catalog.clear()
  @chunks = Chunks()
  @given = GivenBlocks {}
  @marks.keep_oldest(0)
  @earlier_peak = 0
}
