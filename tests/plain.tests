// Compares the arena with a slow and plain one, which calls none of its code.

import gaparena { Arena, Block, Cause, EndedMark, Gap, GapBytes, Mark, Options, Report }
import ./workloads { Step, Workload, each_long_workload, each_random_workload }

type PlainArena {
  region_size: Int,
  options: Options,
  chunks: List<Size> = [],
  blocks: List<Block> = [],
  own_chunks: Map<Int, Int> = Map(),  // From a block's position to that of its own chunk.
  remembered: List<Gap> = [],         // The newest is first.
  forgotten: List<Gap> = [],
  free_from: Int = 0,
  free_to: Int = 0,
}

fn PlainArena.skip(edit self, from: Int, to: Int, cause: Cause) {
  if from < to {
    @remembered.insert(0, Gap { offset: from, size: to - from, cause })
  }

  if @remembered.size > @options.max_gaps {
    smallest = @gaps()[0]
    @remembered.retain(gap => gap != smallest)
    @forgotten.push(smallest)
  }
}

fn PlainArena.gaps(self) -> List<Gap> { @remembered.sorted_by(gap => gap.size) }

fn PlainArena.allocate(edit self, size: Int, alignment: Int) -> Int? {
  offset = if size == 0 { 0 } else { try @place(size, alignment) }
  @blocks.push(Block { offset, size })
  offset
}

// Says why the trim is refused, if it is. The oldest few blocks are from before a live mark.
fn PlainArena.trim(edit self, block: Block, size: Int, marked_count: Int) -> gaparena.RefusedTrim? {
  if @blocks.last() != block { return :not_newest }
  if size > block.size { return :larger_than_block }
  if size < block.size and @blocks.size == marked_count { return :older_than_mark }

  end = block.offset + block.size
  if @own_chunks.get(@blocks.size - 1) is some(chunk) {
    @chunks[chunk] -= block.size - size
  } else if end == @free_from {
    @free_from = block.offset + size
  } else {
    @skip(block.offset + size, end, :padding)
  }

  @blocks[@blocks.size - 1].size = size
  none
}

fn PlainArena.place(edit self, size: Int, alignment: Int) -> Int? {
  for gap in @gaps() {
    offset = gap.offset.round_up(alignment)
    if offset + size <= gap.offset + gap.size {
      @remembered.retain(other => other != gap)
      @skip(gap.offset, offset, gap.cause)
      @skip(offset + size, gap.offset + gap.size, gap.cause)
      return offset
    }
  }

  if @free_from.round_up(alignment) + size > @free_to {
    start = @chunks.sum()
    end = (start + 8).round_up(alignment) + size
    if end > @region_size { return none }
    if 4 * (end - start) > @options.chunk_size {
      @own_chunks[@blocks.size] = @chunks.size
      @chunks.push(end - start)
      @skip(start + 8, end - size, :padding)
      return end - size
    }

    @skip(@free_from, @free_to, :chunk_end)
    @chunks.push(min(@options.chunk_size, @region_size - start))
    @free_from = start + 8
    @free_to = @chunks.sum()
  }

  offset = @free_from.round_up(alignment)
  @skip(@free_from, offset, :padding)
  @free_from = offset + size
  offset
}

fn PlainArena.report(self) -> Report {
  Report {
    region_size: @region_size,
    requested: @blocks.sum(block => block.size),
    remembered: bytes_in(@remembered),
    forgotten: bytes_in(@forgotten),
    bookkeeping: 8 * @chunks.size,
    untouched: @region_size - @chunks.sum() + @free_to - @free_from,
  }
}

fn bytes_in(gaps: [Gap]) -> GapBytes {
  GapBytes {
    padding: gaps.sum(gap => if gap.cause == :padding { gap.size } else { 0 }),
    chunk_ends: gaps.sum(gap => if gap.cause == :chunk_end { gap.size } else { 0 }),
  }
}

fn trim_or_refusal(edit arena: Arena, block: Block, size: Int) -> gaparena.RefusedTrim? {
  trimmed = arena.trim(block, size) catch refusal { return refusal }
  expect trimmed == Block { ..block, size }
  none
}

fn expect_agreement(workload: Workload) {
  new_plain = PlainArena { region_size: workload.region_size, options: workload.options }
  var arena = Arena(workload.region_size, workload.options), plain = copy new_plain
  var marks = List<Mark>(), peak = 0

  // A whole copy of the plain arena for each live mark, by the mark's number.
  var copies = Map<Int, PlainArena>()
  for step in workload.steps {
    match step {
      :allocate(size, alignment) => if plain.allocate(size, alignment) is some(offset) {
        expect arena.allocate(size, alignment).offset == offset
        peak = max(peak, offset + size)
      } else {
        expect arena.allocate(size, alignment) fails gaparena.OutOfSpace { .. }
      }
      :release_all => {
        arena.release_all()
        plain = copy new_plain
        copies.clear()
        peak = 0
      }
      :mark => {
        copies[marks.size] = plain
        marks.push(if marks.size % 2 == 0 { arena.mark() } else { arena.try_mark() })
      }
      :roll_back(number) => if copies.has(number) {
        arena.roll_back(marks[number])
        plain = copies[number]
        copies.retain((other, _) => other <= number)
      } else {
        expect arena.roll_back(marks[number]) fails EndedMark {}
      }
      :drop_mark(number) => if copies.has(number) {
        arena.drop_mark(marks[number])
        copies.retain((other, _) => other < number)
      } else {
        expect arena.drop_mark(marks[number]) fails EndedMark {}
      }
      :trim(newer_count, size) => {
        block = workloads.block_to_trim(plain.blocks, newer_count)
        marked_count = copies.map((_, noted) => noted.blocks.size).max() else 0
        expect trim_or_refusal(edit arena, block, size) == plain.trim(block, size, marked_count)
      }
    }

    expect arena.gaps() == plain.gaps()
    expect arena.chunk_sizes() == plain.chunks
    expect arena.report() == plain.report()
    expect arena.peak() == peak
  }
}

test "the arena agrees with the plain one after every step" (seed: u64) {
  expect_agreement(each_random_workload(seed))
}

test "they agree on long runs with the default options" (seed: u64) {
  expect_agreement(each_long_workload(seed))
}

test "they agree on tiny regions and chunks" {
  requests = [(1, 1), (4, 4), (9, 16), (0, 8), (2, 2), (7, 1), (1, 1), (1, 32), (1, 1)]
  steps = requests.map(((size, alignment)) => Step.allocate(size, alignment))
  for region_size in 0..48 {
    for chunk_size in [0, 1, 8, 9, 35, 36, 37, 1 << 56] {
      expect_agreement(Workload { region_size, options: Options { chunk_size }, steps })
    }
  }
}
