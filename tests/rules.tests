// Looks for harm to a caller, without knowing where the arena means to put a block.

import gaparena { Arena, Block, Mark, chunk_header_size }
import ./workloads { Step, Workload, random_workload, with_marks }

// Says whether the blocks, the remembered gaps and the headers are apart and inside the region.
fn nothing_overlaps(arena: Arena, blocks: [Block], region_size: Int) -> Bool {
  var parts = blocks.filter(block => block.size > 0), chunk_start = 0
  for gap in arena.gaps() { parts.push(Block { offset: gap.offset, size: gap.size }) }
  for size in arena.chunk_sizes() {
    parts.push(Block { offset: chunk_start, size: chunk_header_size })
    chunk_start += size
  }

  var end = 0
  for part in parts.sorted_by(each_part => each_part.offset) {
    if part.offset < end { return false }
    end = part.offset + part.size
  }

  end <= region_size
}

// A mark, and how many blocks its taker had then.
data Taken { mark: Mark, block_count: Size }

// Takes any step but a request, and returns how many of the caller's blocks are left.
fn manage(edit arena: Arena, edit marks: List<Taken>, step: Step, block_count: Size) -> Size {
  match step {
    :allocate(_, _) => panic("a request is left to the test")
    :release_all => {
      arena.release_all()
      return 0
    }
    :mark => marks.push(Taken { mark: arena.mark(), block_count })
    :roll_back(number) => {
      arena.roll_back(marks[number].mark) catch _ { return block_count }
      return marks[number].block_count
    }
    :drop_mark(number) => arena.drop_mark(marks[number].mark) catch _ {}
  }

  block_count
}

fn with_and_without_marks(seed: u64) -> List<Workload> {
  [random_workload(seed), with_marks(random_workload(seed), seed)]
}

test "blocks are aligned and apart, and keep their bytes" (seed: u64) {
  for workload in with_and_without_marks(seed) { expect_blocks_unharmed(workload) }
}

fn expect_blocks_unharmed(workload: Workload) {
  var arena = Arena(workload.region_size, workload.options)
  var blocks = List<Block>(), marks = List<Taken>()
  for step in workload.steps {
    :allocate(size, alignment) = step else {
      blocks.truncate(manage(edit arena, edit marks, step, blocks.size))
      expect nothing_overlaps(arena, blocks, workload.region_size)
      for index, block in blocks { expect arena.bytes(block).all(byte => byte == index + 1) }
      continue
    }

    block = arena.store(List.filled(size, u8(blocks.size + 1)), alignment) catch _ { continue }
    expect block.size == size and block.offset % alignment == 0
    blocks.push(block)
    expect nothing_overlaps(arena, blocks, workload.region_size)
  }

  for index, block in blocks { expect arena.bytes(block).all(byte => byte == index + 1) }
}

test "the report adds up, the catalog stays bounded and a refusal changes nothing" (seed: u64) {
  for workload in with_and_without_marks(seed) { expect_sound_reports(workload) }
}

fn expect_sound_reports(workload: Workload) {
  var arena = Arena(workload.region_size, workload.options), marks = List<Taken>()
  for step in workload.steps {
    before = (arena.report(), arena.gaps())
    match step {
      :allocate(size, alignment) => _ = arena.allocate(size, alignment) catch _ {
        expect (arena.report(), arena.gaps()) == before
      }
      else => _ = manage(edit arena, edit marks, step, block_count: 0)
    }

    report = arena.report()
    parts = [
      report.requested,
      report.remembered.total(),
      report.forgotten.total(),
      report.bookkeeping,
      report.untouched,
    ]

    expect parts.sum() == workload.region_size and parts.all(bytes => bytes >= 0)
    expect arena.gaps().size <= workload.options.max_gaps
  }
}

// Returns the answer to each request, and the peak.
fn answers_in(region_size: Size, workload: Workload) -> (List<Block?>, Size) {
  var arena = Arena(region_size, workload.options), marks = List<Taken>(), answers = List<Block?>()
  for step in workload.steps {
    match step {
      :allocate(size, alignment) =>
        answers.push(some(arena.allocate(size, alignment)) catch _ { none })
      else => _ = manage(edit arena, edit marks, step, block_count: 0)
    }
  }

  (answers, arena.peak())
}

test "a region as large as the peak gives the same blocks, and a smaller one doesn't" (seed: u64) {
  whole = with_marks(random_workload(seed), seed)
  workload = Workload { ..whole, steps: whole.steps.filter(step => step is not :release_all) }
  (answers, peak) = answers_in(workload.region_size, workload)
  expect answers_in(peak, workload) == (answers, peak)
  if peak > 0 { expect answers_in(peak - 1, workload).0 != answers }
}
