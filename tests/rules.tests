// Looks for harm to a caller, without knowing where the arena means to put a block.

import gaparena { Arena, Block, Mark, chunk_header_size }
import ./workloads { Mix, Step, Workload, random_workload }

// Says whether the blocks, the remembered gaps and the headers are apart and inside the region.
fn nothing_overlaps(arena: Arena, blocks: [Block], region_size: Int) -> Bool {
  var parts = blocks.filter(block => block.size > 0), chunk_start = 0
  for gap in arena.gaps() { parts.push(Block { offset: gap.offset, size: gap.size }) }
  for size in arena.chunk_sizes() {
    parts.push(Block { offset: chunk_start, size: chunk_header_size })
    chunk_start += size
  }

  var end = 0
  for part in parts.sorted_by(each_part => each_part.offset) {
    if part.offset < end { return false }
    end = part.offset + part.size
  }

  end <= region_size
}

// A mark, and the blocks that its taker had then.
data Taken { mark: Mark, blocks: List<Block> }

// Takes any step but a request, and leaves the caller with the blocks that it may still use.
fn manage(edit arena: Arena, edit marks: List<Taken>, edit blocks: List<Block>, step: Step) {
  match step {
    :allocate(_, _) => panic("a request is left to the test")
    :release_all => {
      arena.release_all()
      blocks.clear()
    }
    :mark => marks.push(Taken { mark: arena.mark(), blocks })
    :roll_back(number) => {
      arena.roll_back(marks[number].mark) catch _ { return }
      blocks = copy marks[number].blocks
    }
    :drop_mark(number) => arena.drop_mark(marks[number].mark) catch _ {}
    :trim(newer_count, size) => {
      before = (arena.report(), arena.gaps(), arena.peak())
      trimmed = arena.trim(workloads.block_to_trim(blocks, newer_count), size) catch _ {
        expect (arena.report(), arena.gaps(), arena.peak()) == before
        return
      }

      blocks[blocks.size - 1] = trimmed
    }
  }
}

test "blocks are aligned and apart, and keep their bytes" (seed: u64) {
  expect_blocks_unharmed(random_workload(seed, each(Mix.all)))
}

fn expect_blocks_unharmed(workload: Workload) {
  var arena = Arena(workload.region_size, workload.options)
  var blocks = List<Block>(), marks = List<Taken>()
  for step in workload.steps {
    :allocate(size, alignment) = step else {
      manage(edit arena, edit marks, edit blocks, step)
      expect nothing_overlaps(arena, blocks, workload.region_size)
      for index, block in blocks { expect arena.bytes(block).all(byte => byte == index + 1) }
      continue
    }

    block = arena.store(List.filled(size, u8(blocks.size + 1)), alignment) catch _ { continue }
    expect block.size == size and block.offset % alignment == 0
    blocks.push(block)
    expect nothing_overlaps(arena, blocks, workload.region_size)
  }

  for index, block in blocks { expect arena.bytes(block).all(byte => byte == index + 1) }
}

test "the report adds up, the catalog stays bounded and a refusal changes nothing" (seed: u64) {
  expect_sound_reports(random_workload(seed, each(Mix.all)))
}

fn expect_sound_reports(workload: Workload) {
  var arena = Arena(workload.region_size, workload.options)
  var blocks = List<Block>(), marks = List<Taken>()
  for step in workload.steps {
    before = (arena.report(), arena.gaps())
    match step {
      :allocate(size, alignment) => blocks.push(arena.allocate(size, alignment)) catch _ {
        expect (arena.report(), arena.gaps()) == before
      }
      else => manage(edit arena, edit marks, edit blocks, step)
    }

    report = arena.report()
    parts = [
      report.requested,
      report.remembered.total(),
      report.forgotten.total(),
      report.bookkeeping,
      report.untouched,
    ]

    expect parts.sum() == workload.region_size and parts.all(bytes => bytes >= 0)
    expect arena.gaps().size <= workload.options.max_gaps
  }
}

test "a trim gives back to untouched space what was cut from it, and makes no gap" (seed: u64) {
  expect_tails_returned(random_workload(seed, each(Mix.all.filter(mix => mix.has_trims))))
}

fn expect_tails_returned(workload: Workload) {
  var arena = Arena(workload.region_size, workload.options)
  var blocks = List<Block>(), marks = List<Taken>()

  // Whether the latest block at each offset was cut from untouched space, and not from a gap.
  var was_untouched = Map<Int, Bool>()
  for step in workload.steps {
    (before, gaps) = (arena.report(), arena.gaps())
    if step is :allocate(size, alignment) {
      block = arena.allocate(size, alignment) catch _ { continue }
      blocks.push(block)
      was_untouched[block.offset] = arena.report().untouched < before.untouched
      continue
    }

    newest = blocks.last()
    manage(edit arena, edit marks, edit blocks, step)
    if step is :trim(_, _) and newest is some(whole) and was_untouched[whole.offset] {
      tail = whole.size - blocks[blocks.size - 1].size
      expect arena.report().untouched == before.untouched + tail
      expect arena.gaps() == gaps and arena.report().forgotten == before.forgotten
    }
  }
}

// Returns the answer to each request, and the peak.
fn answers_in(region_size: Size, workload: Workload) -> (List<Block?>, Size) {
  var arena = Arena(region_size, workload.options)
  var blocks = List<Block>(), marks = List<Taken>(), answers = List<Block?>()
  for step in workload.steps {
    match step {
      :allocate(size, alignment) => {
        answer = some(arena.allocate(size, alignment)) catch _ { none }
        answers.push(answer)
        if answer is some(block) { blocks.push(block) }
      }
      else => manage(edit arena, edit marks, edit blocks, step)
    }
  }

  (answers, arena.peak())
}

test "a region as large as the peak gives the same blocks, and a smaller one doesn't" (seed: u64) {
  expect_peak_is_smallest_region(random_workload(seed, each(Mix.all)))
}

fn expect_peak_is_smallest_region(whole: Workload) {
  workload = Workload { ..whole, steps: whole.steps.filter(step => step is not :release_all) }
  (answers, peak) = answers_in(workload.region_size, workload)
  expect answers_in(peak, workload) == (answers, peak)
  if peak > 0 { expect answers_in(peak - 1, workload).0 != answers }
}
