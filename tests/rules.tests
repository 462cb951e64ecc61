// Looks for harm to a caller, without knowing where the arena means to put a block.

import gaparena { Arena, Block, Gap, Mark, Report, chunk_header_size }
import ./workloads { Step, Workload, each_random_workload }

// An arena, with the blocks that its caller may still use and all the marks that it has taken.
type Caller { arena: Arena, blocks: List<Block> = [], marks: List<Taken> = [] }

// A mark, and the blocks that its taker had then.
data Taken { mark: Mark, blocks: List<Block> }

// The caller fills each block with a byte that tells it from the others.
fn filling_for(index: Int) -> u8 { u8(index + 1) }

// Fails if the arena refuses the step.
fn Caller.take_step(edit self, step: Step) {
  match step {
    :allocate(size, alignment) => @request(size, alignment)
    :release_all => {
      @arena.release_all()
      @blocks.clear()
    }
    :mark => @marks.push(Taken { mark: @arena.mark(), blocks: @blocks })
    :roll_back(number) => {
      @arena.roll_back(@marks[number].mark)
      @blocks = copy @marks[number].blocks
    }
    :drop_mark(number) => @arena.drop_mark(@marks[number].mark)
    :trim(newer_count, size) => {
      trimmed = @arena.trim(workloads.block_to_trim(@blocks, newer_count), size)
      @blocks[@blocks.size - 1] = trimmed
    }
  }
}

// Takes turns between the two ways to get a block.
fn Caller.request(edit self, size: Int, alignment: Int) {
  filling = filling_for(@blocks.size)
  if @blocks.size % 2 == 0 {
    @blocks.push(@arena.store(List.filled(size, filling), alignment))
  } else {
    block = @arena.allocate(size, alignment)
    @arena.bytes(block).fill(filling)
    @blocks.push(block)
  }
}

// What a caller can see between steps.
data View { report: Report, gaps: List<Gap>, peak: Size, newest: Block? }

fn Caller.view(self) -> View {
  View { report: @arena.report(), gaps: @arena.gaps(), peak: @arena.peak(), newest: @blocks.last() }
}

data Turn { step: Step, is_refused: Bool, before: View, after: View }

// Takes a workload's steps in a new arena, and lets the test look after each.
fn walk(workload: Workload, look: fn(Caller, Turn)) {
  var caller = Caller { arena: Arena(workload.region_size, workload.options) }
  var before = caller.view()
  for step in workload.steps {
    var is_refused = false
    caller.take_step(step) catch _ { is_refused = true }
    turn = Turn { step, is_refused, before, after: caller.view() }
    look(caller, turn)
    before = take turn.after
  }
}

// Says whether the blocks, the remembered gaps and the headers are apart and inside the region.
fn nothing_overlaps(arena: Arena, blocks: [Block], region_size: Int) -> Bool {
  var parts = blocks.filter(block => block.size > 0), chunk_start = 0
  for gap in arena.gaps() { parts.push(Block { offset: gap.offset, size: gap.size }) }
  for size in arena.chunk_sizes() {
    parts.push(Block { offset: chunk_start, size: chunk_header_size })
    chunk_start += size
  }

  var end = 0
  for part in parts.sorted_by(each_part => each_part.offset) {
    if part.offset < end { return false }
    end = part.offset + part.size
  }

  end <= region_size
}

test "blocks are aligned and apart, and keep their bytes" (seed: u64) {
  workload = each_random_workload(seed)
  walk(workload, (caller, turn) => {
    if turn.step is :allocate(size, alignment) and not turn.is_refused {
      block = caller.blocks[caller.blocks.size - 1]
      expect block.size == size and block.offset % alignment == 0
    }

    expect nothing_overlaps(caller.arena, caller.blocks, workload.region_size)
    for index, block in caller.blocks {
      expect caller.arena.bytes(block) == List.filled(block.size, filling_for(index))
    }
  })
}

test "the report adds up, the catalog stays bounded and a refusal changes nothing" (seed: u64) {
  workload = each_random_workload(seed)
  walk(workload, (_, turn) => {
    report = turn.after.report
    parts = [
      report.requested,
      report.remembered.total(),
      report.forgotten.total(),
      report.bookkeeping,
      report.untouched,
    ]

    expect parts.sum() == workload.region_size and parts.all(bytes => bytes >= 0)
    expect turn.after.gaps.size <= workload.options.max_gaps
    if turn.is_refused { expect turn.after == turn.before }
  })
}

test "a trim gives back to untouched space what was cut from it, and makes no gap" (seed: u64) {
  // Whether the latest block at each offset was cut from untouched space, and not from a gap.
  var was_untouched = Map<Int, Bool>()
  walk(each_random_workload(seed), (_, turn) => {
    (before, after) = (turn.before, turn.after)
    newest = after.newest else return
    if turn.step is :allocate(_, _) and not turn.is_refused {
      was_untouched[newest.offset] = after.report.untouched < before.report.untouched
    }

    if turn.step is :trim(_, _) and before.newest is some(whole) and was_untouched[whole.offset] {
      expect after.report.untouched == before.report.untouched + (whole.size - newest.size)
      expect after.gaps == before.gaps and after.report.forgotten == before.report.forgotten
    }
  })
}

// Returns the answer to each request, and the peak.
fn answers_in(region_size: Size, workload: Workload) -> (List<Block?>, Size) {
  var answers = List<Block?>(), peak: Size = 0
  walk(Workload { ..workload, region_size }, (_, turn) => {
    if turn.step is :allocate(_, _) {
      answers.push(if turn.is_refused { none } else { turn.after.newest })
    }

    peak = turn.after.peak
  })

  (answers, peak)
}

test "a region as large as the peak gives the same blocks, and a smaller one doesn't" (seed: u64) {
  var workload = each_random_workload(seed)
  workload.steps.retain(step => step is not :release_all)
  (answers, peak) = answers_in(workload.region_size, workload)
  expect answers_in(peak, workload) == (answers, peak)
  if peak > 0 { expect answers_in(peak - 1, workload).0 != answers }
}
