// Looks for harm to a caller, without knowing where the arena means to put a block.

import gaparena { Arena, Block, chunk_header_size }
import ./workloads { random_workload }

// Says whether the blocks, the remembered gaps and the headers are apart and inside the region.
fn nothing_overlaps(arena: Arena, blocks: [Block], region_size: Int) -> Bool {
  var parts = blocks.filter(block => block.size > 0), chunk_start = 0
  for gap in arena.gaps() { parts.push(Block { offset: gap.offset, size: gap.size }) }
  for size in arena.chunk_sizes() {
    parts.push(Block { offset: chunk_start, size: chunk_header_size })
    chunk_start += size
  }

  var end = 0
  for part in parts.sorted_by(each_part => each_part.offset) {
    if part.offset < end { return false }
    end = part.offset + part.size
  }

  end <= region_size
}

test "blocks are aligned and apart, and keep their bytes" (seed: u64) {
  workload = random_workload(seed)
  var arena = Arena(workload.region_size, workload.options), blocks = List<Block>()
  for step in workload.steps {
    :allocate(size, alignment) = step else {
      arena.release_all()
      blocks.clear()
      continue
    }

    block = arena.store(List.filled(size, u8(blocks.size + 1)), alignment) catch _ { continue }
    expect block.size == size and block.offset % alignment == 0
    blocks.push(block)
    expect nothing_overlaps(arena, blocks, workload.region_size)
  }

  for index, block in blocks { expect arena.bytes(block).all(byte => byte == index + 1) }
}

test "the report adds up, the catalog stays bounded and a refusal changes nothing" (seed: u64) {
  workload = random_workload(seed)
  var arena = Arena(workload.region_size, workload.options)
  for step in workload.steps {
    before = (arena.report(), arena.gaps())
    match step {
      :allocate(size, alignment) => _ = arena.allocate(size, alignment) catch _ {
        expect (arena.report(), arena.gaps()) == before
      }
      :release_all => arena.release_all()
    }

    report = arena.report()
    parts = [
      report.requested,
      report.remembered.total(),
      report.forgotten.total(),
      report.bookkeeping,
      report.untouched,
    ]

    expect parts.sum() == workload.region_size and parts.all(bytes => bytes >= 0)
    expect arena.gaps().size <= workload.options.max_gaps
  }
}
