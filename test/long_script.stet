// Runs the arena at sizes that the generated tests don't reach.

import gaparena { Arena, Block }
import random
import ./checks { check }

// Stores strings and records until the region is full, each filled with its own number.
fn fill(edit arena: Arena) -> List<Block> {
  var rng = random.new(1), blocks = List<Block>()
  loop {
    is_string = rng.chance(0.5)
    size = if is_string { rng.between(1, 12) } else { 16 * rng.between(1, 3) }
    alignment = if is_string { 1 } else { 16 }
    block = arena.allocate(size, alignment) catch _ { return blocks }
    arena.bytes(block).fill(u8.wrap(blocks.size))
    blocks.push(block)
  }
}

fn main() {
  region_size = 128 << 20
  var arena = Arena(region_size)
  blocks = fill(edit arena)
  for index, block in blocks {
    check(arena.bytes(block).all(byte => byte == u8.wrap(index)), "blocks keep their bytes")
  }

  report = arena.report()
  unused =
    report.remembered.total() + report.forgotten.total() + report.bookkeeping + report.untouched
  check(report.requested == blocks.sum(block => block.size), "every request is counted")
  check(report.requested + unused == region_size, "the report adds up")
  check(unused < region_size / 100, "over 99% of the region is put to use")

  arena.release_all()
  check(fill(edit arena) == blocks, "a released arena acts like a new one")
  Console.print("{blocks.size.with_commas()} blocks\n{report}")
}
