// Uses offsets, sizes and totals that don't fit in 32 bits. Only a few of the region's pages are
// touched, so this needs little memory.

import gaparena { Arena, Block, Gap, GapBytes, Options, Report }
import ./checks { check }

const gib = 1 << 30

fn place_blocks_past_4_gib() {
  var arena = Arena(5 * gib)
  large = arena.allocate(4 * gib)
  name = arena.store("let")
  record = arena.store("a record", 16)
  later = arena.store("if")
  check(large == Block { offset: 8, size: 4 * gib }, "a block can be 4 GiB long")
  check(name.offset == 4 * gib + 16 and record.offset == 4 * gib + 32, "blocks follow it")
  check(later.offset == 4 * gib + 19, "a gap past 4 GiB is filled")
  check(arena.chunk_sizes() == [4 * gib + 8, 4096], "a header holds a size over 4 GiB")

  // An offset that was cut to 32 bits would land at the start of the large block.
  check(arena.bytes(large)[..64].all(byte => byte == 0), "no write wraps around")
  arena.bytes(large)[..64].fill(0xff)
  arena.bytes(large)[large.size - 64..].fill(0xff)
  check(arena.bytes(name) == "let" and arena.bytes(later) == "if", "blocks keep their bytes")
}

// Leaves gaps of nearly 1 GiB and nearly 7 GiB.
fn skip_8_gib(max_gaps: u8) -> Arena {
  var arena = Arena(9 * gib, Options { max_gaps })
  _ = arena.allocate(1, gib)
  _ = arena.allocate(1, 8 * gib)
  arena
}

fn forget_huge_gaps() {
  expected = Report {
    region_size: 9 * gib,
    requested: 2,
    remembered: GapBytes { padding: 0, chunk_ends: 0 },
    forgotten: GapBytes { padding: 8 * gib - 17, chunk_ends: 0 },
    bookkeeping: 16,
    untouched: gib - 1,
  }

  check(skip_8_gib(0).report() == expected, "the report counts over 4 GiB of waste")
}

fn fill_huge_gaps() {
  var arena = skip_8_gib(2)
  check(arena.report().remembered.padding == 8 * gib - 17, "over 4 GiB can be remembered")
  check(arena.allocate(1).offset == 8, "the tighter of two huge gaps is used")
  check(arena.allocate(5 * gib).offset == gib + 9, "a huge block fills a huge gap")
  rest = Gap { offset: 6 * gib + 9, size: 2 * gib - 9, cause: :padding }
  check(arena.gaps().last() == rest, "the rest of that gap is remembered")
}

fn roll_back_huge_gaps() {
  var arena = skip_8_gib(2)
  before = (arena.report(), arena.gaps())
  mark = arena.mark()
  _ = arena.allocate(5 * gib)
  arena.roll_back(mark)
  check((arena.report(), arena.gaps()) == before, "a rollback brings huge gaps back")
  check(arena.peak() == 8 * gib + 1, "the peak can be past 4 GiB")
}

fn trim_in_huge_gap() {
  var arena = skip_8_gib(2)
  block = arena.allocate(7 * gib - 9)
  _ = arena.trim(block, gib)
  tail = Gap { offset: 2 * gib + 9, size: 6 * gib - 9, cause: :padding }
  check(arena.gaps().last() == tail, "a huge tail becomes a gap")
}

fn shrink_huge_chunk() {
  var arena = Arena(9 * gib)
  block = arena.allocate(9 * gib - 8)
  kept = arena.trim(block, 4 * gib + 1)
  check(kept.size == 4 * gib + 1 and arena.chunk_sizes() == [4 * gib + 9], "a huge chunk shrinks")
  check(arena.report().untouched == 5 * gib - 9, "a huge tail is untouched again")
  check(arena.report().requested == kept.size, "a huge tail is no longer requested")
  check(arena.peak() == 9 * gib, "a huge tail still counts toward the peak")
}

fn main() {
  place_blocks_past_4_gib()
  forget_huge_gaps()
  fill_huge_gaps()
  roll_back_huge_gaps()
  trim_in_huge_gap()
  shrink_huge_chunk()
}
