// Reserves plenty for each of many words, and trims it, as a parser that reads a stream would.

import gaparena { Arena, Block, GapBytes, Report }
import random
import ./checks { check }

fn trim_equal_words() {
  var arena = Arena(2_097_152)
  for _ in 0..100_000 {
    block = arena.allocate(256)
    _ = arena.trim(block, 8)
  }

  expected = Report {
    region_size: 2_097_152,
    requested: 800_000,
    remembered: GapBytes { padding: 0, chunk_ends: 3968 },
    forgotten: GapBytes { padding: 0, chunk_ends: 47_616 },
    bookkeeping: 1672,
    untouched: 1_243_896,
  }

  check(arena.chunk_sizes().size == 209, "the words take 209 chunks")
  check(arena.peak() == 853_504, "the peak counts the whole of the last block")
  check(arena.report() == expected, "no tail is counted as requested or as padding")
}

// Each word fills all that it reserved with its own number, so it would spoil any that it overlaps.
fn fill_with_words(edit arena: Arena, least_reserved: Int) -> List<Block> {
  var rng = random.new(1), words = List<Block>()
  loop {
    reserved = least_reserved << rng.below(5)
    block = arena.allocate(reserved, 1 << rng.below(4)) catch _ { return words }
    arena.bytes(block).fill(u8.wrap(words.size))
    words.push(arena.trim(block, rng.between(0, 16)))
  }
}

fn trim_until_full(least_reserved: Int) {
  var arena = Arena(64 << 20)
  words = fill_with_words(edit arena, least_reserved)
  for index, word in words {
    check(arena.bytes(word).all(byte => byte == u8.wrap(index)), "words keep their bytes")
  }

  check(arena.report().requested == words.sum(word => word.size), "only what's kept is counted")
  check(words.size > (64 << 20) / 32, "a word takes under 32 bytes, however much it reserved")
  Console.print("{words.size.with_commas()} words\n{arena.report()}")
}

fn main() {
  trim_equal_words()
  trim_until_full(least_reserved: 16)
  trim_until_full(least_reserved: 256)  // Most of these get chunks of their own.
}
