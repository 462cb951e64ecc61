// Trims the newest block, as a parser that reads a stream would.

import gaparena { Arena, Block, Gap, Options, RefusedTrim }
import ./helpers { ask, padding, report_of }

test "a tail in the open chunk rejoins its free space" {
  var arena = Arena(8192)
  block = ask(edit arena, 256, at: 8)
  arena.bytes(block)[..5].copy_from("width")
  word = arena.trim(block, 5)
  expect word == Block { offset: 8, size: 5 } and arena.bytes(word) == "width"
  expect arena.gaps().is_empty()
    and arena.report() == report_of(requested: 5, bookkeeping: 8, untouched: 8179)
  expect arena.store("if").offset == 13 and arena.peak() == 264
}

test "a tail in a gap becomes a gap" {
  var arena = Arena(8192)
  _ = ask(edit arena, 1, at: 8)
  _ = ask(edit arena, 8, at: 64, alignment: 64)
  block = ask(edit arena, 40, at: 9)
  _ = arena.trim(block, 10)
  expect arena.gaps() == [padding(15, at: 49), padding(30, at: 19)]
  expect arena.report() == report_of(requested: 19, remembered: 45, bookkeeping: 8, untouched: 8120)
  _ = ask(edit arena, 20, at: 19)
}

test "neighboring gaps aren't merged" {
  var arena = Arena(8192)
  _ = ask(edit arena, 1, at: 8)
  _ = ask(edit arena, 8, at: 64, alignment: 64)
  block = ask(edit arena, 40, at: 9)
  _ = arena.trim(block, 10)
  neighbors = [padding(15, at: 49), padding(30, at: 19)]
  expect arena.gaps() == neighbors

  _ = ask(edit arena, 45, at: 72)
  expect arena.gaps() == neighbors
}

test "a block's own chunk shrinks with each trim, and the next chunk starts at its end" {
  var arena = Arena(8192)
  block = ask(edit arena, 2000, at: 8)
  arena.bytes(block)[..5].copy_from("width")
  shorter = arena.trim(block, 1500)
  expect arena.chunk_sizes() == [1508] and arena.gaps().is_empty()
  expect arena.report() == report_of(requested: 1500, bookkeeping: 8, untouched: 6684)

  shortest = arena.trim(shorter, 1000)
  _ = ask(edit arena, 400, at: 1016, alignment: 8)
  expect arena.chunk_sizes() == [1008, 4096] and arena.peak() == 2008
  expect arena.bytes(shortest).starts_with("width")
}

test "the open chunk stays open when a block's own chunk shrinks" {
  var arena = Arena(8192)
  _ = ask(edit arena, 3, at: 8)
  block = ask(edit arena, 4088, at: 4104)
  _ = arena.trim(block, 5)
  expect arena.chunk_sizes() == [4096, 13]
  for (size, at) in [(2, 11), (4083, 13), (2000, 4117)] { _ = ask(edit arena, size, at) }

  expect arena.chunk_sizes() == [4096, 13, 2008]
  expect arena.report() == report_of(requested: 6093, bookkeeping: 24, untouched: 2075)
}

test "a refused request doesn't stop a block's own chunk from shrinking" {
  var arena = Arena(8192)
  block = ask(edit arena, 2000, at: 8)
  expect arena.allocate(7000) fails gaparena.OutOfSpace { .. }
  _ = arena.trim(block, 5)
  expect arena.chunk_sizes() == [13]

  _ = ask(edit arena, 7000, at: 21)
  expect arena.chunk_sizes() == [13, 7008] and arena.peak() == 7021
}

test "a block's own chunk can shrink to just its header" {
  var arena = Arena(8192)
  block = ask(edit arena, 2000, at: 8)
  expect arena.trim(block, 0) == Block { offset: 8, size: 0 }
  expect arena.chunk_sizes() == [8] and arena.report() == report_of(bookkeeping: 8, untouched: 8184)
  _ = ask(edit arena, 1, at: 16)
  expect arena.chunk_sizes() == [8, 4096]
}

test "a block in the padding of another's own chunk doesn't shrink it, even from its end" {
  var arena = Arena(8192)
  owner = ask(edit arena, 2000, at: 64, alignment: 64)
  _ = arena.trim(owner, 0)
  expect arena.chunk_sizes() == [64] and arena.gaps() == [padding(56, at: 8)]

  block = ask(edit arena, 56, at: 8)
  _ = arena.trim(block, 6)
  expect arena.chunk_sizes() == [64] and arena.gaps() == [padding(50, at: 14)]
  expect arena.report() == report_of(requested: 6, remembered: 50, bookkeeping: 8, untouched: 8128)
}

test "a block's own chunk can shrink after a rollback, once the mark has ended" {
  var arena = Arena(8192)
  first = ask(edit arena, 2000, at: 8)
  mark = arena.mark()
  expect arena.trim(first, 5) fails :older_than_mark
  second = ask(edit arena, 3000, at: 2016)
  _ = arena.trim(second, 10)
  expect arena.chunk_sizes() == [2008, 18]
  arena.roll_back(mark)
  expect arena.chunk_sizes() == [2008]

  arena.drop_mark(mark)
  _ = arena.trim(first, 5)
  expect arena.chunk_sizes() == [13] and arena.peak() == 5016
  _ = ask(edit arena, 1, at: 21)
}

test "shrinking a block's own chunk doesn't clear the tail" {
  var arena = Arena(8192)
  block = arena.store("a".repeat(2000))
  _ = arena.trim(block, 5)
  next = ask(edit arena, 1987, at: 21)
  expect arena.bytes(next) == "a".repeat(1987)
}

// Reserves room for a word and trims it to 8 bytes, until the arena refuses.
fn fill_with_words(edit arena: Arena, reserved: Size) -> List<Block> {
  var words = List<Block>()
  loop {
    block = arena.allocate(reserved) catch _ { return words }
    words.push(arena.trim(block, 8))
  }
}

test "trimming saves space, however much was reserved" {
  (reserved, word_count) = each((1016, 98_560), (1024, 65_472), (4096, 65_280))
  var arena = Arena(1_048_576)
  expect fill_with_words(edit arena, reserved).size == word_count
}

test "each large reservation costs only a header and what's kept" {
  var arena = Arena(1_048_576)
  words = fill_with_words(edit arena, 1024)
  expect words == List.filled_by(65_472, i => Block { offset: 8 + 16 * i, size: 8 })
  expect arena.chunk_sizes() == List.filled(65_472, 16) and arena.peak() == 1_048_568
  expect arena.report() == report_of(requested: 523_776, bookkeeping: 523_776, untouched: 1024)
}

test "a word that's reserved and trimmed fills less padding than one of a known size" {
  (reserved, peak) = each((3, 192_464), (256, 306_032))
  var arena = Arena(1_048_576)
  for _ in 0..10_000 {
    block = arena.allocate(reserved)
    _ = arena.trim(block, 3)
    _ = arena.allocate(16, 16)
  }

  expect arena.peak() == peak
}

test "a full catalog forgets a small tail" {
  var arena = Arena(8192, Options { max_gaps: 1 })
  _ = ask(edit arena, 1, at: 8)
  _ = ask(edit arena, 8, at: 64, alignment: 64)
  block = ask(edit arena, 20, at: 9)
  _ = arena.trim(block, 16)
  expect arena.gaps() == [padding(35, at: 29)]
  expect arena.report()
    == report_of(requested: 25, remembered: 35, forgotten: 4, bookkeeping: 8, untouched: 8120)
}

test "only the newest block can be trimmed, and to no more than its size" {
  var arena = Arena(8192)
  first = ask(edit arena, 10, at: 8)
  second = ask(edit arena, 10, at: 18)
  expect arena.trim(first, 4) fails :not_newest
  expect arena.trim(second, 11) fails :larger_than_block
  expect arena.trim(second, 10) == second and arena.report().requested == 20
  expect arena.allocate(9000) fails gaparena.OutOfSpace { .. }

  shorter = arena.trim(second, 6)
  expect arena.trim(second, 3) fails :not_newest
  expect arena.trim(shorter, 0) == Block { offset: 18, size: 0 }
  byte = ask(edit arena, 1, at: 18)
  arena.release_all()
  expect arena.trim(byte, each(0, 1)) fails :not_newest
}

test "a refused trim gives the first reason that applies" {
  var arena = Arena(8192)
  first = ask(edit arena, 10, at: 8)
  second = ask(edit arena, 10, at: 18)
  _ = arena.mark()
  expect arena.trim(first, 11) fails :not_newest
  expect arena.trim(second, 11) fails :larger_than_block
  expect arena.trim(second, 9) fails :older_than_mark
  expect arena.trim(second, 10) == second
}

test "a trim makes room in a full region" {
  var arena = Arena(64)
  _ = ask(edit arena, 4, at: 8)
  block = ask(edit arena, 52, at: 12)
  expect arena.allocate(1) fails gaparena.OutOfSpace { .. }
  _ = arena.trim(block, 2)
  _ = ask(edit arena, 50, at: 14)
  expect arena.report() == report_of(requested: 56, bookkeeping: 8)
}

test "a size over 2^56 is only refused" {
  var arena = Arena(8192)
  block = arena.store("width")
  expect arena.trim(block, each((1 << 56) + 1, Int.max_value())) fails :larger_than_block
}

test "a new arena has no newest block, and an empty block is the newest like any other" {
  var arena = Arena(8192)
  expect arena.trim(Block { offset: 0, size: 0 }, 0) fails :not_newest
  word = arena.store("width")
  empty = arena.allocate(0)
  expect arena.trim(word, 2) fails :not_newest
  expect arena.trim(empty, 0) == empty
    and arena.report() == report_of(requested: 5, bookkeeping: 8, untouched: 8179)
}

test "a tail in a chunk's end counts as padding" {
  var arena = Arena(1024, Options { chunk_size: 128 })
  for _ in 0..6 { _ = arena.allocate(22) }
  block = ask(edit arena, 8, at: 118)
  _ = arena.trim(block, 3)
  expect arena.gaps() == [Gap { offset: 126, size: 2, cause: :chunk_end }, padding(5, at: 121)]
}

test "a trim doesn't clear the tail" {
  var arena = Arena(8192)
  block = arena.store("width")
  _ = arena.trim(block, 2)
  next = arena.allocate(3)
  expect arena.bytes(next) == "dth"
}

test "a block that's older than a live mark stays whole until the mark ends" {
  var arena = Arena(8192)
  block = arena.store("width")
  mark = arena.mark()
  expect arena.trim(block, 2) fails :older_than_mark
  expect arena.trim(block, 5) == block

  attempt = arena.store("guess")
  arena.roll_back(mark)
  expect arena.trim(attempt, 2) fails :not_newest
  expect arena.trim(block, 2) fails :older_than_mark
  expect arena.bytes(block) == "width"
    and arena.report() == report_of(requested: 5, bookkeeping: 8, untouched: 8179)

  arena.drop_mark(mark)
  expect arena.trim(block, 2) == Block { offset: 8, size: 2 }
}

test "a block that's newer than every live mark can be trimmed, and then rolled back" {
  var arena = Arena(8192)
  _ = arena.store("let")
  outer = arena.mark()
  block = ask(edit arena, 256, at: 11)
  inner = arena.mark()
  expect arena.trim(block, 5) fails :older_than_mark
  arena.drop_mark(inner)
  shorter = arena.trim(block, 5)
  expect arena.trim(shorter, 0) == Block { offset: 11, size: 0 }

  arena.roll_back(outer)
  expect arena.report() == report_of(requested: 3, bookkeeping: 8, untouched: 8181)
    and arena.peak() == 267
}

test "a block that's trimmed to nothing under a mark doesn't hide the next one's age" {
  var arena = Arena(8192)
  first = ask(edit arena, 10, at: 8)
  mark = arena.mark()
  emptied = ask(edit arena, 100, at: 18)
  _ = arena.trim(emptied, 0)
  expect arena.trim(first, 5) fails :not_newest
  next = ask(edit arena, 20, at: 18)
  expect arena.trim(next, 4) == Block { offset: 18, size: 4 }

  arena.roll_back(mark)
  expect arena.trim(first, 5) fails :older_than_mark
  expect arena.report() == report_of(requested: 10, bookkeeping: 8, untouched: 8174)
  expect arena.peak() == 118
}

test "a block in a gap that ends at the free space rejoins it, and a rollback undoes that" {
  var arena = Arena(8192)
  _ = ask(edit arena, 1, at: 8)
  record = ask(edit arena, 8, at: 64, alignment: 64)
  _ = arena.trim(record, 0)
  mark = arena.mark()
  block = ask(edit arena, 55, at: 9)
  _ = arena.trim(block, 1)
  expect arena.gaps().is_empty()
    and arena.report() == report_of(requested: 2, bookkeeping: 8, untouched: 8182)

  arena.roll_back(mark)
  expect arena.gaps() == [padding(55, at: 9)] and arena.peak() == 72
  expect arena.report() == report_of(requested: 1, remembered: 55, bookkeeping: 8, untouched: 8128)
}

expect RefusedTrim.all.map(refusal => "{refusal}") == [
  "only the newest block can be trimmed",
  "a block can't be trimmed to more than its size",
  "a block can't be trimmed while a mark that was taken after it is live",
]
