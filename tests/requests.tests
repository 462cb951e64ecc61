// Asks for blocks, reads what became of the region and releases it all, as a parser would.

import gaparena { Arena, Block, Gap, Options, OutOfSpace }
import ./helpers { ask, report_of }

fn small_arena() -> Arena { Arena(1024, Options { chunk_size: 128 }) }

test "blocks follow each other with no headers, and skip to their alignment" {
  var arena = small_arena()
  expect arena.allocate(3) == Block { offset: 8, size: 3 }
  expect arena.allocate(2) == Block { offset: 11, size: 2 }
  expect arena.allocate(16, 16) == Block { offset: 16, size: 16 }
}

test "later strings slip into the padding before a record" {
  var arena = small_arena()
  _ = arena.store("let")
  _ = arena.allocate(16, 16)
  expect arena.gaps() == [Gap { offset: 11, size: 5, cause: :padding }]
  expect arena.store("if").offset == 11
  expect arena.store("then").offset == 32
  expect arena.store("end").offset == 13
  expect arena.gaps().is_empty()
}

test "an abandoned chunk end is filled before the open chunk" {
  var arena = small_arena()
  for _ in 0..6 { _ = arena.allocate(22) }
  expect arena.gaps() == [Gap { offset: 118, size: 10, cause: :chunk_end }]
  expect arena.allocate(8, 8).offset == 120
}

test "a region that's all in chunks still serves requests from its gaps" {
  var arena = Arena(128)
  expect arena.allocate(64, 64).offset == 64
  expect arena.allocate(57) fails OutOfSpace { .. }
  expect arena.allocate(56).offset == 8
}

test "releasing drops the remembered gaps" {
  var arena = small_arena()
  _ = arena.allocate(64, 64)
  arena.release_all()
  expect arena.gaps().is_empty()
}

test "a chunk is filled to its last byte before the next is opened" {
  var arena = small_arena()
  for _ in 0..6 { _ = arena.allocate(20) }
  expect arena.chunk_sizes() == [128]
  expect arena.allocate(1).offset == 136
  expect arena.chunk_sizes() == [128, 128]
}

test "a large block gets a chunk of its own, and the open chunk stays open" {
  var arena = small_arena()
  _ = arena.allocate(1)
  expect arena.allocate(200, 16).offset == 144
  expect arena.chunk_sizes() == [128, 216]
  expect arena.allocate(20).offset == 9
}

test "a region holds more large aligned blocks if its chunks are large" {
  (chunk_size, block_count) = each((4096, 128), (65_536, 240))
  var arena = Arena(1_048_576, Options { chunk_size })
  for _ in 0..block_count { _ = arena.allocate(4096, 4096) }
  expect arena.allocate(4096, 4096) fails OutOfSpace { .. }
}

test "a block is large if it needs over a quarter of a chunk, with the header and padding" {
  (size, alignment, chunk) = each((24, 1, 128), (25, 1, 33), (16, 16, 128), (17, 16, 33))
  var arena = small_arena()
  _ = arena.allocate(size, alignment)
  expect arena.chunk_sizes() == [chunk]
}

test "the smallest chunk that blocks share has 36 bytes" {
  (chunk_size, second_offset, chunks) =
    each<(Size, Size, List<Size>)>((35, 17, [9, 9]), (36, 9, [36]))

  var arena = Arena(8192, Options { chunk_size })
  _ = ask(edit arena, 1, at: 8)
  _ = ask(edit arena, 1, at: second_offset)
  expect arena.chunk_sizes() == chunks
}

test "by default, a chunk has 4096 bytes and the catalog holds 16 gaps" {
  var arena = Arena(1 << 20)
  for _ in 0..20 { _ = arena.allocate(1, 16) }
  expect arena.chunk_sizes() == [4096] and arena.gaps().size == 16
}

test "the last chunk takes what's left of the region" {
  var arena = Arena(20)
  expect arena.allocate(12).offset == 8
  expect arena.chunk_sizes() == [20]
  expect arena.allocate(1) fails OutOfSpace { size: 1, alignment: 1 }
}

test "the last chunk doesn't stretch to avoid a refusal" {
  var arena = Arena(8192)
  _ = ask(edit arena, 1, at: 8)
  expect arena.allocate(4089) fails OutOfSpace { .. }
  expect arena.report().untouched == 8183

  _ = ask(edit arena, 4088, at: 4104)
  expect arena.chunk_sizes() == [4096, 4096] and arena.peak() == 8192
  expect arena.report() == report_of(requested: 4089, bookkeeping: 16, untouched: 4087)
}

test "a refusal names the size and the alignment that were asked for" {
  var arena = Arena(20)
  expect arena.allocate(5, 16) fails OutOfSpace { size: 5, alignment: 16 }
  expect arena.store("width", 16) fails OutOfSpace { size: 5, alignment: 16 }
}

test "a huge size or alignment is refused without overflowing" {
  var arena = small_arena()
  expect arena.allocate(each(1, 1 << 56), 1 << 62) fails OutOfSpace { .. }
  expect arena.allocate(1 << 56) fails OutOfSpace { .. }
  expect arena.allocate(1016).offset == 8
}

test "a request for more than 2^56 bytes is refused" {
  var arena = small_arena()
  size = each((1 << 56) + 1, 99_999_999_999_999_999, Int.max_value())
  expect arena.allocate(size, each(1, 1 << 62)) fails OutOfSpace { .. }
}

test "an empty block takes no space" {
  var arena = Arena(0)
  block = arena.store("", 64)
  expect block == Block { offset: 0, size: 0 } and arena.bytes(block).is_empty()
  expect arena.allocate(1) fails OutOfSpace { .. }
}

test "blocks keep what's written to them" {
  var arena = small_arena()
  name = arena.store("width")
  record = arena.allocate(8, 8)
  arena.bytes(record).store_le64(0, 640)
  expect arena.bytes(name).utf8() == "width" and arena.bytes(record).load_le64(0) == 640
}

test "releasing makes the whole region available again" {
  var arena = small_arena()
  _ = arena.allocate(5)
  _ = arena.allocate(500)
  arena.release_all()
  expect arena.chunk_sizes().is_empty()
  expect arena.allocate(1016).offset == 8
  expect arena.allocate(1) fails OutOfSpace { .. }
}

test "a release clears no bytes" {
  var arena = Arena(8192)
  expect arena.store("password").offset == 8
  arena.release_all()
  block = ask(edit arena, 8, at: 8)
  expect arena.bytes(block) == "password"
}

test "the peak is the highest end of a block, wherever the newest one went" {
  var arena = small_arena()
  expect arena.peak() == 0

  // These go nowhere, to a new chunk, its padding, a chunk of its own and then the open chunk.
  steps = [(0, 64, 0), (4, 16, 20), (8, 1, 20), (200, 1, 336), (9, 1, 336)]
  for (size, alignment, peak) in steps {
    _ = arena.allocate(size, alignment)
    expect arena.peak() == peak
  }

  expect arena.allocate(1000) fails OutOfSpace { .. }
  expect arena.peak() == 336
}

test "the report tells each kind of waste apart" {
  var arena = Arena(1024, Options { chunk_size: 128, max_gaps: 2 })

  // These leave chunk ends of 10 and 18 bytes, and then padding of 4 and 56.
  for size in [22, 22, 22, 22, 22, 22, 80, 20] { _ = arena.allocate(size) }
  _ = arena.allocate(32, 16)
  _ = arena.allocate(100, 64)

  expect "{arena.report()}" == """
    requested                364
    remembered padding        56
    remembered chunk ends     18
    forgotten padding          4
    forgotten chunk ends      10
    bookkeeping               32
    untouched                540
    bytes in the region    1,024
    """
}

expect "{OutOfSpace { size: 9, alignment: 4 }}" == "the arena has no room for 9 bytes aligned to 4"
