// A caller's mistakes panic. Each test also makes the nearest call that isn't a mistake, so that it
// can't pass on a panic that has some other cause.

import gaparena { Arena, Block }
import sim
import tasks

// The action is given an arena whose only chunk ends at 128, and holds one block from 8 to 11.
fn panics(action: concurrent fn(edit Arena) fails gaparena.OutOfSpace) -> Bool {
  sim.allow_panics(1)
  tasks.isolated(() => {
    var arena = Arena(1024, gaparena.Options { chunk_size: 128 })
    _ = arena.store("let")
    action(edit arena)
  }) catch tasks.StopReport(report) {
    return report.reason == :panic
  }

  false
}

test "an alignment that isn't a power of two panics" {
  alignment = each(0, 3, 12, -8, Int.min_value(), Int.max_value())
  size = each(0, 1)
  expect panics((edit arena) => _ = arena.allocate(size, alignment))
  expect panics((edit arena) => _ = arena.store("a".repeat(size), alignment))
  expect not panics((edit arena) => _ = arena.allocate(size, 4))
  expect not panics((edit arena) => _ = arena.store("a".repeat(size), 4))
}

test "a negative size panics" {
  size = each(-1, Int.min_value())
  expect panics((edit arena) => _ = arena.allocate(size))
  expect not panics((edit arena) => _ = arena.allocate(0))
}

fn trim_or_ignore(edit arena: Arena, block: Block, size: Int) {
  _ = arena.trim(block, size) catch _ { return }
}

test "trimming to a negative size panics, whether or not the block is the newest" {
  size = each(-1, Int.min_value())
  block = Block { offset: each(8, 9), size: 3 }
  expect panics((edit arena) => trim_or_ignore(edit arena, block, size))
  expect not panics((edit arena) => trim_or_ignore(edit arena, block, 0))
}

test "a region size or a chunk size that's negative or over 2^56 panics" {
  size = each(-1, (1 << 56) + 1)
  expect panics((edit arena) => arena = Arena(size))
  expect panics((edit arena) => arena = Arena(0, gaparena.Options { chunk_size: size }))
  expect not panics((edit arena) => arena = Arena(0, gaparena.Options { chunk_size: 1 << 56 }))
}

test "a block beyond the chunks panics, even if it's inside the region" {
  (offset, size) = each((127, 2), (128, 1), (129, 0), (1024, 1), (1 << 56, 1 << 56))
  expect panics((edit arena) => _ = arena.bytes(Block { offset, size }).size)
  expect not panics((edit arena) => _ = arena.bytes(Block { offset: 127, size: 1 }).size)
}

test "a block panics once its chunk has been released" {
  block = Block { offset: 8, size: 3 }
  expect not panics((edit arena) => arena.bytes(block).fill(0))
  expect panics((edit arena) => {
    arena.release_all()
    arena.bytes(block).fill(0)
  })
}

test "a block panics once a trim has shrunk its chunk" {
  expect not panics((edit arena) => read_reservation(edit arena, kept: 200))
  expect panics((edit arena) => read_reservation(edit arena, kept: 199))
}

fn read_reservation(edit arena: Arena, kept: Int) {
  block = arena.allocate(200)
  trim_or_ignore(edit arena, block, kept)
  _ = arena.bytes(block).size
}

test "a block panics once its chunk has been rolled back" {
  expect not panics((edit arena) => read_attempt(edit arena, is_rolled_back: false))
  expect panics((edit arena) => read_attempt(edit arena, is_rolled_back: true))
}

fn read_attempt(edit arena: Arena, is_rolled_back: Bool) {
  mark = arena.mark()
  block = arena.allocate(200)
  if is_rolled_back {
    arena.roll_back(mark) catch _ { return }
  }

  _ = arena.bytes(block).size
}

test "a write through a stale block doesn't change where later blocks go" {
  var arena = Arena(1024, gaparena.Options { chunk_size: 128 })
  stale = arena.allocate(200)
  arena.release_all()
  for _ in 0..6 { _ = arena.allocate(22) }

  // This covers the first chunk's end, which is now a gap, and the second chunk's header.
  arena.bytes(stale).fill(0xff)
  expect arena.allocate(10).offset == 118
  expect arena.allocate(22).offset == 158
  expect arena.allocate(200).offset == 264
}

fn list_chunks_with_header(edit arena: Arena, header: u64) {
  arena.bytes(Block { offset: 0, size: 8 }).store_le64(0, header)
  _ = arena.chunk_sizes()
}

test "listing the chunks panics if a header was overwritten with an impossible size" {
  header = each(0, 7, 129, 1024, 1 << 56, u64.max_value())
  expect panics((edit arena) => list_chunks_with_header(edit arena, header))
  expect not panics((edit arena) => list_chunks_with_header(edit arena, 128))
}
