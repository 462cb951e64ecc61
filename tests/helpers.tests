// What the tests that work through an example share.

import gaparena { Arena, Block, Gap, GapBytes, Report }

// Asks for a block, and expects it at this offset.
pub fn ask(edit arena: Arena, size: Size, at: Size, alignment: Int = 1) -> Block {
  block = arena.allocate(size, alignment)
  expect block == Block { offset: at, size }
  block
}

pub fn padding(size: Size, at: Size) -> Gap { Gap { offset: at, size, cause: :padding } }

// The report of an arena whose only gaps are padding. A figure that's left out is 0, and the
// region's size is the sum of them all.
pub fn report_of(
  requested: Int = 0,
  remembered: Size = 0,
  forgotten: Size = 0,
  bookkeeping: Int = 0,
  untouched: Int = 0,
) -> Report {
  Report {
    region_size: requested + remembered + forgotten + bookkeeping + untouched,
    requested,
    remembered: GapBytes { padding: remembered, chunk_ends: 0 },
    forgotten: GapBytes { padding: forgotten, chunk_ends: 0 },
    bookkeeping,
    untouched,
  }
}
