// Takes marks, rolls back to them and drops them, as a parser would. Running out of marks is tested
// beside marks.stet, since that takes a private field.

import gaparena { Arena, Block, EndedMark, Options }
import sim
import ./helpers { padding, report_of }

fn expect_ended(edit arena: Arena, mark: gaparena.Mark) {
  expect arena.roll_back(mark) fails EndedMark {}
  expect arena.drop_mark(mark) fails EndedMark {}
}

test "a rollback empties an older gap again, and keeps a write to an older block" {
  var arena = Arena(8192)
  first = arena.store("let")
  expect first.offset == 8 and arena.allocate(16, 16).offset == 16
  mark = arena.mark()
  expect arena.store("if").offset == 11
  expect arena.allocate(40, 8).offset == 32
  arena.bytes(first).copy_from("var")

  arena.roll_back(mark)
  expect arena.gaps() == [padding(5, at: 11)]
  expect arena.report() == report_of(requested: 19, remembered: 5, bookkeeping: 8, untouched: 8160)
  expect arena.bytes(first) == "var" and arena.peak() == 72
  expect arena.store("else").offset == 11
}

test "forgotten gaps come back in their order" {
  var arena = Arena(8192, Options { max_gaps: 2 })
  expect arena.allocate(5).offset == 8
  expect arena.allocate(13, 16).offset == 16
  expect arena.allocate(16, 16).offset == 32
  expect arena.gaps().map(gap => (gap.offset, gap.size)) == [(29, 3), (13, 3)]
  mark = arena.mark()
  expect arena.allocate(8, 64).offset == 64
  expect arena.allocate(64, 128).offset == 128
  expect arena.report().forgotten.padding == 6

  arena.roll_back(mark)
  expect arena.report() == report_of(requested: 34, remembered: 6, bookkeeping: 8, untouched: 8144)
  expect arena.allocate(3).offset == 29
  expect arena.allocate(3).offset == 13
}

test "a rollback reopens an abandoned chunk, and makes room for what was refused" {
  var arena = Arena(256, Options { chunk_size: 64 })
  expect arena.allocate(8).offset == 8
  expect arena.allocate(42).offset == 16
  mark = arena.mark()
  for (size, offset) in [(8, 72), (100, 136), (6, 58)] {
    expect arena.allocate(size).offset == offset
  }

  expect arena.allocate(150) fails gaparena.OutOfSpace { .. }
  expect arena.chunk_sizes() == [64, 64, 108]

  arena.roll_back(mark)
  expect arena.chunk_sizes() == [64] and arena.gaps().is_empty()
  expect arena.report() == report_of(requested: 50, bookkeeping: 8, untouched: 198)
  expect arena.allocate(150).offset == 72
  expect arena.allocate(6).offset == 58
  expect arena.chunk_sizes() == [64, 158] and arena.peak() == 236
}

test "dropping a mark ends the later ones, and leaves the blocks to an earlier one" {
  var arena = Arena(8192)
  a = arena.mark()
  expect arena.allocate(10).offset == 8
  b = arena.mark()
  expect arena.allocate(10).offset == 18
  c = arena.mark()
  expect arena.allocate(10).offset == 28

  arena.drop_mark(b)
  expect_ended(edit arena, b)
  expect_ended(edit arena, c)
  expect arena.report().requested == 30
  expect arena.allocate(10).offset == 38
  for _ in 0..2 {
    arena.roll_back(a)
    expect arena.chunk_sizes().is_empty() and arena.report() == report_of(untouched: 8192)
    expect arena.peak() == 48
    expect arena.allocate(1).offset == 8
  }
}

test "an ended mark is refused, even after a newer one is taken at its depth" {
  var arena = Arena(8192)
  a = arena.mark()
  b = arena.mark()
  arena.roll_back(a)
  c = arena.mark()
  kept = arena.store("keep")
  expect_ended(edit arena, b)
  expect kept.offset == 8 and arena.bytes(kept) == "keep"
  expect arena.report() == report_of(requested: 4, bookkeeping: 8, untouched: 8180)

  arena.release_all()
  expect arena.peak() == 0
  d = arena.mark()
  expect_ended(edit arena, a)
  expect_ended(edit arena, c)
  arena.roll_back(d)
}

test "an ended mark is refused, however it and the next at its depth were taken" {
  var arena = Arena(8192)
  ended = if each(true, false) { arena.try_mark() } else { arena.mark() }
  expect arena.store("x").offset == 8
  arena.roll_back(ended)
  arena.drop_mark(ended)
  expect arena.report() == report_of(untouched: 8192)
  expect_ended(edit arena, ended)

  live = if each(true, false) { arena.try_mark() } else { arena.mark() }
  expect_ended(edit arena, ended)
  arena.roll_back(live)
}

test "the peak is the smallest region that gives the same blocks" {
  region_size = each(1_048_576, 9104, 9103)
  var arena = Arena(region_size)
  expect arena.allocate(1).offset == 8
  mark = arena.mark()
  if region_size >= 9104 {
    expect arena.allocate(5000).offset == 4104
  } else {
    expect arena.allocate(5000) fails gaparena.OutOfSpace { .. }
  }

  arena.roll_back(mark)
  expect arena.allocate(100).offset == 9
  expect arena.peak() == if region_size >= 9104 { 9104 } else { 109 }
}

test "a rollback doesn't clear the bytes that it releases" {
  var arena = Arena(8192)
  mark = arena.mark()
  _ = arena.store("guess")
  arena.roll_back(mark)
  block = arena.allocate(5)
  expect arena.bytes(block) == "guess"
}

test "an arena with no room at all still takes marks" {
  var arena = Arena(0, Options { max_gaps: 0 })
  mark = arena.mark()
  arena.roll_back(mark)
  arena.drop_mark(mark)
  expect arena.report() == report_of()
}

test "another arena's mark is refused, or stands for one of this arena's own" {
  var other = Arena(1 << 20), arena = Arena(64)
  _ = other.allocate(5000, 64)
  foreign = other.mark()
  deeper = other.mark()
  expect_ended(edit arena, foreign)

  kept = arena.store("keep")
  _ = arena.mark()
  _ = arena.store("lose")
  expect_ended(edit arena, deeper)
  arena.roll_back(foreign)
  expect arena.report() == report_of(requested: 4, bookkeeping: 8, untouched: 52)
  expect arena.bytes(kept) == "keep" and arena.store("next") == Block { offset: 12, size: 4 }
}

test "a copy of an arena has its own blocks and marks" {
  var original = Arena(8192)
  expect original.store("let").offset == 8
  mark = original.mark()
  guess = original.store("guess")
  expect guess.offset == 11
  var copied = copy original

  original.roll_back(mark)
  original.drop_mark(mark)
  expect original.store("other").offset == 11
  expect copied.bytes(guess) == "guess"

  copied.roll_back(mark)
  expect copied.report().requested == 3 and original.report().requested == 8
  expect_ended(edit original, mark)
}

type Ending = dropped | rolled_past | released

// Takes three nested marks, each with gaps to save, and ends them.
fn attempt(edit arena: Arena, outer: gaparena.Mark, ending: Ending) {
  _ = arena.allocate(1, 16)
  first = arena.mark()
  for _ in 0..2 {
    _ = arena.allocate(1, 16)
    _ = arena.mark()
  }

  match ending {
    :dropped => {
      arena.roll_back(first)
      arena.drop_mark(first)
    }
    :rolled_past => arena.roll_back(outer)
    :released => arena.release_all()
  }
}

test "more attempts take no more memory, however their marks end" {
  ending = each(Ending.all)
  var arena = Arena(1 << 20, Options { max_gaps: 2 })
  outer = arena.mark()
  for _ in 0..2 { attempt(edit arena, outer, ending) }
  allocated = sim.bytes_allocated(() => {
    for _ in 0..1000 { attempt(edit arena, outer, ending) }
  })

  expect allocated == 0
}

expect "{EndedMark {}}" == "the mark has ended"
expect "{gaparena.OutOfMarks {}}" == "the arena has given all the marks that it can"
