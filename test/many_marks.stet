// Takes more marks than the generated tests do, one after another and nested.

import gaparena { Arena, Mark, Options }
import ./checks { check }

fn make_a_million_attempts() {
  var arena = Arena(4096)
  for _ in 0..1_000_000 {
    mark = arena.mark()
    check(arena.allocate(3).offset == 8, "each attempt starts at the same place")
    check(arena.allocate(32, 16).offset == 16, "each attempt has the same blocks")
    arena.roll_back(mark)
    arena.drop_mark(mark)
  }

  check(arena.report().untouched == 4096 and arena.peak() == 48, "attempts don't add up")
}

fn nest_deeply() {
  var arena = Arena(1_048_576), marks = List<Mark>()
  for _ in 0..100_000 {
    marks.push(arena.mark())
    _ = arena.allocate(1)
  }

  arena.roll_back(marks[1])
  report = arena.report()
  check(report.requested == 1 and report.bookkeeping == 8, "only the first byte is left")
  check(report.remembered.total() == 0 and report.forgotten.total() == 0, "no gap is left")
  check(report.untouched == 1_048_567, "the rest is untouched")
  check(is_refused(edit arena, marks[2]), "the third mark has ended")
  check(arena.allocate(1).offset == 9, "the next byte follows the first")
}

fn is_refused(edit arena: Arena, mark: Mark) -> Bool {
  arena.roll_back(mark) catch _ { return true }
  false
}

// Each mark has the largest catalog there is to save, and each is rolled back to in turn.
fn unwind_full_catalogs() {
  var arena = Arena(1 << 20, Options { max_gaps: 255 })
  var marks = List<(Mark, gaparena.Report)>()
  for depth in 0..10_000 {
    marks.push((arena.mark(), arena.report()))
    _ = arena.allocate(1 + depth % 31, 32)
  }

  check(arena.gaps().size == 255, "the catalog is full")
  for (mark, report) in reverse marks {
    arena.roll_back(mark)
    check(arena.report() == report, "each mark has its own report")
  }
}

fn main() {
  make_a_million_attempts()
  nest_deeply()
  unwind_full_catalogs()
}
