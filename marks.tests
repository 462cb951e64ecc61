// No test could take 2^63 - 1 marks, so this one sets the arena's private count of them. Only a
// file beside the code can do that. The other tests of marks are in tests/marks.tests.

test "try_mark is refused once the serial numbers run out, and ended marks stay ended" {
  var arena = Arena(1024, Options { chunk_size: 128 })
  first = arena.try_mark()
  arena.drop_mark(first)
  arena.marks.next_serial = Int.max_value() - 1
  last = arena.try_mark()
  _ = arena.store("x")
  expect arena.try_mark() fails OutOfMarks {}
  arena.roll_back(last)
  expect arena.report().untouched == 1024

  arena.release_all()
  expect arena.try_mark() fails OutOfMarks {}
  expect arena.roll_back(each(first, last)) fails EndedMark {}
}
