// Marks, which let a parser take back a failed attempt.

part of gaparena

// A moment that an arena can be rolled back to. No two marks of one arena have the same serial
// number, so an ended one can't pass for a newer one at its depth.
pub type Mark { depth: Size, serial: Int }

// The mark was dropped, or was ended by a release or along with an earlier mark.
pub data EndedMark {}

EndedMark is Shown {
  fn text(self) -> Text { "the mark has ended" }
}

// The arena has given 2^63 - 1 marks, and so has no serial number left for another.
pub data OutOfMarks {}

OutOfMarks is Shown {
  fn text(self) -> Text { "the arena has given all the marks that it can" }
}

// What a rollback restores. It stays in the arena, so another arena's mark can't bring its own.
type Snapshot {
  serial: Int,
  catalog: SavedCatalog,
  chunks: Chunks,
  given: GivenBlocks,
  layout: ProofOnly<Layout>,
}
  claim @layout
    == layout_of(@layout.region_size, @layout.chunk_size, @catalog.contents, @chunks, @given)
  claim @layout.is_sound()

// A snapshot for each live mark, from the oldest to the newest.
type Marks { snapshots: List<Snapshot> = [], saved_gaps: List<Gap> = [], next_serial: Int = 0 }
  claim every snapshot in @snapshots {
    snapshot.serial < @next_serial and snapshot.catalog.is_in(@saved_gaps)
  }
  claim every j, later in @snapshots {
    every i in 0..j { later.follows(@snapshots[i]) }
  }

spec fn Snapshot.follows(self, earlier: Snapshot) -> Bool {
  earlier.serial < @serial
    and earlier.catalog.end <= @catalog.start
    and @layout.grew_from(earlier.layout)
}

fn Marks.is_live(self, mark: Mark) -> Bool {
  mark.depth < @snapshots.size and @snapshots[mark.depth].serial == mark.serial
}

// Ends all but the oldest few marks. The lists keep their memory for the next ones.
fn Marks.keep_oldest(edit self, count: Size) {
  claim @snapshots == (old @snapshots).first_items(count) and @next_serial == old @next_serial

  first_ended = @snapshots.get(count) else return
  @saved_gaps.truncate(first_ended.catalog.start)
  @snapshots.truncate(count)
}

// Notes the arena as it is now. The mark is live until it's dropped, an earlier one is dropped or
// rolled back to, or everything is released. This panics on an arena's 2^63rd mark, so a program
// that must not panic calls `try_mark`.
pub fn Arena.mark(edit self) -> Mark {
  claim @has_marked(result, old self)

  mark = Mark { depth: @marks.snapshots.size, serial: @marks.next_serial }
  @marks.next_serial += 1
  catalog = @catalog.save(edit @marks.saved_gaps)
  @marks.snapshots.push(Snapshot {
    serial: mark.serial,
    catalog,
    chunks: @chunks,
    given: @given,
    layout: proof_only(@layout()),
  })

  mark
}

// Does what `mark` does, but fails where that would panic. A refusal changes nothing.
pub fn Arena.try_mark(edit self) -> Mark fails OutOfMarks {
  claim succeeds == ((old self).marks_taken() < Int.max_value())
  claim if succeeds { @has_marked(result, old self) } else { identical(self, old self) }
  claim never panics

  if @marks.next_serial == Int.max_value() { fail OutOfMarks {} }
  @mark()
}

// Releases every block given since the mark, and ends every later mark. This one stays live. It
// neither undoes writes nor clears bytes.
pub fn Arena.roll_back(edit self, mark: Mark) fails EndedMark {
  claim succeeds == (old self).is_live(mark)
  claim if succeeds { (old self).layout_at(mark) == @layout() } else { identical(self, old self) }
  claim @region == old @region and @peak() == (old self).peak()
  claim if succeeds {
    every other: Mark {
      @layout_at(other)
        == if other.is_later_than(mark) { none } else { (old self).layout_at(other) }
    }
  }

  claim never allocates
  claim never panics

  if not @marks.is_live(mark) { fail EndedMark {} }

  @earlier_peak = @peak()
  @marks.keep_oldest(mark.depth + 1)
  snapshot = @marks.snapshots[mark.depth]
  @catalog.restore(snapshot.catalog, @marks.saved_gaps)
  @chunks = snapshot.chunks
  @given = snapshot.given

  prove every i in 0..=@chunks.starts.size { @chunks.start_of(i) == (old @chunks).start_of(i) }
}

// Ends the mark and every later one. The blocks stay.
pub fn Arena.drop_mark(edit self, mark: Mark) fails EndedMark {
  claim succeeds == (old self).is_live(mark)
  claim identical(self, if succeeds { Arena { ..old self, marks: @marks } } else { old self })
  claim if succeeds {
    every other: Mark {
      @layout_at(other)
        == if mark.is_later_than(other) { (old self).layout_at(other) } else { none }
    }
  }

  claim never allocates
  claim never panics

  if not @marks.is_live(mark) { fail EndedMark {} }

  @marks.keep_oldest(mark.depth)
}
