// A bounded catalog of gaps, which fills the tightest one that fits and forgets the smallest.

import ./alignment { Alignment, next_aligned, padding_at }
import ./bins { Bins }
import ./contents { Contents }
import ./gap { Cause, Gap, first_fit, max_size, total_size }

pub type Catalog { bins: Bins, forgotten: Forgotten = Forgotten {} }
  claim @contents().bytes() <= max_size
  claim every gap in @bins.gaps { gap.size > 0 and gap.offset + gap.size <= max_size }

type Forgotten { bytes_by_cause: [Size; 2] = [0, 0], gaps: ProofOnly<List<Gap>> = proof_only([]) }
  claim every cause: Cause { @bytes_by_cause[Int(cause)] == total_size(@gaps, cause) }

pub spec fn Catalog.contents(self) -> Contents {
  Contents { capacity: @bins.capacity, remembered: @bins.gaps, forgotten: @forgotten.gaps }
}

pub fn Catalog.new(capacity: u8) -> Catalog {
  claim result.contents() == Contents { capacity, remembered: [], forgotten: [] }

  Catalog { bins: Bins(capacity) }
}

pub fn Catalog.clear(edit self) {
  claim @contents() == Contents { ..(old self).contents(), remembered: [], forgotten: [] }

  @bins.reset(@bins.capacity)
  @forgotten = Forgotten {}
}

// A full catalog forgets its smallest gap, which is the new one if no other is smaller.
pub inline fn Catalog.remember(edit self, gap: Gap) {
  proved require gap.offset + gap.size <= max_size and @contents().bytes() + gap.size <= max_size
  claim @contents() == (old self).contents().remembering(gap)

  proof unfold @contents().remembering(gap)
  if gap.size == 0 { return }
  if @bins.is_full() {
    if not @bins.has_gap_under(gap.size) {
      @forgotten.add(gap)
      return
    }

    @forgotten.add(@bins.remove_smallest())
  }

  @bins.insert(gap)
}

// Puts a block at the first aligned offset of the tightest gap that can hold it, and remembers
// what's left on either side. Returns that offset, or none if no gap fits.
pub inline fn Catalog.fill(edit self, size: Size, alignment: Alignment) -> Size? {
  spec before = (old self).contents()

  claim if result is some(start) { start % alignment == 0 } else { identical(self, old self) }
  claim if first_fit(before.remembered, size, alignment) is some(at) {
    result is some(start)
      and start == next_aligned(before.remembered[at].offset, alignment)
      and @contents() == before.filling(at, start, size)
  } else {
    result is none
  }

  gap = try @bins.remove_tightest(size, alignment)
  padding = padding_at(gap.offset, alignment)
  offset = gap.offset + padding
  @remember(Gap { ..gap, size: padding })
  @remember(Gap { ..gap, offset: offset + size, size: gap.size - padding - size })
  offset
}

// Lists the gaps in the order that they're tried.
pub fn Catalog.gaps(self) -> List<Gap> {
  claim result == @contents().remembered

  var gaps = List<Gap>()
  @bins.append_to(edit gaps)
  gaps
}

// A catalog as it once was. Its gaps are a range of a list that many of these share, so each takes
// only the room that its gaps need, and none has an allocation of its own.
pub type SavedCatalog {
  pub readonly start: Size,
  pub readonly end: Size,
  forgotten: Forgotten,
  pub readonly contents: ProofOnly<Contents>,
}
  claim @start <= @end and @contents.is_valid() and @contents.forgotten == @forgotten.gaps
  claim @contents.bytes() <= max_size
  claim every gap in @contents.remembered { gap.size > 0 and gap.offset + gap.size <= max_size }

pub spec fn SavedCatalog.is_in(self, saved_gaps: [Gap]) -> Bool {
  @end <= saved_gaps.size and saved_gaps[@start..@end] == @contents.remembered
}

pub fn Catalog.save(self, edit saved_gaps: List<Gap>) -> SavedCatalog {
  claim result.contents == @contents() and result.is_in(saved_gaps)
  claim result.start == (old saved_gaps).size and result.end == saved_gaps.size
  claim saved_gaps == old saved_gaps + @contents().remembered

  start = saved_gaps.size
  @bins.append_to(edit saved_gaps)
  SavedCatalog {
    start,
    end: saved_gaps.size,
    forgotten: @forgotten,
    contents: proof_only(@contents()),
  }
}

pub fn Catalog.restore(edit self, saved: SavedCatalog, saved_gaps: [Gap]) {
  proved require saved.is_in(saved_gaps) and saved.contents.capacity == @contents().capacity
  claim @contents() == saved.contents

  @bins.refill(saved_gaps[saved.start..saved.end])
  @forgotten = saved.forgotten
}

pub fn Catalog.remembered_bytes(self, cause: Cause) -> Size {
  claim result == total_size(@contents().remembered, cause)

  var total: Size = 0
  for gap in @gaps() {
    if gap.cause == cause { total += gap.size }
  }

  total
}

pub fn Catalog.forgotten_bytes(self, cause: Cause) -> Size {
  claim result == total_size(@contents().forgotten, cause)

  @forgotten.bytes_by_cause[Int(cause)]
}

inline fn Forgotten.add(edit self, gap: Gap) {
  proved require @bytes_by_cause[Int(gap.cause)] + gap.size <= max_size
  claim @gaps == old @gaps + [gap]

  @bytes_by_cause[Int(gap.cause)] += gap.size
  @gaps = proof_only(@gaps + [gap])
}
