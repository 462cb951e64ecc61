// A bounded catalog of gaps, which fills the tightest one that fits and forgets the smallest.

import ./alignment { Alignment, padding_at }
import ./bins { Bins }
import ./gap { Cause, Gap }

pub type Catalog { bins: Bins, forgotten_by_cause: [Int; 2] = [0, 0] }

pub fn Catalog.new(capacity: u8) -> Catalog { Catalog { bins: Bins(capacity) } }

pub fn Catalog.clear(edit self) {
  @bins.reset(@bins.capacity)
  @forgotten_by_cause.fill(0)
}

// A full catalog forgets its smallest gap, which is the new one if no other is smaller.
pub inline fn Catalog.remember(edit self, gap: Gap) {
  if gap.size == 0 { return }
  if @bins.is_full() {
    if not @bins.has_gap_under(gap.size) {
      @count_as_forgotten(gap)
      return
    }

    @count_as_forgotten(@bins.remove_smallest())
  }

  @bins.insert(gap)
}

// Puts a block at the first aligned offset of the tightest gap that can hold it, and remembers
// what's left on either side. Returns that offset, or none if no gap fits.
pub inline fn Catalog.fill(edit self, size: Size, alignment: Alignment) -> Size? {
  claim if result is some(start) { start % alignment == 0 } else { identical(self, old self) }

  gap = try @bins.remove_tightest(size, alignment)
  padding = padding_at(gap.offset, alignment)
  offset = gap.offset + padding
  @remember(Gap { ..gap, size: padding })
  @remember(Gap { ..gap, offset: offset + size, size: gap.size - padding - size })
  offset
}

// Lists the gaps in the order that they're tried.
pub fn Catalog.gaps(self) -> List<Gap> { @bins.list() }

pub fn Catalog.remembered_bytes(self, cause: Cause) -> Int {
  @gaps().filter(gap => gap.cause == cause).sum(gap => gap.size)
}

pub fn Catalog.forgotten_bytes(self, cause: Cause) -> Int { @forgotten_by_cause[Int(cause)] }

inline fn Catalog.count_as_forgotten(edit self, gap: Gap) {
  @forgotten_by_cause[Int(gap.cause)] += gap.size
}
