// A bounded catalog of gaps, which finds the tightest one for a request.
//
// Each gap size has a bin, which is a linked list, and one word says which bins have gaps. Padding
// is small, so remembering a gap, finding the tightest and forgetting the smallest each usually
// take a few instructions. The largest sizes share the last bin, which is kept sorted.

import ./alignment { Alignment, padding_at }

const last_bin = 63

// Slot 0 never holds a gap, so that it can end a list.
const no_slot: u8 = 0

// Why bytes were skipped. What's left of a partly filled gap keeps that gap's cause.
pub type Cause = padding | chunk_end

pub data Gap { offset: Size, size: Size, cause: Cause }

type Slot { gap: Gap, next: u8 }

pub type Catalog {
  capacity: u8,

  // There's a slot for every u8, so following a link needs no bounds check.
  slots: [Slot; 256],
  first_vacant: u8 = no_slot,

  // Each bin runs from its smallest gap to its largest, with the newest first among equals.
  first_in_bin: [u8; last_bin + 1] = [no_slot; last_bin + 1],
  occupied_bins: u64 = 0,

  forgotten_by_cause: [Int; 2] = [0, 0],
}

pub fn Catalog.new(capacity: u8) -> Catalog {
  vacant = Slot { gap: Gap { offset: 0, size: 0, cause: :padding }, next: no_slot }
  var catalog = Catalog { capacity, slots: [vacant; 256] }
  catalog.clear()
  catalog
}

pub fn Catalog.clear(edit self) {
  @first_in_bin.fill(no_slot)
  @occupied_bins = 0
  @forgotten_by_cause.fill(0)
  @first_vacant = no_slot
  for slot in 1..=Int(@capacity) { @vacate(u8(slot)) }
}

// A full catalog forgets its smallest gap, which is the new one if no other is smaller.
pub inline fn Catalog.remember(edit self, gap: Gap) {
  if gap.size == 0 { return }
  if @first_vacant == no_slot and not @forget_one_smaller_than(gap.size) {
    @count_as_forgotten(gap)
    return
  }

  bin = bin_for(gap.size)
  var previous = no_slot, next = @first_in_bin[bin]
  if bin == last_bin {
    while next != no_slot and @slots[next].gap.size < gap.size {
      previous = next
      next = @slots[next].next
    }
  }

  slot = @first_vacant
  @first_vacant = @slots[slot].next
  @slots[slot] = Slot { gap, next }
  if previous == no_slot { @first_in_bin[bin] = slot } else { @slots[previous].next = slot }
  @occupied_bins |= u64(1) << bin
}

// Puts a block at the first aligned offset of the tightest gap that can hold it, and remembers
// what's left on either side. Returns that offset, or none if no gap fits.
pub inline fn Catalog.fill(edit self, size: Size, alignment: Alignment) -> Size? {
  claim if result is some(start) { start % alignment == 0 } else { identical(self, old self) }

  gap = try @remove_tightest(size, alignment)
  padding = padding_at(gap.offset, alignment)
  offset = gap.offset + padding
  @remember(Gap { ..gap, size: padding })
  @remember(Gap { ..gap, offset: offset + size, size: gap.size - padding - size })
  offset
}

// Lists the gaps in the order that they're tried.
pub fn Catalog.gaps(self) -> List<Gap> {
  var gaps = List<Gap>()
  for first in @first_in_bin {
    var slot = first
    while slot != no_slot {
      gaps.push(@slots[slot].gap)
      slot = @slots[slot].next
    }
  }

  gaps
}

pub fn Catalog.remembered_bytes(self, cause: Cause) -> Int {
  @gaps().filter(gap => gap.cause == cause).sum(gap => gap.size)
}

pub fn Catalog.forgotten_bytes(self, cause: Cause) -> Int { @forgotten_by_cause[Int(cause)] }

inline fn bin_for(size: Size) -> Int { min(size, last_bin) }

inline fn Catalog.remove_tightest(edit self, size: Size, alignment: Alignment) -> Gap? {
  var bins = @occupied_bins & (u64.max_value() <<% bin_for(size))
  while bins != 0 {
    bin = bins.trailing_zeros()
    var previous = no_slot, slot = @first_in_bin[bin]
    while slot != no_slot {
      gap = @slots[slot].gap
      if padding_at(gap.offset, alignment) + size <= gap.size {
        @unlink(bin, previous, slot)
        return gap
      }

      previous = slot
      slot = @slots[slot].next
    }

    bins &= bins - 1
  }

  none
}

// Forgets the smallest gap if it's under this size, and says whether it did.
inline fn Catalog.forget_one_smaller_than(edit self, size: Size) -> Bool {
  if @occupied_bins == 0 { return false }
  bin = @occupied_bins.trailing_zeros()
  slot = @first_in_bin[bin]
  smallest = @slots[slot].gap
  if smallest.size >= size { return false }

  @count_as_forgotten(smallest)
  @unlink(bin, no_slot, slot)
  true
}

inline fn Catalog.count_as_forgotten(edit self, gap: Gap) {
  @forgotten_by_cause[Int(gap.cause)] += gap.size
}

inline fn Catalog.unlink(edit self, bin: Int, previous: u8, slot: u8) {
  next = @slots[slot].next
  if previous == no_slot {
    @first_in_bin[bin] = next

    // Whether the bin is now empty is hard to predict, so this avoids a branch.
    @occupied_bins ^= u64(next == no_slot) << bin
  } else {
    @slots[previous].next = next
  }

  @vacate(slot)
}

inline fn Catalog.vacate(edit self, slot: u8) {
  @slots[slot].next = @first_vacant
  @first_vacant = slot
}
