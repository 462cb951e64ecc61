// A bounded list of gaps, from the smallest to the largest, with the newest first among equals.
//
// Each gap size has a bin, which is a linked list, and one word says which bins have gaps. Padding
// is small, so adding a gap, finding the tightest and removing the smallest each usually take a few
// instructions. The largest sizes share the last bin, which is kept sorted.

import ./alignment { Alignment, padding_at }
import ./gap { Gap }

const last_bin = 63

// Slot 0 never holds a gap, so that it can end a list.
const no_slot: u8 = 0

type Slot { gap: Gap, next: u8 }

pub type Bins {
  pub readonly capacity: u8,

  // There's a slot for every u8, so following a link needs no bounds check.
  slots: [Slot; 256],
  first_vacant: u8 = no_slot,
  first_in_bin: [u8; last_bin + 1] = [no_slot; last_bin + 1],
  occupied_bins: u64 = 0,
}

pub fn Bins.new(capacity: u8) -> Bins {
  vacant = Slot { gap: Gap { offset: 0, size: 0, cause: :padding }, next: no_slot }
  var bins = Bins { capacity: 0, slots: [vacant; 256] }
  bins.reset(capacity)
  bins
}

// Drops every gap, and makes room for this many.
pub fn Bins.reset(edit self, capacity: u8) {
  @first_in_bin.fill(no_slot)
  @occupied_bins = 0
  for slot in 0..Int(capacity) { @slots[slot + 1].next = u8(slot) }
  @first_vacant = capacity
  @capacity = capacity
}

pub inline fn Bins.is_full(self) -> Bool { @first_vacant == no_slot }

// The bins mustn't be full.
pub inline fn Bins.insert(edit self, gap: Gap) {
  bin = bin_for(gap.size)
  var previous = no_slot, next = @first_in_bin[bin]
  if bin == last_bin {
    while next != no_slot and @slots[next].gap.size < gap.size {
      previous = next
      next = @slots[next].next
    }
  }

  slot = @first_vacant
  @first_vacant = @slots[slot].next
  @slots[slot] = Slot { gap, next }
  if previous == no_slot { @first_in_bin[bin] = slot } else { @slots[previous].next = slot }
  @occupied_bins |= u64(1) << bin
}

// Removes the first gap that can hold a block at its alignment.
pub inline fn Bins.remove_tightest(edit self, size: Size, alignment: Alignment) -> Gap? {
  var bins = @occupied_bins & (u64.max_value() <<% bin_for(size))
  while bins != 0 {
    bin = bins.trailing_zeros()
    var previous = no_slot, slot = @first_in_bin[bin]
    while slot != no_slot {
      gap = @slots[slot].gap
      if padding_at(gap.offset, alignment) + size <= gap.size {
        @unlink(bin, previous, slot)
        return gap
      }

      previous = slot
      slot = @slots[slot].next
    }

    bins &= bins - 1
  }

  none
}

pub inline fn Bins.has_gap_under(self, size: Size) -> Bool {
  @occupied_bins != 0 and @slots[@first_in_bin[@occupied_bins.trailing_zeros()]].gap.size < size
}

// The bins mustn't be empty.
pub inline fn Bins.remove_smallest(edit self) -> Gap {
  bin = @occupied_bins.trailing_zeros()
  slot = @first_in_bin[bin]
  smallest = @slots[slot].gap
  @unlink(bin, no_slot, slot)
  smallest
}

pub fn Bins.list(self) -> List<Gap> {
  var gaps = List<Gap>()
  for first in @first_in_bin {
    var slot = first
    while slot != no_slot {
      gaps.push(@slots[slot].gap)
      slot = @slots[slot].next
    }
  }

  gaps
}

inline fn bin_for(size: Size) -> Int { min(size, last_bin) }

inline fn Bins.unlink(edit self, bin: Int, previous: u8, slot: u8) {
  next = @slots[slot].next
  if previous == no_slot {
    @first_in_bin[bin] = next

    // Whether the bin is now empty is hard to predict, so this avoids a branch.
    @occupied_bins ^= u64(next == no_slot) << bin
  } else {
    @slots[previous].next = next
  }

  @slots[slot].next = @first_vacant
  @first_vacant = slot
}
