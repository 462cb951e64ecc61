// A bounded list of gaps, from the smallest to the largest, with the newest first among equals.
//
// Each gap size has a bin, which is a linked list, and one word says which bins have gaps. Padding
// is small, so adding a gap, finding the tightest and removing the smallest each usually take a few
// instructions. The largest sizes share the last bin, which is kept sorted.

import ./alignment { Alignment, padding_at }
import ./gap { Gap, count_under, first_fit, is_smallest_first, smaller_gaps_come_first, with_gap }

const last_bin = 63

// Slot 0 never holds a gap, so that it can end a list.
const no_slot: u8 = 0

type Slot { gap: Gap, next: u8 }

pub type Bins {
  pub readonly capacity: u8,

  // There's a slot for every u8, so following a link needs no bounds check.
  slots: [Slot; 256],
  first_vacant: u8 = no_slot,
  first_in_bin: [u8; last_bin + 1] = [no_slot; last_bin + 1],
  occupied_bins: u64 = 0,

  // The list that the links stand for, which is what `append_to` gives.
  pub readonly gaps: ProofOnly<List<Gap>> = proof_only([]),

  // The slot of each of those gaps, and then the vacant slots in the order that they're linked.
  order: ProofOnly<List<u8>> = proof_only([]),
}
  claim @gaps.size <= @capacity and @order.size == @capacity
  claim is_smallest_first(@gaps)
  claim are_distinct_slots(@order)
  claim every i in 0..@gaps.size { @slots[@order[i]].gap == @gaps[i] }
  claim every i in 0..@gaps.size {
    @slots[@order[i]].next == slot_in_bin(@gaps, @order, i + 1, bin_of(@gaps[i].size))
  }
  claim every bin in 0..64 {
    @first_in_bin[bin] == slot_in_bin(@gaps, @order, count_under(@gaps, bin), bin)
  }
  claim every bin in 0..64 {
    has_bit(@occupied_bins, bin) == (@first_in_bin[bin] != no_slot)
  }
  claim @first_vacant == slot_at(@order, @gaps.size)
  claim every i in @gaps.size..@order.size { @slots[@order[i]].next == slot_at(@order, i + 1) }

spec fn bin_of(size: Int) -> Int { min(size, last_bin) }

spec fn are_distinct_slots(order: [u8]) -> Bool {
  every j in 0..order.size {
    order[j] != no_slot and every i in 0..j { order[i] != order[j] }
  }
}

spec fn slot_at(order: [u8], at: Int) -> u8 { order.get(at) else no_slot }

// The slot of the gap at this position, or no_slot unless that gap belongs in this bin.
spec fn slot_in_bin(gaps: [Gap], order: [u8], at: Int, bin: Int) -> u8 {
  if 0 <= at < gaps.size and bin_of(gaps[at].size) == bin { slot_at(order, at) } else { no_slot }
}

// Whether a walk through a bin that has reached this position came from this slot.
spec fn Bins.comes_from(self, previous: u8, bin: Int, at: Int) -> Bool {
  count_under(@gaps, bin) <= at <= @gaps.size
    and previous == slot_in_bin(@gaps, @order, at - 1, bin)
    and (previous == no_slot) == (at == count_under(@gaps, bin))
}

pub fn Bins.new(capacity: u8) -> Bins {
  claim result.gaps == [] and result.capacity == capacity

  vacant = Slot { gap: Gap { offset: 0, size: 0, cause: :padding }, next: no_slot }
  var bins = Bins { capacity: 0, slots: [vacant; 256] }
  bins.reset(capacity)
  bins
}

// Drops every gap, and makes room for this many.
pub fn Bins.reset(edit self, capacity: u8) {
  claim @gaps == [] and @capacity == capacity

  @first_in_bin.fill(no_slot)
  @occupied_bins = 0
  @gaps = proof_only([])
  @order = proof_only([])
  for slot in 0..Int(capacity) {
    invariant @order.size == slot and every i in 0..slot { @order[i] == slot - i }
    invariant every linked in 1..=slot { @slots[linked].next == linked - 1 }

    @slots[slot + 1].next = u8(slot)
    @order = proof_only([u8(slot + 1)] + @order)
  }

  @first_vacant = capacity
  @capacity = capacity
}

pub inline fn Bins.is_full(self) -> Bool {
  claim result == (@gaps.size == @capacity)

  @first_vacant == no_slot
}

pub inline fn Bins.insert(edit self, gap: Gap) {
  proved require @gaps.size < @capacity
  claim @gaps == with_gap(old @gaps, gap) and @capacity == old @capacity

  bin = bin_for(gap.size)
  var previous = no_slot, next = @first_in_bin[bin]
  spec var at = count_under(@gaps, bin)
  proof smaller_gaps_come_first(@gaps, bin)
  proof smaller_gaps_come_first(@gaps, gap.size)
  if bin == last_bin {
    while next != no_slot and @slots[next].gap.size < gap.size {
      decreases @gaps.size - at
      invariant @comes_from(previous, bin, at) and next == slot_in_bin(@gaps, @order, at, bin)
      invariant at <= count_under(@gaps, gap.size)

      previous = next
      next = @slots[next].next
      spec at += 1
    }
  }

  prove at == count_under(@gaps, gap.size)
  prove @comes_from(previous, bin, at) and next == slot_in_bin(@gaps, @order, at, bin)
  slot = @first_vacant
  @first_vacant = @slots[slot].next
  @slots[slot] = Slot { gap, next }
  if previous == no_slot { @first_in_bin[bin] = slot } else { @slots[previous].next = slot }
  @occupied_bins |= u64(1) << bin
  @order = proof_only(@order[..at] + [slot] + @order[at..@gaps.size] + @order[@gaps.size + 1..])
  @gaps = proof_only(with_gap(@gaps, gap))
}

// Removes the first gap that can hold a block at its alignment.
pub inline fn Bins.remove_tightest(edit self, size: Size, alignment: Alignment) -> Gap? {
  claim if first_fit(old @gaps, size, alignment) is some(at) {
    result == (old @gaps)[at] and @gaps == (old @gaps).without(at) and @capacity == old @capacity
  } else {
    result is none and identical(self, old self)
  }

  var bins = @occupied_bins & (u64.max_value() <<% bin_for(size))

  proof bins_of_gaps_are_occupied(self)
  while bins != 0 {
    invariant every i in 0..@gaps.size {
      if @gaps[i].can_hold(size, alignment) { has_bit(bins, bin_of(@gaps[i].size)) }
    }

    bin = bins.trailing_zeros()
    var previous = no_slot, slot = @first_in_bin[bin]
    spec var at = count_under(@gaps, bin)
    proof smaller_gaps_come_first(@gaps, bin)
    while slot != no_slot {
      decreases @gaps.size - at
      invariant @comes_from(previous, bin, at) and slot == slot_in_bin(@gaps, @order, at, bin)
      invariant every i in 0..at { not @gaps[i].can_hold(size, alignment) }

      gap = @slots[slot].gap
      if padding_at(gap.offset, alignment) + size <= gap.size {
        @unlink(bin, previous, slot, proof_only(at))
        return gap
      }

      previous = slot
      slot = @slots[slot].next
      spec at += 1
    }

    bins &= bins - 1
  }

  none
}

pub inline fn Bins.has_gap_under(self, size: Size) -> Bool {
  claim result == (@gaps.size > 0 and @gaps[0].size < size)

  proof lowest_bin_has_first_gap(self)
  @occupied_bins != 0 and @slots[@first_in_bin[@occupied_bins.trailing_zeros()]].gap.size < size
}

pub inline fn Bins.remove_smallest(edit self) -> Gap {
  proved require @gaps.size > 0
  claim result == (old @gaps)[0] and @gaps == (old @gaps)[1..] and @capacity == old @capacity

  proof lowest_bin_has_first_gap(self)
  bin = @occupied_bins.trailing_zeros()
  slot = @first_in_bin[bin]
  smallest = @slots[slot].gap
  @unlink(bin, no_slot, slot, proof_only(0))
  smallest
}

// Adds the gaps, in order, to the end of a list.
pub fn Bins.append_to(self, edit list: List<Gap>) {
  claim list == old list + @gaps

  proof bins_of_gaps_are_occupied(self)
  var bins = @occupied_bins
  spec var at = 0
  while bins != 0 {
    invariant 0 <= at <= @gaps.size and list == old list + @gaps[..at]
    invariant every i in 0..at { bin_of(@gaps[i].size) < bins.trailing_zeros() }
    invariant every i in at..@gaps.size { has_bit(bins, bin_of(@gaps[i].size)) }

    bin = bins.trailing_zeros()
    var slot = @first_in_bin[bin]
    proof smaller_gaps_come_first(@gaps, bin)
    while slot != no_slot {
      decreases @gaps.size - at
      invariant count_under(@gaps, bin) <= at <= @gaps.size and list == old list + @gaps[..at]
      invariant every i in 0..at { bin_of(@gaps[i].size) <= bin }
      invariant slot == slot_in_bin(@gaps, @order, at, bin)

      list.push(@slots[slot].gap)
      slot = @slots[slot].next
      spec at += 1
    }

    bins &= bins - 1
  }
}

// Replaces the gaps with these, in this order.
pub fn Bins.refill(edit self, gaps: [Gap]) {
  proved require gaps.size <= @capacity and is_smallest_first(gaps)
  claim @gaps == gaps and @capacity == old @capacity

  @reset(@capacity)

  // From the last to the first, each goes ahead of all the others, so none needs a search.
  for gap in reverse gaps {
    proof smaller_gaps_come_first(@gaps, gap.size)
    @insert(gap)
  }
}

inline fn bin_for(size: Size) -> Int { min(size, last_bin) }

inline fn Bins.unlink(edit self, bin: Int, previous: u8, slot: u8, at: ProofOnly<Int>) {
  proved require 0 <= at < @gaps.size and bin == bin_of(@gaps[at].size) and slot == @order[at]
  proved require @comes_from(previous, bin, at)
  claim @gaps == (old @gaps).without(at) and @capacity == old @capacity

  next = @slots[slot].next
  if previous == no_slot {
    @first_in_bin[bin] = next

    // Whether the bin is now empty is hard to predict, so this avoids a branch.
    @occupied_bins ^= u64(next == no_slot) << bin
  } else {
    @slots[previous].next = next
  }

  @slots[slot].next = @first_vacant
  @first_vacant = slot
  @order = proof_only(@order[..at] + @order[at + 1..@gaps.size] + [slot] + @order[@gaps.size..])
  @gaps = proof_only(@gaps.without(at))
}

proof fn bins_of_gaps_are_occupied(bins: Bins) {
  claim every i in 0..bins.gaps.size { has_bit(bins.occupied_bins, bin_of(bins.gaps[i].size)) } by {
    smaller_gaps_come_first(bins.gaps, bin_of(bins.gaps[i].size))
  }
}

proof fn lowest_bin_has_first_gap(bins: Bins) {
  claim (bins.occupied_bins == 0) == (bins.gaps.size == 0)
  claim if bins.gaps.size > 0 {
    bin = bin_of(bins.gaps[0].size)
    bins.occupied_bins.trailing_zeros() == bin and count_under(bins.gaps, bin) == 0
  }

  if bins.gaps.size > 0 {
    smaller_gaps_come_first(bins.gaps, bin_of(bins.gaps[0].size))
  }
}
