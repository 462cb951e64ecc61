// Bytes that the arena skipped, and the terms in which claims speak of them.

import ./alignment { Alignment, next_aligned }

// The largest Size. No region is larger, so no gap or block ends past it.
pub const max_size = 1 << 56

// Why bytes were skipped. What's left of a partly filled gap keeps that gap's cause.
pub type Cause = padding | chunk_end

pub data Gap { offset: Size, size: Size, cause: Cause }

pub spec fn Gap.covers(self, byte: Int) -> Bool { @offset <= byte < @offset + @size }

pub spec fn Gap.can_hold(self, size: Int, alignment: Alignment) -> Bool {
  next_aligned(@offset, alignment) + size <= @offset + @size
}

pub spec fn is_smallest_first(gaps: [Gap]) -> Bool {
  every j in 0..gaps.size {
    every i in 0..j { gaps[i].size <= gaps[j].size }
  }
}

// In a list that's smallest first, this is where the gaps of this size start.
pub spec fn count_under(gaps: [Gap], size: Int) -> Int { gaps.count(gap => gap.size < size) }

// Adds a gap to a list that's smallest first, ahead of any others of its size.
pub spec fn with_gap(gaps: [Gap], gap: Gap) -> [Gap] {
  claim if is_smallest_first(gaps) { is_smallest_first(result) } by {
    smaller_gaps_come_first(gaps, gap.size)
  }

  claim every byte: Int {
    count_covering(result, byte) == count_covering(gaps, byte) + Int(gap.covers(byte))
  }

  // Without this, a user's release can't find the proof that remembering a gap loses no byte.
  claim every cause: Cause {
    total_size(result, cause) == total_size(gaps, cause) + total_size([gap], cause)
  }

  at = count_under(gaps, gap.size)
  gaps[..at] + [gap] + gaps[at..]
}

// The position of the first gap that can hold a block.
pub spec fn first_fit(gaps: [Gap], size: Int, alignment: Alignment) -> Int? {
  gaps.find_where(gap => gap.can_hold(size, alignment))
}

pub proof fn smaller_gaps_come_first(gaps: [Gap], size: Int) {
  require is_smallest_first(gaps)
  claim every i in 0..gaps.size { (gaps[i].size < size) == (i < count_under(gaps, size)) }

  if gaps.size > 0 { smaller_gaps_come_first(gaps[..gaps.size - 1], size) }
}

pub spec fn total_size(gaps: [Gap], cause: Cause) -> Int {
  claim result >= 0

  gaps.sum(gap => if gap.cause == cause { gap.size } else { 0 })
}

pub spec fn count_covering(gaps: [Gap], byte: Int) -> Int {
  claim result >= 0

  gaps.count(gap => gap.covers(byte))
}
