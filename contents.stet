// What a catalog holds, as plain lists. The catalog is proved to follow these definitions, and
// their claims say that following them does no harm. None of this is compiled.

import ./gap { Cause, Gap, count_covering, is_smallest_first, max_size, total_size, with_gap }

pub spec data Contents { capacity: Int, remembered: List<Gap>, forgotten: List<Gap> }

pub spec fn Contents.is_valid(self) -> Bool {
  @remembered.size <= @capacity and is_smallest_first(@remembered)
}

// How many gaps have this byte, whether they're remembered or forgotten.
pub spec fn Contents.gaps_covering(self, byte: Int) -> Int {
  count_covering(@remembered, byte) + count_covering(@forgotten, byte)
}

pub spec fn Contents.bytes_of(self, cause: Cause) -> Int {
  total_size(@remembered, cause) + total_size(@forgotten, cause)
}

pub spec fn Contents.bytes(self) -> Int { @bytes_of(:padding) + @bytes_of(:chunk_end) }

// Whether the catalog is full, and of gaps that all have at least this size.
pub spec fn Contents.is_full_of(self, size: Int) -> Bool {
  @remembered.size == @capacity and every gap in @remembered { gap.size >= size }
}

// Whether each gap that has been forgotten since then had to go, and is no larger than any kept.
pub spec fn Contents.forgot_only_smallest_since(self, before: Contents) -> Bool {
  before.forgotten.is_prefix_of(@forgotten)
    and every i in before.forgotten.size..@forgotten.size { @is_full_of(@forgotten[i].size) }
}

// A full catalog forgets its smallest gap, which is the new one if no other is smaller.
pub spec fn Contents.remembering(self, gap: Gap) -> Contents {
  opaque

  claim result.capacity == @capacity

  // No byte is lost, counted twice or given another cause.
  claim every byte: Int {
    result.gaps_covering(byte) == @gaps_covering(byte) + Int(gap.covers(byte))
  }

  claim every cause: Cause {
    result.bytes_of(cause) == @bytes_of(cause) + if gap.cause == cause { gap.size } else { 0 }
  }

  claim every kept in result.remembered { @remembered.has(kept) or (kept == gap and gap.size > 0) }
  claim if @is_valid() {
    result.is_valid() and result.forgot_only_smallest_since(self)
  }

  claim every size: Int {
    if @is_full_of(size) { result.is_full_of(size) }
  }

  if gap.size == 0 {
    self
  } else if @remembered.size < @capacity {
    Contents { ..self, remembered: with_gap(@remembered, gap) }
  } else if @remembered.first() is some(smallest) and smallest.size < gap.size {
    Contents {
      ..self,
      remembered: with_gap(@remembered[1..], gap),
      forgotten: @forgotten + [smallest],
    }
  } else {
    Contents { ..self, forgotten: @forgotten + [gap] }
  }
}

// Cuts a block out of the gap at this position, and remembers what's before it and then after it.
pub spec fn Contents.filling(self, at: Int, offset: Size, size: Size) -> Contents {
  opaque

  require 0 <= at < @remembered.size
  require @remembered[at].offset <= offset
  require offset + size <= @remembered[at].offset + @remembered[at].size <= max_size
  claim result.capacity == @capacity

  // The block's bytes leave the catalog, and no others do.
  claim every byte: Int {
    result.gaps_covering(byte) == @gaps_covering(byte) - Int(offset <= byte < offset + size)
  }

  claim result.bytes() == @bytes() - size

  claim if @is_valid() {
    result.is_valid() and result.forgot_only_smallest_since(self)
  }

  gap = @remembered[at]
  before = Gap { ..gap, size: offset - gap.offset }
  after = Gap { ..gap, offset: offset + size, size: gap.size - before.size - size }
  Contents { ..self, remembered: @remembered.without(at) }.remembering(before).remembering(after)
}
