// Trimming, which gives back the unused end of the newest block.

part of gaparena

// Why a block couldn't be trimmed. If several of these apply, it's the first.
pub type RefusedTrim = not_newest | larger_than_block | older_than_mark

RefusedTrim is Shown {
  fn text(self) -> Text {
    match self {
      :not_newest => "only the newest block can be trimmed"
      :larger_than_block => "a block can't be trimmed to more than its size"
      :older_than_mark => "a block can't be trimmed while a mark that was taken after it is live"
    }
  }
}

// Keeps the first bytes of the newest block, and gives back the rest. Use the block that this
// returns in place of the old one. It clears no bytes, and a refusal changes nothing.
pub fn Arena.trim(edit self, block: Block, size: RequestSize) -> Block fails RefusedTrim {
  claim succeeds == ((old self).trim_refusal(block, size) is none)
  claim if fails RefusedTrim(refusal) { (old self).trim_refusal(block, size) == refusal }
  claim if fails or size == block.size { identical(self, old self) }
  claim if succeeds { result.offset == block.offset and result.size == size }
  claim if succeeds { @layout() == (old self).layout().trimming(result.size) }
  claim if succeeds {
    @blocks() == (old self).blocks()[..(old self).blocks().size - 1] + [result]
  }

  claim if succeeds { @bytes(result) == (old self).bytes(block)[..size] }
  claim every i in 0..@blocks().size - 1 { @bytes(@blocks()[i]) == (old self).bytes(@blocks()[i]) }
  claim if succeeds and (old self).is_newest_in_own_chunk() {
    @untouched() == (old self).untouched() + (block.size - size)
      and @remembered_gaps() == (old self).remembered_gaps()
      and @forgotten_gaps() == (old self).forgotten_gaps()
  }

  claim if (old self).layout().own_chunk_start is some(start) {
    every byte in 0..@region.size {
      header_at(start).covers(byte) or @region[byte] == (old @region)[byte]
    }
  } else {
    @region == old @region
  }

  claim @forgot_only_smallest_since(old self) and @peak() == (old self).peak()
  claim identical(@marks, old @marks)
  claim never allocates
  claim never panics

  if @given.newest != block { fail :not_newest }
  if size > block.size { fail :larger_than_block }
  if size == block.size { return block }

  // A rollback has to bring the whole block back with its bytes, so its tail can't be reused.
  if not @has_given_bytes_since_marks() { fail :older_than_mark }

  @earlier_peak = @peak()
  tail = Gap { offset: block.offset + size, size: block.size - size, cause: :padding }
  if not @chunks.take_back(edit @region, from: tail.offset, to: block.offset + block.size) {
    @catalog.remember(tail)
  }

  trimmed = @given.trim_newest(block, size)

  // One at a time, these are much quicker to prove.
  prove every byte: Int {
    @layout().count_uses(byte) == Int(0 <= byte < @chunks.frontier)
  }

  prove every kept in @blocks() { kept.offset + kept.size <= @chunks.frontier }
  prove if @chunks.own_chunk_start is some(start) { @layout().ends_with_own_chunk(start) }
  trimmed
}

// Says whether the newest block is newer than every live mark, with no count of blocks for each
// request to keep. A block that's older than a live mark can't be trimmed, so the total is the
// newest mark's plus the sizes of the blocks given since. A trim may have lowered those sizes, but
// the newest block isn't empty, so the total is higher exactly when that block is one of them.
fn Arena.has_given_bytes_since_marks(self) -> Bool {
  proved require @given.newest is some(newest) and newest.size > 0
  claim result == not @is_newest_block_marked()

  snapshot = @marks.snapshots.last() else return true

  prove every i in 0..@marks.snapshots.size {
    @marks.snapshots[i].layout.blocks.size <= snapshot.layout.blocks.size
  }

  prove if snapshot.given.blocks.size == @given.blocks.size {
    snapshot.given.blocks == @given.blocks
  }

  @given.total_size > snapshot.given.total_size
}
