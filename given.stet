// The arena's record of the blocks that it has given.

part of gaparena

// The blocks that have been returned and not released since. Only their total size and the newest
// of them are stored.
type GivenBlocks {
  total_size: Size = 0,
  newest: Block? = none,
  blocks: ProofOnly<List<Block>> = proof_only([]),
}
  claim @total_size == @blocks.sum(block => block.size) and @newest == @blocks.last()

inline fn GivenBlocks.add(edit self, offset: Size, size: Size) -> Block {
  proved require @total_size + size <= max_size

  block = Block { offset, size }
  @total_size += size
  @newest = block
  @blocks = proof_only(@blocks + [block])
  block
}

inline fn GivenBlocks.trim_newest(edit self, block: Block, size: Size) -> Block {
  proved require @newest == block and size <= block.size
  claim every byte: Int {
    @blocks.count(given => given.covers(byte))
      == (old @blocks).count(given => given.covers(byte))
        - Int(block.offset + size <= byte < block.offset + block.size)
  }

  trimmed = Block { ..block, size }
  @total_size -= block.size - size
  @newest = trimmed
  @blocks = proof_only(@blocks[..@blocks.size - 1] + [trimmed])
  trimmed
}
