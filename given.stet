// The arena's record of the blocks that it has given.

part of gaparena

// The blocks that have been returned and not released since. Only their total size and the newest
// of them are stored.
type GivenBlocks {
  total_size: Size = 0,
  newest: Block? = none,

  // Where the newest block's chunk starts, if that block was given a chunk of its own. Its place
  // doesn't show this, since a block that slipped into such a chunk's padding can end there too.
  own_chunk_start: Size? = none,
  blocks: ProofOnly<List<Block>> = proof_only([]),
}
  claim @total_size == @blocks.sum(block => block.size) and @newest == @blocks.last()

inline fn GivenBlocks.add(
  edit self,
  offset: Size,
  size: Size,
  own_chunk_start: Size? = none,
) -> Block {
  proved require @total_size + size <= max_size

  block = Block { offset, size }
  @total_size += size
  @newest = block
  @own_chunk_start = own_chunk_start
  @blocks = proof_only(@blocks + [block])
  block
}

inline fn GivenBlocks.trim_newest(edit self, block: Block, size: Size) -> Block {
  proved require @newest == block and size <= block.size

  trimmed = Block { ..block, size }
  @total_size -= block.size - size
  @newest = trimmed
  @blocks = proof_only(@blocks[..@blocks.size - 1] + [trimmed])
  trimmed
}
