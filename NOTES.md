# Notes

## Open questions
- **What is an alignment measured from?** Stet has no addresses, so a block is aligned when its
  offset from the start of the region is a multiple of its alignment. But a trusted C or Rust
  library sees the real address, and one that needs 128 or more often won't get it. Aligning
  addresses would take foreign code in this package, or a caller that says where the region starts.
- **Should a stale block be caught?** It isn't, once new chunks cover it. It silently reads and
  writes newer blocks, or a header, which can make `chunk_sizes` wrong. A count of releases in each
  `Block` would catch it, but a caller could no longer rebuild a block from a stored offset and
  size, as the demo does.
- **Should the last chunk stretch to avoid a refusal?** It doesn't. After one byte, `Arena(8192)`
  refuses 4,089 more, though 8,183 in a row are untouched. Stretching it would use up to a chunk
  more of each region, but isn't among the spec's ways to place a block.
- **What counts as bookkeeping?** The 8-byte header at the start of each chunk. The catalog has a
  fixed size and lives beside the region, so it's no part of the region's sum.
- **Can the region grow?** No. The spec speaks of one region with a size, so chunks are cut from it
  until it runs out.
- **Which gap is the tightest?** The smallest that can hold the block at its alignment. Padding
  inside the gap doesn't make it tighter, since that padding is still free afterward.

## Rules that must always hold
1. My block has the size and the alignment that I asked for.
2. My block lies inside the region, and shares no byte with another block or with bookkeeping.
3. If a remembered gap can hold my block, it goes into the tightest one that can.
4. The catalog never holds more gaps than I allowed, and a full one forgets its smallest.
5. Requested bytes, remembered gaps, forgotten gaps, bookkeeping and untouched space add up to the
   region's size.
6. I'm only refused if my block fits no remembered gap, the open chunk or a new one, and a refusal
   changes nothing.
7. Once I release everything, the arena places blocks just as a new one would.
8. Until then, I can still reach my block, and only my own writes to it change its bytes, so long as
   nobody writes through a stale or made-up block.

## Other rules
- Among gaps of one size, the newest is used first, and is the first to be forgotten.
- A block goes at the first aligned offset of its gap. The bytes before it are remembered first and
  then the bytes after it, and both keep the gap's cause in the report.
- A forgotten gap never comes back, and neighboring gaps aren't merged.
- An empty block is at offset 0, takes no space and is never refused.
- A block never spans two chunks, so a request can be refused though the report shows enough
  untouched bytes in all.
- A chunk of a block's own ends where the block does, and the last ordinary chunk is cut short at
  the end of the region.
- With a `chunk_size` under 36, every block that fits no gap gets a chunk of its own, and so costs
  a header.
- Untouched space is the rest of the open chunk, and everything after the last chunk.
- A release starts the report's figures again from zero.
