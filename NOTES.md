# Notes

## Open questions
- **What is an alignment measured from?** Stet has no addresses, so a block is aligned when its
  offset from the start of the region is a multiple of its alignment.
- **What counts as bookkeeping?** The 8-byte header at the start of each chunk. The catalog has a
  fixed size and lives beside the region, so it's no part of the region's sum.
- **Can the region grow?** No. The spec speaks of one region with a size, so chunks are cut from it
  until it runs out.
- **Which gap is the tightest?** The smallest that can hold the block at its alignment. Padding
  inside the gap doesn't make it tighter, since that padding is still free afterward.

## Rules that must always hold
1. My block has the size and the alignment that I asked for.
2. My block lies inside the region, and shares no byte with another block or with bookkeeping.
3. If a remembered gap can hold my block, it goes into the tightest one that can.
4. The catalog never holds more gaps than I allowed, and a full one forgets its smallest.
5. Requested bytes, remembered gaps, forgotten gaps, bookkeeping and untouched space add up to the
   region's size.
6. I'm only refused when there's no room, and a refusal changes nothing.
7. Once I release everything, the arena places blocks just as a new one would.
