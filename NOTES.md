# Notes

## Open questions
None.

## Rules that must always hold
1. My block has the size that I asked for or last trimmed it to, and the alignment that I asked for.
2. My block lies inside the region, and shares no byte with another block or with bookkeeping.
3. If a remembered gap can hold my block, it goes into the tightest one that can.
4. The catalog never holds more gaps than I allowed, and a full one forgets its smallest.
5. Requested bytes, remembered gaps, forgotten gaps, bookkeeping and untouched space add up to the
   region's size.
6. My request is only refused if my block fits no remembered gap, the open chunk or a new one, and a
   refusal changes nothing.
7. Once I release everything, the arena places blocks just as a new one would.
8. Until then, or until I roll back to a mark that's older than my block, I can still reach it, and
   only my own writes to it change its bytes, so long as nobody writes through a stale or made-up
   block. Once I trim it, that holds of the trimmed block, and the old one is stale.
9. After I roll back, the arena gives the same blocks, refusals, gaps, chunks and report as if I had
   asked for nothing since the mark.
10. A block that I got before the mark survives the rollback with its bytes, and no later block
    overlaps it.
11. An ended mark is always refused by its own arena, however it was taken, and never costs me a
    block.
12. A mark from another arena may not be caught, but never leaves this one unsound.
13. A trimmed block keeps its bytes up to its new size, and no later block overlaps them.
14. A refused trim changes nothing.
15. Trimming a block that has a chunk of its own adds exactly its tail to the untouched space.

## Other rules
- The region never grows. Chunks are cut from it until it runs out.
- Bookkeeping is the 8-byte header at the start of each chunk. The catalog and the marks live beside
  the region, so they're no part of the region's sum.
- The tightest gap is the smallest that can hold the block at its alignment. Padding inside the gap
  doesn't make it tighter, since that padding is still free afterward.
- Alignment is measured from the start of the region, and not from an address in memory.
- A block is a plain offset and size, so `bytes` and `trim` don't always catch a stale one.
- The last chunk doesn't stretch to avoid a refusal. After one byte, `Arena(8192)` refuses 4,089
  more, though 8,183 in a row are untouched.
- Among gaps of one size, the newest is used first, and is the first to be forgotten.
- A block goes at the first aligned offset of its gap. The bytes before it are remembered first and
  then the bytes after it, and both keep the gap's cause in the report.
- A forgotten gap only comes back by a rollback to a mark that remembered it, and neighboring gaps
  aren't merged.
- A request for an empty block is never refused. The block is at offset 0, takes no space and
  becomes the newest, like any other. A block that's trimmed to nothing keeps its offset.
- A block never spans two chunks, so a request can be refused though the report shows enough
  untouched bytes in all.
- A chunk of a block's own ends where that block does, and the last ordinary chunk is cut short at
  the end of the region.
- With a `chunk_size` under 36, every block that fits no gap gets a chunk of its own, and so costs
  a header.
- Untouched space is the rest of the open chunk, and everything after the last chunk.
- A release starts the report's figures again from zero, and clears no bytes.
- Taking a mark takes no bytes of the region, and changes no report and no block's place. Marks nest
  to any depth.
- An arena gives 2^63 - 1 marks in its life, and a release doesn't start that count again. After
  them `mark` panics, and `try_mark` is refused and changes nothing. The two give the same marks.
- A program that must not panic can be released if it takes its marks with `try_mark`, even on a
  machine that has never proved this package.
- A rollback releases every block given since its mark, and neither undoes writes nor clears bytes.
  The mark stays live, and every later one ends.
- Dropping a mark ends it and every later one, and changes nothing else. A release ends them all.
- The peak is the highest end of any block given since the last release, even one that was then
  trimmed or rolled back. It's no part of the report.
- Only the newest block can be trimmed, to any size from 0 to its own. The trimmed block has the
  same offset and is then the newest. Trimming to the same size changes nothing, even under a mark.
- A block that's older than a live mark can't be trimmed to a smaller size until that mark ends,
  even if it's the newest. A rollback has to bring it back whole, with its bytes (rules 9 and 10).
- A refused request doesn't change which block is the newest, and a new or released arena has none.
  After a rollback, the newest is the one that was at the mark.
- Each trim of a block that was given a chunk of its own shrinks that chunk, and the next new chunk
  starts at the tail. The chunk keeps its header and any padding, so it can be just a header. No gap
  is made or forgotten, and the open chunk stays open.
- If any other trimmed block ended where the open chunk's free space begins, its tail rejoins that
  space. Otherwise the tail is a new gap of padding, even if the block was in a chunk's end, or in
  the padding of another block's own chunk.
- A trim clears no bytes, and rewrites only the header of a chunk that it shrinks. Its tail no
  longer counts as requested.
- Taking, dropping or rolling back to a mark takes no longer for there being more blocks or chunks.
  Memory beside the region grows with the most marks live at once, and not with the attempts.
- Requests and trims use no heap, and a program that takes no marks pays no time for them.
