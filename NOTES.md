# Notes

## Open questions
None.

## Rules that must always hold
1. My block has the size that I asked for or last trimmed it to, and the alignment that I asked for.
2. My block lies inside the region, and shares no byte with another block or with bookkeeping.
3. Until I release everything, or roll back to a mark that's older than my block, I can reach it,
   and only my own writes to it change its bytes, so long as nobody writes through a stale or
   made-up block. Once I trim it, that holds of the bytes that I kept, and the old block is stale.
4. If a remembered gap can hold my block, it goes into the tightest, which is the smallest that can.
5. The catalog never holds more gaps than I allowed, and a full one forgets its smallest.
6. Requested bytes, remembered gaps, forgotten gaps, bookkeeping and untouched space add up to the
   region's size.
7. My request is only refused if my block fits no remembered gap, the open chunk or a new one. A
   call that's refused changes nothing.
8. After I roll back, the arena gives the same blocks, refusals, gaps, chunks and report as if I had
   asked for nothing since the mark. After I release everything, it gives those of a new arena.
9. An ended mark is always refused by its own arena, however it was taken, and never costs me a
   block. A mark from another arena may not be caught, but never leaves this one unsound.
10. Trimming a block that has a chunk of its own adds exactly its tail to the untouched space.

## Other rules
- The catalog and the marks live beside the region, so they're no part of the report.
- Among gaps of one size, the newest is used first, and is the first to be forgotten. Neighboring
  gaps aren't merged.
- A block goes at the first aligned offset of its gap. The bytes before it are remembered first and
  then the bytes after it, and both keep the gap's cause in the report.
- An empty block is at offset 0 and takes no space, but one that's trimmed to nothing keeps its
  offset.
- The last ordinary chunk is cut short at the end of the region. A block never spans two chunks, and
  no chunk stretches to avoid a refusal, so after one byte, `Arena(8192)` refuses 4,089 more.
- With a `chunk_size` under 36, every block that fits no gap gets a chunk of its own, and so costs
  a header.
- A block in the padding of another's own chunk never shrinks that chunk, even if it ends there.
- A release doesn't start the count of 2^63 - 1 marks again, and `mark` and `try_mark` share it.
- A program that takes no marks pays no time for them.
