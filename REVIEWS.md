# Reviews

## 2027-01-08, at 844fdee, after trimming was added

**I found no bug.**

### What I tried
All of it was from a separate program that added the package with `stet add`.
- 12,000 random runs, compared after each call with a model of my own in Python. They mixed
  requests, stores, trims, marks, rollbacks, drops and releases, with regions of 0 to 70,000 bytes,
  chunks of 0 to 2^56, catalogs of 0 to 255, alignments up to 2^62 and sizes up to 2^63 - 1. The
  blocks, refusals, gaps, chunks, report and peak all agreed, and the blocks left at the end of each
  run had their bytes. Each run gave the same blocks again in a region the size of its highest peak.
- README.md's three examples, the demo, both benchmarks and the text of every error.
- Trimming a block of over 4 GiB and reusing its tail, and a million nested marks with a trim under
  each.
- 300,000 and then 3,000,000 requests, trims and attempts, with 0, 16 and 255 gaps. The time grew in
  step. A request and a trim took about 60 ns with 16 gaps, and up to 1 µs with 255.
- Storing a block's bytes in its own arena. The compiler asks for a copy, whose cost doesn't grow
  with the region.

I didn't try the alignment of real addresses, which takes foreign code.

### For the owner to decide
Each of these follows the ticket, README.md or NOTES.md, but could hurt a user. The worst is first.

1. **Should a trim save space when more than 1,016 bytes were reserved?** In `Arena(1 << 20)`, ask
   for n bytes and trim to 8, until it refuses. With n = 1,016 it holds 98,560 words. With n = 1,024
   it holds 1,016 words, just as if none had been trimmed, and 97% of the region is forgotten
   padding. Each block gets a chunk of its own, and no tail can hold the next request. The ticket's
   case 3 asks for this, but README.md says "reserve plenty" with no warning. With a `chunk_size` of
   65,536, the same loop holds 129,024 words.
2. **Should another arena's mark always be refused?** Take a mark in arena B, and drop it. In arena
   A, take a mark and store "keep". A accepts a rollback to B's ended mark, and once "lost" is
   stored, the first block reads "lost". This isn't rare, since the first marks of any two arenas
   match.
3. **Should `trim` catch a stale block?** Take a mark, ask for 256 bytes, roll back, ask for 256
   again and write "width" there. Trimming the rolled-back block to 2 succeeds, and once "XYZ" is
   stored, the live block reads "wiXYZ". A parser that always reserves the same size gets such a
   match on each retry.
4. **Should `bytes` catch the block that a trim replaced?** Ask for 256 bytes, trim to 5 and store
   "if". Filling the old block with "z" turns "if" into "zz". A stale write can reach a header too:
   one made `chunk_sizes` give 2,008 and 4,016 for three chunks of 2,008, with no panic.
5. **Should a live mark stop a trim?** Ask for 256 bytes, take a mark, store "x" and roll back. The
   block is the newest again, but trimming it is refused until the mark is dropped. The ticket
   doesn't list this refusal. It's the first open question in NOTES.md, and I agree with its answer.
6. **Should an empty block count as the newest?** Storing "" between a request and its trim gets the
   trim refused, though the empty block took no space.
7. **Should the last chunk stretch?** After one byte, `Arena(8192)` refuses 4,089 more, with 8,183
   untouched. An earlier review asked this too, and NOTES.md now has it as a rule.
