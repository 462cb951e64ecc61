# Reviews

## 2027-01-08, at 844fdee, after trimming was added

**I found no bug.**

### What I tried
All of it was from a separate program that added the package with `stet add`.
- 12,000 random runs, compared after each call with a model of my own in Python. They mixed
  requests, stores, trims, marks, rollbacks, drops and releases, with regions of 0 to 70,000 bytes,
  chunks of 0 to 2^56, catalogs of 0 to 255, alignments up to 2^62 and sizes up to 2^63 - 1. The
  blocks, refusals, gaps, chunks, report and peak all agreed, and the blocks left at the end of each
  run had their bytes. Each run gave the same blocks again in a region the size of its highest peak.
- README.md's three examples, the demo, both benchmarks and the text of every error.
- Trimming a block of over 4 GiB and reusing its tail, and a million nested marks with a trim under
  each.
- 300,000 and then 3,000,000 requests, trims and attempts, with 0, 16 and 255 gaps. The time grew in
  step. A request and a trim took about 60 ns with 16 gaps, and up to 1 µs with 255.
- Storing a block's bytes in its own arena. The compiler asks for a copy, whose cost doesn't grow
  with the region.

I didn't try the alignment of real addresses, which takes foreign code.

### For the owner to decide
Each of these follows the ticket, README.md or NOTES.md, but could hurt a user. The worst is first.

1. **Should a trim save space when more than 1,016 bytes were reserved?** In `Arena(1 << 20)`, ask
   for n bytes and trim to 8, until it refuses. With n = 1,016 it holds 98,560 words. With n = 1,024
   it holds 1,016 words, just as if none had been trimmed, and 97% of the region is forgotten
   padding. Each block gets a chunk of its own, and no tail can hold the next request. The ticket's
   case 3 asks for this, but README.md says "reserve plenty" with no warning. With a `chunk_size` of
   65,536, the same loop holds 129,024 words.
2. **Should another arena's mark always be refused?** Take a mark in arena B, and drop it. In arena
   A, take a mark and store "keep". A accepts a rollback to B's ended mark, and once "lost" is
   stored, the first block reads "lost". This isn't rare, since the first marks of any two arenas
   match.
3. **Should `trim` catch a stale block?** Take a mark, ask for 256 bytes, roll back, ask for 256
   again and write "width" there. Trimming the rolled-back block to 2 succeeds, and once "XYZ" is
   stored, the live block reads "wiXYZ". A parser that always reserves the same size gets such a
   match on each retry.
4. **Should `bytes` catch the block that a trim replaced?** Ask for 256 bytes, trim to 5 and store
   "if". Filling the old block with "z" turns "if" into "zz". A stale write can reach a header too:
   one made `chunk_sizes` give 2,008 and 4,016 for three chunks of 2,008, with no panic.
5. **Should a live mark stop a trim?** Ask for 256 bytes, take a mark, store "x" and roll back. The
   block is the newest again, but trimming it is refused until the mark is dropped. The ticket
   doesn't list this refusal. It's the first open question in NOTES.md, and I agree with its answer.
6. **Should an empty block count as the newest?** Storing "" between a request and its trim gets the
   trim refused, though the empty block took no space.
7. **Should the last chunk stretch?** After one byte, `Arena(8192)` refuses 4,089 more, with 8,183
   untouched. An earlier review asked this too, and NOTES.md now has it as a rule.

## 2027-01-08, at 01b3ec3, where the review above didn't look

**I found no bug.**

### What I tried
- Real text: 492,166 words of Python source, stored or else reserved and trimmed, with and without
  an aligned record after each, and with 0 to 255 gaps. Every word read back, and a failed attempt
  before each changed no block and no report. A region the size of the peak gave the same blocks,
  and one a byte smaller didn't.
- Other builds: two million random calls gave the same digest of their answers in native code, a
  development build, JavaScript and WebAssembly. `stet release` passes too.
- The real addresses of blocks, from C (question 9).
- A caller with `must not panic` and a claim of its own, which was proved but for `mark`
  (question 11).
- A copy of an arena with a live mark, 10,000 arenas in a list, nested calls such as
  `arena.trim(arena.allocate(256), 5)`, and regions of 0 to 2^56 bytes.
- Five million rounds of a mark, requests, a report and a release, in under 15 MB.
- bench/main.stet as of README.md's first commit, before marks, before trimming and now. All four
  took up to about twice README.md's times, and their ranges over five runs overlapped. So the slow
  times that the last review noticed don't come from marks or trimming.

### For the owner to decide
These are in addition to the seven above. Each follows the ticket, README.md or NOTES.md, and the
worst is first.

8. **Should a trimmed word be able to fill padding?** 10,000 times over, ask for 3 bytes and then 16
   aligned to 16. The peak is 192,464, against 320,000 with no catalog. If each word reserves 256
   bytes and is trimmed to 3, it's 306,032, since the reservation fits no padding. On the real text
   with records, storing took 11.1 MB, trimming 15.8 MB, and storing with no catalog 16.4 MB. So the
   parser that SPEC.md describes loses most of its saving if it trims, and README.md doesn't say so.
9. **Should an alignment over 64 hold in memory too?** In 20 arenas of 1 MiB, every address met an
   alignment of up to 64, but half missed 128, and all missed 4,096. README.md warns of this, but a
   caller who tries small alignments will see it work, and SPEC.md says "every block meets its
   alignment".
10. **Should page-sized blocks lose half the region?** `Arena(1 << 20)` holds 128 blocks of 4,096
    bytes aligned to 4,096, of a possible 256, and 512 of 1,024 bytes aligned to 1,024. Each gets a
    chunk of its own, whose header pushes it to the next multiple. With a `chunk_size` of 65,536,
    it holds 240 and 1,008.
11. **Should a program with `must not panic` be able to take marks?** `stet prove` says that a
    release would reject any such program's call of `mark`, for the guard on the 2^63rd. Requests
    and trims are accepted. README.md names the guard, but not that it locks these callers out.
12. **Should a region that's too large be refused?** On a machine with 24 GiB, `Arena(1 << 35)` ends
    the program as out of memory, with no failure to catch. That matters if the size comes from
    input.
13. **Should there be a release that clears?** Store "password", release everything and ask for 8
    bytes. The new block reads "password". A server that reuses an arena could show one caller's
    bytes to the next, if it doesn't fill each block.

## 2027-01-08, the owner's answers

- Questions 1 and 11 were bugs. A trim now shrinks a block's own chunk, and `try_mark` never panics.
- For 8, 10 and 12 the behavior stays, and README.md gives each under Limits.
- The others (2 to 7, 9 and 13) are settled as the package stands, and NOTES.md has their rules.
