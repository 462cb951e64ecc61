# gaparena

gaparena is a bump arena that fills its gaps. It hands out blocks of bytes from one region, and
releases them all together. A parser that mixes odd-length strings with strictly aligned records
leaves a plain arena full of padding. This one keeps a small catalog of the gaps that it skipped,
and slips later requests into them. Blocks have no headers, and a report accounts for every byte.

## Getting started

Add the package to a Stet program with `stet add PATH local/gaparena`, where PATH is this folder.

```stet
import local/gaparena { Arena }

fn main() {
  var arena = Arena(1 << 20)
  name = arena.store("let")        // Offsets 8 to 10, after the chunk's header.
  record = arena.allocate(16, 16)  // Offset 16, which skips five bytes.
  later = arena.store("if")        // Offset 11, in that gap.

  arena.bytes(record).store_le64(0, u64(name.offset))
  Console.print("\"{arena.bytes(later).utf8_lossy()}\" is at {later.offset}")
  Console.print("{arena.report()}")
  arena.release_all()
}
```
```text
"if" is at 11
requested                     21
remembered padding             3
remembered chunk ends          0
forgotten padding              0
forgotten chunk ends           0
bookkeeping                    8
untouched              1,048,544
bytes in the region    1,048,576
```

A block is only an offset and a size. Use it only with its own arena, and not after it's released,
rolled back or replaced by a trim, since a stale block can reach another's bytes.

[demo/main.stet](demo/main.stet) is a small parser to start from. Its script takes 640,000 bytes in
a plain arena, and 390,784 in this one. Run it with
`stet build demo/main.stet -o tmp/demo && tmp/demo`.

## Where a block goes

The arena cuts its region into chunks, and advances through one of them, the open chunk. Each chunk
starts with an 8-byte header, which the report calls bookkeeping. The rest of the open chunk, and
everything after the last chunk, is untouched space.

1. A block goes into the smallest remembered gap that can hold it at its alignment. What's left on
   either side goes back to the catalog.
2. If no gap can, it goes into the open chunk.
3. If it doesn't fit there, and it needs more than a quarter of a chunk, counting a header and the
   padding, it gets a chunk of its own that ends where it does. The open chunk stays open.
4. Otherwise it opens a new chunk, and the end of the old one becomes a gap.

All padding becomes a gap too. A full catalog forgets its smallest gap, whose bytes are then lost
until the next release, or a rollback to before it was forgotten.

## Calls

| Call | What it does |
|-|-|
| `Arena(region_size, options)` | Makes an arena, whose region never grows. The options default to `Options { chunk_size: 4096, max_gaps: 16 }`, and `max_gaps` can be 0 to 255. |
| `allocate(size, alignment)` | Returns a `Block { offset, size }`, or fails with `OutOfSpace`. The alignment is a power of two, and 1 by default. |
| `store(bytes, alignment)` | Allocates a block, and copies bytes or text into it. |
| `trim(block, size)` | Keeps the first `size` bytes of the newest block and returns the shorter block, or fails with `RefusedTrim`. |
| `bytes(block)` | Returns the block's bytes, to read or to change in place. |
| `release_all()` | Releases every block, and ends every mark. It doesn't clear any bytes. |
| `mark()` | Notes the arena as it is now, and returns a `Mark`. It's never refused. |
| `try_mark()` | Does the same, but fails with `OutOfMarks` where `mark` would panic, which is once the arena has given 2^63 - 1 marks. |
| `roll_back(mark)` | Releases every block given since, and ends every later mark, or fails with `EndedMark`. The mark stays live. |
| `drop_mark(mark)` | Ends the mark and every later one, or fails with `EndedMark`. The blocks stay. |
| `peak()` | Returns the highest end of any block given since the last release, even one that was then trimmed or rolled back. That's the smallest region that would have given the same blocks. |
| `report()` | Says where each byte of the region went. Print it, or read its fields. |
| `gaps()`, `chunk_sizes()` | List the remembered gaps and the chunks. |

## Backtracking

Take a mark before an attempt, and roll back to it if the attempt fails.

```stet
import local/gaparena { Arena }

fn main() {
  var arena = Arena(1 << 20)
  mark = arena.mark()
  _ = arena.store("a wrong guess")
  arena.roll_back(mark)
  arena.drop_mark(mark)  // A mark stays live after a rollback, so drop it either way.

  node = arena.store("right")
  Console.print("The node is at {node.offset}, and the peak is {arena.peak()}.")
}
```
```text
The node is at 8, and the peak is 21.
```

A rollback releases every block given since the mark, even one that slipped into an older gap. It
doesn't undo writes, so if the attempt linked an older block to a newer one, take that link out
yourself. Marks nest to any depth. A mark ends when it's dropped, when an earlier one is dropped or
rolled back to, or when everything is released.

A program that says `must not panic` has to take its marks with `try_mark`, since `mark` can panic.

## Trimming

If you don't know how long a word will be, reserve room for it, and give back the tail that you
didn't use. [Limits](#limits) says what that costs.

```stet
import local/gaparena { Arena }

fn main() {
  var arena = Arena(1 << 20)
  room = arena.allocate(256)
  arena.bytes(room)[..5].copy_from("width")
  word = arena.trim(room, 5)  // Use this in place of room from now on.
  next = arena.store("if")
  Console.print("\"{arena.bytes(word).utf8_lossy()}\" is followed by a block at {next.offset}.")
}
```
```text
"width" is followed by a block at 13.
```

If the block was given a chunk of its own, that chunk shrinks to end where the trimmed block does,
and the next new chunk starts there. It keeps its header and any padding, and the open chunk stays
open. Any other tail rejoins the open chunk's free space if it ends where that space begins, and
otherwise becomes a gap of padding.

Only the newest block can be trimmed. That's the last one that you were given and haven't released
or rolled back, even if it's empty or already trimmed. A refusal gives the first reason that
applies:
- `:not_newest` means that the block isn't the newest, or that the arena has none.
- `:larger_than_block` means that the size is more than the block's.
- `:older_than_mark` means that the size is less than the block's, and a mark that was taken after
  the block is still live. A rollback has to bring that block back whole, so trim before you take
  the mark, or after you drop it.

## Limits

- **A trimmed word seldom fills a gap,** since its reservation seldom fits one. Asking 10,000 times
  for 3 bytes and then 16 aligned to 16 gives a peak of 192,464, but 306,032 if each word reserves
  256 and is trimmed to 3. To fill the gaps, read the word into a buffer of your own or find its
  length first, and then `store` it.
- **Large aligned blocks need large chunks,** or each gets a chunk of its own, whose header pushes
  it to the next multiple of its alignment. A region of 1,048,576 bytes holds only 128 blocks of
  4,096 aligned to 4,096, so raise `chunk_size`: with 65,536, it holds 240.
- **The whole region is taken when the arena is made,** and if there isn't the memory, the program
  ends, with no failure to catch. So check a size that comes from input against a limit of your
  own, and use `peak()` on real input to see how large a region you need.
- **Alignment is measured from the start of the region.** If you pass a block's bytes to a library
  in C or Rust, their address in memory may be less aligned than their offset.

## Speed

On one core of a Xeon server, a mix of short strings and aligned records takes 9 ns a request and
wastes 0.3% of the bytes used. With no catalog, it takes 5 ns and wastes 8.5%. At worst a request
looks at every remembered gap, which takes 20 to 40 ns with the default 16, so keep the catalog
small.

A mark saves the remembered gaps, so its cost grows with them, and not with the blocks or chunks.
With 16 gaps, taking and dropping one takes 35 ns, a rollback takes 55 ns, and each live mark has
392 bytes of heap beside the region. That memory is kept for later marks, so more attempts take no
more.

[bench/main.stet](bench/main.stet) and [bench/marks.stet](bench/marks.stet) time other mixes and
catalogs. Build and run them as you would the demo.

## What's proved

These rules hold for every region size, every choice of options and every run of calls, so long as
memory doesn't run out. Each call's claims are at its top, in terms that rules.stet and layout.stet
define, and those about several calls are in proved.stet.

- A block has the size and alignment that were asked for, and `store` leaves the given bytes in it.
  It lies inside the region, and shares no byte with another block, a header or a gap.
- Until a block is released, rolled back or replaced by a trim, `bytes` accepts it, and no other
  call or write to another block changes its bytes.
- A block that isn't empty goes exactly where [Where a block goes](#where-a-block-goes) says. The
  catalog never holds more than `max_gaps`, and only forgets a gap when it's full of others that are
  no smaller.
- A request succeeds if it's empty, or fits a remembered gap, the open chunk or a new chunk. Any
  other is refused, even if the report shows enough untouched bytes in all. A refusal names the
  request, and changes nothing.
- The report's figures are the totals of the blocks, gaps and headers, and with the untouched space
  they add up to the region's size.
- A released arena gives the same blocks, refusals and report as a new one, but its old bytes are
  still there.
- Taking or dropping a mark changes nothing but which marks are live, and marks end exactly when
  [Backtracking](#backtracking) says. An arena always accepts its live marks and refuses its ended
  ones. `try_mark` is only refused after 2^63 - 1 marks, and neither refusal changes anything.
- After a rollback, the arena gives the same blocks, refusals, gaps, chunks and report as if nothing
  had been asked for since the mark. No byte of the region changes, and the older blocks survive.
- A trim is refused, or gives back its tail, exactly as [Trimming](#trimming) says. The trimmed
  block keeps its offset and its bytes up to the new size, and no byte of the region changes but the
  header of a chunk that shrinks. If the block has a chunk of its own, or was just given from
  outside a gap, the untouched space grows by exactly the tail. A refusal changes nothing, and nor
  does a trim to the same size.
- The peak is 0 in a new or released arena. A block that ends past it raises it to that end, and
  nothing else changes it.
- Every call ends, and none panics except on the mistakes below, or when `mark` is asked for an
  arena's 2^63rd, which would take centuries to reach.

The compiler also checks that `allocate`, `store`, `trim`, `roll_back` and `drop_mark` don't use the
heap.

### Where the proofs stop

The proofs don't say that an arena will catch the wrong block or the wrong mark.

- **A stale or made-up block.** A block is stale once it's released, rolled back or replaced by a
  trim. A write through one can change another block's bytes, or change a header so that
  `chunk_sizes` is wrong. It's proved not to change where later blocks go, or what a rollback
  restores. If a stale block has the same offset and size as the newest, `trim` cuts the newest.
- **Another arena's mark.** Even if it has ended there, it may be taken for one of this arena's live
  marks. The rules above then hold as if you had passed that one, so a rollback can release blocks
  that you're still using.

`stet add` warns of one `panic`, two unproved guards and three loops that may not end. The `panic`
is the one in `chunk_sizes`, below. `stet prove` shows that the loops end, and that no guard fails
before the 2^63rd mark.

## Mistakes that panic

These are checked at run time, as tests/mistakes.tests shows. A call panics if you give it an
alignment that isn't a power of two, a negative size, or a region or chunk size over 2^56. A request
or a trim that large is only refused. `bytes` panics on a block that lies beyond the chunks, as a
stale one may. `chunk_sizes` panics if a header was overwritten with a size that no chunk there
could have.

## What's only tested

No proof says that the peak is the smallest region that would have given the same blocks, or that
more attempts take no more memory, so tests check those. Tests also check the default options and
alignment, the header's 8 bytes, a report's `remembered.total()` and `forgotten.total()`, how
reports and failures are printed, the demo, and the figures in [Limits](#limits). A script releases
a program that must not panic, as a machine that has never proved this package would. The figures in
[Speed](#speed) are only measured.

The proved rules are tested too. Random runs, with and without marks and trims, are compared with a
plain arena and checked for harm. The scripts in test/ use millions of blocks and trims, a million
attempts, 100,000 nested marks, and offsets past 4 GiB.
