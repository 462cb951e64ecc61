# gaparena

A bump arena that fills its gaps. A parser that mixes odd-length strings with strictly aligned
records leaves a plain arena full of padding. This one keeps a small catalog of the padding that it
skipped and the chunk ends that it abandoned, and slips later requests into them. Blocks have no
headers, everything is released together or rolled back to a mark, and a report accounts for every
byte.

Add it to a Stet program with `stet add PATH local/gaparena`, where PATH is this folder.

```stet
import local/gaparena { Arena }

fn main() {
  var arena = Arena(1 << 20)
  name = arena.store("let")        // Offsets 8 to 10, after the chunk's header.
  record = arena.allocate(16, 16)  // Offset 16, which skips five bytes.
  later = arena.store("if")        // Offset 11, in that gap.

  arena.bytes(record).store_le64(0, u64(name.offset))
  Console.print("\"{arena.bytes(later).utf8_lossy()}\" is at {later.offset}")
  Console.print("{arena.report()}")
  arena.release_all()
}
```
```text
"if" is at 11
requested                     21
remembered padding             3
remembered chunk ends          0
forgotten padding              0
forgotten chunk ends           0
bookkeeping                    8
untouched              1,048,544
bytes in the region    1,048,576
```

[demo/main.stet](demo/main.stet) is a small parser to start from. Its script takes 640,000 bytes in
a plain arena, and 390,784 in this one. To run it: `stet build demo/main.stet -o tmp/demo && tmp/demo`.

## Backtracking

Take a mark before an attempt, and roll back to it if the attempt fails.

```stet
import local/gaparena { Arena, Block }

// Stores each name of a list such as "a, b", and gives up at the first thing that isn't a name.
fn parse_names(edit arena: Arena, text: Str) -> List<Block>? {
  var names = List<Block>()
  for name in text.split_text(", ") {
    if not name.bytes.all(byte => byte.is_letter()) { return none }
    names.push(arena.store(name))
  }

  names
}

fn main() {
  var arena = Arena(1 << 20)
  text = "width, height, 2 + 2"

  mark = arena.mark()
  names = parse_names(edit arena, text)
  if names is none { arena.roll_back(mark) }  // Takes back "width" and "height".
  arena.drop_mark(mark)  // A mark stays live after a rollback, so drop it either way.

  nodes = names else [arena.store("expression")]
  Console.print("The first node is at {nodes[0].offset}, and the peak is {arena.peak()}.")
}
```
```text
The first node is at 8, and the peak is 19.
```

A rollback releases every block given since the mark, even one that slipped into an older gap. The
gaps, the chunks and the report are again as they were. It doesn't undo writes, so if the attempt
linked an older block to a newer one, take that link out yourself.

Marks nest to any depth. A mark ends when it's dropped, when an earlier one is dropped or rolled
back to, or when everything is released. A mark from another arena is either refused, or taken for
one of this arena's live marks.

### In a program that must not panic

`mark` panics on an arena's 2^63rd mark, so a release rejects it under `must not panic`. Call
`try_mark` there, which fails with `OutOfMarks` instead. Its marks are like any others.

```stet
must not panic

import local/gaparena { Arena }

fn main() {
  var arena = Arena(8192)
  mark = arena.try_mark() catch refusal {
    Log.line("can't backtrack: {refusal}")
    return
  }

  _ = arena.store("x")
  arena.roll_back(mark)
  arena.drop_mark(mark)
  Console.print("{arena.report().untouched} bytes are untouched.")
}
```
```text
8192 bytes are untouched.
```

## Trimming

If you don't know how long a word will be, reserve plenty, and then give back what you didn't use.

```stet
import local/gaparena { Arena }

fn main() {
  var arena = Arena(1 << 20)
  room = arena.allocate(256)
  var size = 0
  for byte in "width = 640".bytes {
    if not byte.is_letter() { break }
    arena.bytes(room)[size] = byte
    size += 1
  }

  word = arena.trim(room, size)  // Use this in place of room from now on.
  next = arena.store("if")
  Console.print("\"{arena.bytes(word).utf8_lossy()}\" is followed by a block at {next.offset}.")
}
```
```text
"width" is followed by a block at 13.
```

Only the newest block can be trimmed, which is the last that you were given and haven't released or
rolled back, even an empty one. The trimmed block has the same offset, and is then the newest.

The bytes that you give back are the tail.
- If the block was given a chunk of its own, that chunk shrinks to end where the trimmed block does.
  The tail is untouched space again, and the next new chunk starts there. The chunk keeps its 8-byte
  header and any padding, even if the block is trimmed to nothing.
- Or else, if the block ended where the open chunk's free space begins, the tail rejoins that space.
- Or else it becomes a gap, which counts as padding.

A trim clears no bytes, and doesn't lower the peak.

A refused trim changes nothing, and fails with the first `RefusedTrim` that applies:
- `:not_newest`. The block isn't the newest, or the arena has none.
- `:larger_than_block`. The size is more than the block's.
- `:older_than_mark`. The size is less than the block's, and a mark that was taken after the block
  is still live. A rollback has to bring that block back whole, with its bytes. So trim before you
  take the mark, or after you drop it.

## Calls

| Call | What it does |
|-|-|
| `Arena(region_size, options)` | Makes an arena, whose region never grows. The options default to `Options { chunk_size: 4096, max_gaps: 16 }`, and `max_gaps` can be 0 to 255. |
| `allocate(size, alignment)` | Returns a `Block { offset, size }`, or fails with `OutOfSpace`. The alignment is a power of two, and 1 by default. |
| `store(bytes, alignment)` | Allocates a block, and copies bytes or text into it. |
| `trim(block, size)` | Keeps the first `size` bytes of the newest block and returns the shorter block, or fails with `RefusedTrim`. |
| `bytes(block)` | Returns the block's bytes, to read or to change in place. |
| `release_all()` | Releases every block, and ends every mark. It doesn't clear any bytes. |
| `mark()` | Notes the arena as it is now, and returns a `Mark`. It's never refused. |
| `try_mark()` | Does the same, but fails with `OutOfMarks` where `mark` would panic, which is once the arena has given 2^63 - 1 marks. |
| `roll_back(mark)` | Releases every block given since, and ends every later mark, or fails with `EndedMark`. The mark stays live. |
| `drop_mark(mark)` | Ends the mark and every later one, or fails with `EndedMark`. The blocks stay. |
| `peak()` | Returns the highest end of any block given since the last release, even one that was then trimmed or rolled back. That's the smallest region that would have given the same blocks. |
| `report()` | Says where each byte of the region went. Print it, or read its fields. |
| `gaps()`, `chunk_sizes()` | List the remembered gaps and the chunks. |

Alignment is measured from the start of the region. If you pass a block's bytes to a library in C or
Rust, their address in memory may be less aligned than their offset.

A block is only an offset and a size, so use it only with its own arena, and not after it's
released, rolled back or replaced by a trim. A stale block can reach another's bytes.

## Where a block goes

1. Into the smallest remembered gap that can hold it at its alignment. What's left on either side
   goes back to the catalog.
2. Or else into the open chunk, if it fits.
3. Or else into a chunk of its own, if it needs more than a quarter of a chunk, counting that
   chunk's 8-byte header and the padding. The open chunk stays open.
4. Or else into a new chunk, and the end of the old one becomes a gap.

All padding becomes a gap too. A full catalog forgets its smallest gap, whose bytes are then lost
until the next release, or a rollback to before it was forgotten.

## Limits

- **A trimmed word seldom fills a gap,** since its reservation seldom fits one. Asking 10,000 times
  for 3 bytes and then 16 aligned to 16 gives a peak of 192,464, but 306,032 if each word reserves
  256 and is trimmed to 3. To fill the gaps, read the word into a buffer of your own or find its
  length first, and then `store` it.
- **Large aligned blocks need large chunks,** or each gets a chunk of its own, whose header pushes
  it to the next multiple of its alignment. A region of 1,048,576 bytes holds only 128 blocks of
  4,096 aligned to 4,096, so raise `chunk_size`: with 65,536, it holds 240.
- **The whole region is taken when the arena is made,** and if there isn't the memory, the program
  ends, with no failure to catch. So check a size that comes from input against a limit of your
  own, and use `peak()` on real input to see how large a region you need.

## Speed

These are for ten million requests on one core of a Xeon server, and the waste is a share of the
bytes used. To repeat them: `stet build bench/main.stet -o tmp/bench && tmp/bench`.

| Requests | No catalog | 4 gaps | 16 gaps |
|-|-|-|-|
| Short strings and aligned records | 5 ns, 8.5% waste | 9 ns, 0.7% | 9 ns, 0.3% |
| 1 to 24 bytes, aligned to 1 to 64 | 5 ns, 43.0% waste | 23 ns, 18.4% | 39 ns, 12.5% |
| Single bytes aligned to 16, which no gap fits | 3 ns, 93.8% waste | 7 ns, 93.8% | 22 ns, 93.8% |

At worst a request looks at every remembered gap, so keep the catalog small.

A mark saves the remembered gaps, so its cost depends on how many there are. These were about the
same with a thousand blocks and with ten million. To repeat the times:
`stet build bench/marks.stet -o tmp/marks && tmp/marks`.

| Remembered gaps | Taking and dropping a mark | Rolling back | Memory for each live mark |
|-|-|-|-|
| 0 | 7 ns | 7 ns | 112 bytes |
| 4 | 10 ns | 17 ns | 180 bytes |
| 16 | 35 ns | 55 ns | 384 bytes |
| 255 | 800 ns | 850 ns | 4,447 bytes |

A rollback also resets each slot of the catalog, so a large one costs a little even when it's empty.
The memory is on the heap beside the region. It's kept for later marks until the arena is dropped,
so taking one only allocates when the live marks need more than they ever have. A hundred million
attempts took no more memory than a thousand.

## What's proved

These hold for every region size, every choice of options and every run of calls, so long as memory
doesn't run out. The claims are in gaparena.stet, marks.stet and trim.stet, in terms that rules.stet
and layout.stet define, and those about several calls are in proved.stet.

- **Size and alignment.** A block has the size that was asked for, and its offset is a multiple of
  the alignment. `store` leaves the given bytes in it.
- **No overlap.** A block lies inside the region. Each byte of a chunk is in exactly one block,
  header, remembered gap, forgotten gap or free part of the open chunk.
- **Blocks last.** Until a block is released, rolled back or replaced by a trim, `bytes` accepts it,
  and its bytes aren't changed by `allocate`, by `store`, by `trim`, by the calls for marks or by a
  write to another block.
- **Tightest gap first.** If a remembered gap can hold a block that isn't empty, the block goes into
  the smallest that can. All four steps of [Where a block goes](#where-a-block-goes) are followed
  exactly.
- **A bounded catalog.** It never holds more than `max_gaps`. A gap is only forgotten when the
  catalog is full, and it's no larger than any that's kept.
- **Refusals.** A request succeeds if it's empty, or fits a remembered gap, the open chunk or a new
  chunk. Any other is refused, even if the report shows enough untouched bytes in all. A refusal
  names the request, and changes nothing.
- **The report.** Its figures are the totals of the blocks, gaps and headers, and with the untouched
  space they add up to the region's size.
- **Releasing.** A released arena gives the same blocks, refusals and report as a new one, but
  its old bytes are still there.
- **Taking and dropping marks.** Neither changes anything but which marks are live. A live mark is
  always accepted, and marks end exactly when [Backtracking](#backtracking) says. `try_mark` is only
  refused once the arena has given 2^63 - 1 marks, and that changes nothing.
- **Rolling back.** Whatever calls came between, the arena then gives the same blocks, refusals,
  gaps, chunks and report as if nothing had been asked for since the mark. No byte of the region
  changes. A block from before the mark is still there, and no later block overlaps it.
- **Ended marks.** Once a mark has ended, its own arena always refuses it, however it was taken, and
  that changes nothing.
- **Trimming.** A trimmed block has the same offset and the size that was asked for. It keeps its
  bytes up to that size, and no later block overlaps them. The tail goes exactly where
  [Trimming](#trimming) says, and no byte of the region changes but the header of a chunk that
  shrinks. Trimming a block that has a chunk of its own, or any other that you've just been given
  from outside a gap, adds exactly its tail to the untouched space.
- **Refused trims.** A trim is refused exactly when one of the three reasons in
  [Trimming](#trimming) applies, and the error is the first that does. A refusal changes nothing,
  and nor does a trim to the same size.
- **The peak.** It's 0 in a new or released arena. A block that ends past it raises it to that end,
  and nothing else changes it.
- **No panics or endless loops.** Every call ends, and none panics except on the mistakes below, or
  when `mark` is asked for an arena's 2^63rd, which would take centuries to reach.

The compiler also checks that `allocate`, `store`, `trim`, `roll_back` and `drop_mark` don't use the
heap.

### Where the proofs stop

The proofs don't say that an arena will catch the wrong block or the wrong mark.

- **A stale or made-up block.** A block is stale once it's released, rolled back or replaced by a
  trim. A write through one can change another block's bytes, or change a header so that
  `chunk_sizes` is wrong. It's proved not to change where later blocks go, or what a rollback
  restores. If a stale block has the same offset and size as the newest, `trim` cuts the newest.
- **Another arena's mark.** Even if it has ended there, it may be taken for one of this arena's live
  marks. The rules above then hold as if you had passed that one, so a rollback can release blocks
  that you're still using.

`stet add` warns of one `panic`, two unproved guards and three loops that may not end. The `panic`
is the last mistake below. `stet prove` shows that the loops end, and that no guard fails before the
2^63rd mark.

## What's checked at run time

These mistakes of a caller panic, as tests/mistakes.tests shows:
- An alignment that isn't a power of two.
- A negative size, for a region, a chunk, a request or a trim.
- A region size or a chunk size over 2^56. A request or a trim that large is only refused.
- Passing `bytes` a block that lies beyond the chunks, as a stale one may after a trim.
- Calling `chunk_sizes` after a header was overwritten with a size that no chunk there could have.

## What's only tested

- The default options and alignment, and that a header takes 8 bytes.
- A report's `remembered.total()` and `forgotten.total()`.
- That the peak is the smallest region that would have given the same blocks.
- That more attempts take no more memory. A mark's time is only measured.
- How a refused request, trim or mark, an ended mark and a report are printed.
- That a program that adds the package and must not panic can be released (test/no_panics.sh).
- The figures in [Limits](#limits), and the demo.

The proved rules are tested too. Random runs are compared with a plain arena (tests/plain.tests),
with small chunks and with the default ones, and checked for harm (tests/rules.tests), with marks
and trims and without. test/long_script.stet fills 128 MiB with seven million blocks,
test/huge_region.stet uses blocks and gaps past 4 GiB, test/many_marks.stet makes a million attempts
and nests 100,000 marks, and test/many_words.stet trims twelve million words, with small
reservations and large ones.
