# gaparena

A bump arena that fills its gaps. A parser that mixes odd-length strings with strictly aligned
records leaves a plain arena full of padding. This one keeps a small catalog of the padding that it
skipped and the chunk ends that it abandoned, and slips later requests into them. Blocks have no
headers, everything is released together, and a report accounts for every byte.

Add it to a Stet program with `stet add PATH local/gaparena`, where PATH is this folder.

```stet
import local/gaparena { Arena }

fn main() {
  var arena = Arena(1 << 20)
  name = arena.store("let")        // Offsets 8 to 10, after the chunk's header.
  record = arena.allocate(16, 16)  // Offset 16, which skips five bytes.
  later = arena.store("if")        // Offset 11, in that gap.

  arena.bytes(record).store_le64(0, u64(name.offset))
  Console.print("\"{arena.bytes(later).utf8_lossy()}\" is at {later.offset}")
  Console.print("{arena.report()}")
  arena.release_all()
}
```
```text
"if" is at 11
requested                     21
remembered padding             3
remembered chunk ends          0
forgotten padding              0
forgotten chunk ends           0
bookkeeping                    8
untouched              1,048,544
bytes in the region    1,048,576
```

[demo/main.stet](demo/main.stet) is a small parser to start from. Its script takes 640,000 bytes in
a plain arena, and 390,784 in this one. To run it: `stet build demo/main.stet -o tmp/demo && tmp/demo`.

## Calls

| Call | What it does |
|-|-|
| `Arena(region_size, options)` | Makes an arena, whose region never grows. The options default to `Options { chunk_size: 4096, max_gaps: 16 }`, and `max_gaps` can be 0 to 255. |
| `allocate(size, alignment)` | Returns a `Block { offset, size }`, or fails with `OutOfSpace`. The alignment is a power of two, and 1 by default. |
| `store(bytes, alignment)` | Allocates a block, and copies bytes or text into it. |
| `bytes(block)` | Returns the block's bytes, to read or to change in place. |
| `release_all()` | Releases every block. It doesn't clear their bytes. |
| `report()` | Says where each byte of the region went. Print it, or read its fields. |
| `gaps()`, `chunk_sizes()` | List the remembered gaps and the chunks. |

Alignment is measured from the start of the region. A block is only an offset and a size, so use it
only with its own arena, and not after `release_all`. A stale block can reach another's bytes.

## Where a block goes

1. Into the smallest remembered gap that can hold it at its alignment. What's left on either side
   goes back to the catalog.
2. Or else into the open chunk, if it fits.
3. Or else into a chunk of its own, if it needs more than a quarter of a chunk, counting that
   chunk's 8-byte header and the padding. The open chunk stays open.
4. Or else into a new chunk, and the end of the old one becomes a gap.

All padding becomes a gap too. A full catalog forgets its smallest gap, whose bytes are then lost
until the next release.

## Speed

These are for ten million requests on one core of a Xeon server, and the waste is a share of the
bytes used. To repeat them: `stet build bench/main.stet -o tmp/bench && tmp/bench`.

| Requests | No catalog | 4 gaps | 16 gaps |
|-|-|-|-|
| Short strings and aligned records | 5 ns, 8.5% waste | 9 ns, 0.7% | 9 ns, 0.3% |
| 1 to 24 bytes, aligned to 1 to 64 | 5 ns, 43.0% waste | 23 ns, 18.4% | 39 ns, 12.5% |
| Single bytes aligned to 16, which no gap fits | 3 ns, 93.8% waste | 7 ns, 93.8% | 22 ns, 93.8% |

At worst a request looks at every remembered gap, so keep the catalog small.

## What's proved

For every call of `allocate` or `store` that returns:
- A block has the size and the alignment that were asked for, and `store` leaves the given bytes in it.
- A refusal changes nothing.
- A request isn't refused if the space after the last chunk could hold a header, the block and the
  most padding that it could need.

The compiler also checks that neither call uses the heap.

## What's only tested

Random runs are compared with a plain arena (tests/plain.tests) and checked for harm
(tests/rules.tests), and test/long_script.stet fills 128 MiB with seven million blocks. They test that:
- Blocks stay inside the region, and overlap neither each other, a remembered gap nor a header.
- The tightest gap that fits is used first, and a request that fits a remembered gap or the open
  chunk is never refused.
- The catalog stays within `max_gaps`, and forgets its smallest gap.
- The report's figures are right, and add up to the region's size.
- A released arena places blocks as a new one does.
- Calls end, and don't panic.

An alignment that isn't a power of two, a negative size, or a block that lies beyond the chunks is
a caller's mistake. Each is checked at run time, and panics.
