// Times marks with catalogs of several sizes, in an arena with few blocks and in one with many.

import gaparena { Arena, Options }
import unicode

const repeats = 1_000_000
const rounds = 3

// The catalog is full, which is the most that a mark has to save.
fn arena_with(block_count: Int, max_gaps: u8) -> Arena {
  var arena = Arena(1 << 28, Options { max_gaps })
  for i in 0..block_count { _ = arena.allocate(1 + i % 15, 16) }
  arena
}

fn nanoseconds_each<E>(work: fn() fails E) -> Text {
  var best = 1h
  for _ in 0..rounds {
    start = Clock.monotonic()
    for _ in 0..repeats { work() }
    best = min(best, Clock.monotonic() - start)
  }

  (1000.0 * F64(best.micros()) / F64(repeats)).to_fixed(1)
}

fn measure(block_count: Int, max_gaps: u8) -> List<Text> {
  var arena = arena_with(block_count, max_gaps)
  marking = nanoseconds_each(() => {
    mark = arena.mark()
    arena.drop_mark(mark)
  })

  kept = arena.mark()
  rolling_back = nanoseconds_each(() => arena.roll_back(kept))
  ["{arena.gaps().size}", block_count.with_commas(), marking, rolling_back]
}

fn main() {
  var rows: List<List<Text>> = [["gaps", "blocks", "ns to take and drop", "ns to roll back"]]
  for max_gaps in [0, 4, 16, 255] {
    for block_count in [1000, 10_000_000] { rows.push(measure(block_count, u8(max_gaps))) }
  }

  Console.print(unicode.format_table(rows, [:right, :right, :right, :right]).trim_end())
}
