// Times ten million requests of several kinds, with catalogs of several sizes.

import gaparena { Arena, Options }
import random
import unicode

const request_count = 10_000_000
const region_size = 1 << 29
const rounds = 3

data Request { size: u8, alignment: u8 }

type Mix = parser | scattered | unfillable

fn next_request(mix: Mix, edit rng: random.Rng) -> Request {
  (size, alignment) = match mix {
    // Short strings and aligned records, in an order that can't be predicted.
    :parser if rng.chance(0.5) => (rng.between(1, 12), 1)
    :parser => (16 * rng.between(1, 3), 8 << rng.below(2))

    // Any small size at any alignment, which makes more padding than can ever be filled.
    :scattered => (rng.between(1, 24), 1 << rng.below(7))

    // The worst case: every gap is long enough, and none can be aligned.
    :unfillable => (1, 16)
  }

  Request { size: u8(size), alignment: u8(alignment) }
}

fn time_round(edit arena: Arena, requests: [Request]) -> Duration {
  start = Clock.monotonic()
  arena.release_all()
  for request in requests { _ = arena.allocate(request.size, request.alignment) }
  Clock.monotonic() - start
}

fn measure(mix: Mix, requests: [Request], max_gaps: u8) -> List<Text> {
  var arena = Arena(region_size, Options { max_gaps })
  var best = time_round(edit arena, requests)
  for _ in 1..rounds { best = min(best, time_round(edit arena, requests)) }

  nanoseconds = 1000.0 * F64(best.micros()) / F64(requests.size)
  report = arena.report()
  used = report.region_size - report.untouched
  percent_wasted = 100.0 * F64(used - report.requested) / F64(used)
  [mix.name, "{max_gaps}", nanoseconds.to_fixed(1), "{percent_wasted.to_fixed(1)}%"]
}

fn main() {
  var rows: List<List<Text>> = [["mix", "max_gaps", "ns a request", "wasted"]]
  for mix in Mix.all {
    var rng = random.new(1)
    requests = List.filled_by(request_count, _ => next_request(mix, edit rng))
    for max_gaps in [0, 4, 16, 64] { rows.push(measure(mix, requests, u8(max_gaps))) }
  }

  Console.print(unicode.format_table(rows, [:left, :right, :right, :right]).trim_end())
}
