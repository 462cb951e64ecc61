// Arenas and runs of requests for the other tests to try.

import gaparena { Options }
import random

pub type Step = allocate(Int, Int) | release_all
pub data Workload { region_size: Int, options: Options, steps: List<Step> }

// Sizes and alignments come at several scales, so that runs fill the catalog, mix small gaps with
// large ones and run out of space.
pub fn random_workload(seed: u64) -> Workload {
  var rng = random.new(seed), steps = List<Step>()
  size_bits = rng.between(2, 10)
  alignment_bits = rng.between(0, 9)
  for _ in 0..200 {
    size = rng.between(0, 1 << rng.between(2, size_bits))
    alignment = 1 << rng.between(0, alignment_bits)
    steps.push(if rng.chance(0.01) { :release_all } else { :allocate(size, alignment) })
  }

  options = Options {
    chunk_size: rng.below(1 << rng.between(5, 11)),
    max_gaps: u8(rng.below(1 << rng.between(1, 8))),
  }

  Workload { region_size: rng.below(1 << rng.between(7, 14)), options, steps }
}
