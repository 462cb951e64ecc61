// Arenas and runs of requests for the other tests to try.

import gaparena { Block, Options }
import random

// Marks are numbered from 0, in the order that they're taken. A trim has how many of the caller's
// blocks are newer than its own, and the size to keep.
pub type Step =
  | allocate(Int, Int)
  | release_all
  | mark
  | roll_back(Int)
  | drop_mark(Int)
  | trim(Int, Int)

pub data Workload { region_size: Int, options: Options, steps: List<Step> }

// What's mixed into a run of requests. Each test of random runs tries every row.
table Mix       | has_marks: Bool | has_trims: Bool {
  requests_only | false           | false
  marks         | true            | false
  trims         | false           | true
  everything    | true            | true
}

// The test that calls this is run for each mix. Stet gives a slow test few seeds, so each of them
// stands for twenty here.
pub fn each_random_workload(seed: u64) -> Workload {
  random_workload(seed *% 20 +% u64(each(0..20)), each(Mix.all))
}

pub fn each_long_workload(seed: u64) -> Workload { long_workload(seed, each(Mix.all)) }

// Sizes and alignments come at several scales, so that runs fill the catalog, mix small gaps with
// large ones and run out of space.
fn random_workload(seed: u64, mix: Mix) -> Workload {
  var rng = random.new(seed), steps = List<Step>()
  size_bits = rng.between(2, 10)
  alignment_bits = rng.between(0, 9)
  for _ in 0..200 {
    size = rng.between(0, 1 << rng.between(2, size_bits))
    alignment = 1 << rng.between(0, alignment_bits)
    steps.push(if rng.chance(0.01) { :release_all } else { :allocate(size, alignment) })
  }

  options = Options {
    chunk_size: rng.below(1 << rng.between(5, 11)),
    max_gaps: u8(rng.below(1 << rng.between(1, 8))),
  }

  region_size = rng.below(1 << rng.between(7, 14))
  mixed(Workload { region_size, options, steps }, mix, seed)
}

// A run that's long enough to fill dozens of chunks of the default size, and sometimes the region.
// Most blocks are small, but some leave long chunk ends, and some are near a quarter of a chunk.
fn long_workload(seed: u64, mix: Mix) -> Workload {
  var rng = random.new(seed), steps = List<Step>()
  release_at = rng.below(6000)
  for at in 0..3000 {
    size = if rng.chance(0.05) { rng.between(900, 1100) } else { rng.between(1, 1 << rng.below(9)) }
    alignment = 1 << rng.below(if rng.chance(0.02) { 14 } else { 6 })
    steps.push(if at == release_at { :release_all } else { :allocate(size, alignment) })
  }

  region_size = rng.between(200_000, 300_000)
  mixed(Workload { region_size, options: Options {}, steps }, mix, seed)
}

fn mixed(take requests: Workload, mix: Mix, seed: u64) -> Workload {
  var workload = requests
  if mix.has_marks { workload = with_marks(workload, seed) }
  if mix.has_trims { workload = with_trims(workload, seed) }
  workload
}

// Mixes marks into a run. Most rollbacks and drops are of a live mark, and the rest are of any.
fn with_marks(workload: Workload, seed: u64) -> Workload {
  var rng = random.new(~seed), steps = List<Step>(), live = List<Int>(), taken = 0
  rate = 1.0 / F64(rng.between(2, 20))
  for step in workload.steps {
    while rng.chance(rate) {
      if live.is_empty() or rng.chance(0.4) {
        steps.push(:mark)
        live.push(taken)
        taken += 1
        continue
      }

      chosen = if rng.chance(0.3) { rng.below(taken) } else { pick_recent(live, edit rng) }
      is_rollback = rng.chance(0.7)
      steps.push(if is_rollback { :roll_back(chosen) } else { :drop_mark(chosen) })
      if live.find(chosen) is some(at) { live.truncate(at + Int(is_rollback)) }
    }

    steps.push(step)
    if step is :release_all { live.clear() }
  }

  Workload { ..workload, steps }
}

// Mixes trims into a run. Most are of the newest block, and to about the last size that was asked
// for or less.
fn with_trims(workload: Workload, seed: u64) -> Workload {
  var rng = random.new(seed +% 1), steps = List<Step>(), size = 0
  rate = 1.0 / F64(rng.between(2, 6))
  for step in workload.steps {
    while rng.chance(rate) {
      size = if rng.chance(0.2) { 0 } else { rng.between(0, size + 1) }
      steps.push(:trim(Int(rng.chance(0.1)), size))
    }

    steps.push(step)
    if step is :allocate(asked, _) { size = asked }
  }

  Workload { ..workload, steps }
}

// The block that a trim is for. If the caller has too few, it's a made-up one.
pub fn block_to_trim(blocks: [Block], newer_count: Int) -> Block {
  blocks.get(blocks.size - 1 - newer_count) else Block { offset: 0, size: 0 }
}

fn pick_recent(marks: [Int], edit rng: random.Rng) -> Int {
  marks[max(rng.below(marks.size), rng.below(marks.size))]
}
