// Laws about several calls, each as a function that makes them. This file is only here for its
// proofs, and the package's users can't import it.

import ./gaparena { Alignment, Arena, Block, Mark, Options, RequestSize }

pub data Request { size: RequestSize, alignment: Alignment }

// Any request that isn't a mistake gets a block or a refusal. These are plain Ints, since a
// function's own claims say nothing of the values that its parameters' types leave out.
pub fn request_any_size(edit arena: Arena, size: Int, alignment: Int) -> Block {
  proved require size >= 0 and alignment.is_power_of_two()
  claim never panics

  arena.allocate(size, alignment)
}

// A write to one block changes no other block, and no header.
pub fn write_to_block(edit arena: Arena, block: Block, bytes: [u8]) {
  proved require arena.blocks().has(block) and bytes.size == block.size
  claim never panics
  claim arena.bytes(block) == bytes and arena.blocks() == (old arena).blocks()
  claim every other in arena.blocks() {
    other == block or arena.bytes(other) == (old arena).bytes(other)
  }

  claim if (old arena).has_intact_headers() { arena.has_intact_headers() }

  proof gaparena.blocks_are_apart(arena)
  arena.bytes(block).copy_from(bytes)
}

// Even a write through a stale or made-up block can't change where later blocks go, what a
// rollback restores, or the peak.
pub fn write_to_any_block(edit arena: Arena, block: Block, bytes: [u8]) {
  claim arena.layout() == (old arena).layout() and arena.peak() == (old arena).peak()
  claim every mark: Mark {
    arena.layout_at(mark) == (old arena).layout_at(mark)
      and arena.has_ended(mark) == (old arena).has_ended(mark)
  }

  arena.bytes(block).copy_from(bytes)
}

// The package's one `panic` is out of reach while the headers are intact.
pub fn list_chunks(arena: Arena) -> List<Size> {
  proved require arena.has_intact_headers()
  claim never panics

  arena.chunk_sizes()
}

// Until a block is released or rolled back, `bytes` accepts it and finds what was stored in it.
pub fn store_then_store_more(
  edit arena: Arena,
  first: [u8],
  later: [(List<u8>, Alignment)],
) -> Bool {
  claim result
  claim never panics

  block = arena.store(first) catch _ { return true }
  for (bytes, alignment) in later {
    invariant arena.blocks().has(block) and arena.bytes(block) == first

    _ = arena.store(bytes, alignment) catch _ { continue }
  }

  arena.bytes(block) == first
}

// A trimmed block keeps its bytes up to its new size, and no later block overlaps it.
pub fn trim_then_store_more(
  edit arena: Arena,
  block: Block,
  size: Int,
  later: [(List<u8>, Alignment)],
) {
  proved require size >= 0 and arena.trim_refusal(block, size) is none
  spec kept = Block { ..block, size }
  spec count = (old arena).blocks().size

  claim succeeds and arena.blocks().has(kept)
  claim arena.bytes(kept) == (old arena).bytes(block)[..size]
  claim every i in count..arena.blocks().size { not arena.blocks()[i].overlaps(kept) }
  claim never panics

  _ = arena.trim(block, size)
  for (bytes, alignment) in later {
    invariant arena.blocks().has(kept) and arena.bytes(kept) == (old arena).bytes(block)[..size]

    _ = arena.store(bytes, alignment) catch _ { continue }
  }
}

// A block that fits no gap is cut from untouched space, and each trim gives its whole tail back to
// that space. Reserving plenty still has a cost, which this leaves out: the reservation may pass
// over a gap that the trimmed block would have fit, abandon the open chunk or take a header.
pub fn reserve_then_trim(edit arena: Arena, request: Request, sizes: [RequestSize]) -> Bool {
  proved require not arena.has_gap_for(request.size, request.alignment)
  claim result

  var block = block_or_none(edit arena, request) else return true
  for size in sizes {
    invariant block.size == 0 or arena.is_newest_in_own_chunk() or arena.is_at_free_space(block)

    untouched = arena.report().untouched
    trimmed = arena.trim(block, size) catch _ { continue }
    if arena.report().untouched - untouched != block.size - size { return false }
    block = trimmed
  }

  true
}

// A released arena gives the same blocks and refusals as a new one, for any run of requests.
pub fn released_acts_as_new(
  edit released: Arena,
  region_size: Size,
  options: Options,
  requests: [Request],
) -> Bool {
  proved require released.region_size() == region_size and released.options() == options
  claim result
  claim never panics

  released.release_all()
  var fresh = Arena(region_size, options)
  for request in requests {
    // The two start with one layout, and that decides each answer and the next layout.
    invariant released.layout() == fresh.layout()

    if not allocate_in_both(edit released, edit fresh, request) { return false }
  }

  released.report() == fresh.report()
}

// Anything that changes an arena, but for a write. A mark may be live, ended or another arena's.
pub type Call =
  | allocate(Request)
  | store(List<u8>, Alignment)
  | trim(Block, RequestSize)
  | mark
  | try_mark
  | roll_back(Mark)
  | drop_mark(Mark)
  | release_all

fn make_call(edit arena: Arena, call: Call) {
  match call {
    :allocate(request) => _ = block_or_none(edit arena, request)
    :store(bytes, alignment) => _ = arena.store(bytes, alignment) catch _ { return }
    :trim(block, size) => _ = arena.trim(block, size) catch _ { return }
    :mark => _ = arena.mark()
    :try_mark => _ = arena.try_mark() catch _ { return }
    :roll_back(mark) => arena.roll_back(mark) catch _ {}
    :drop_mark(mark) => arena.drop_mark(mark) catch _ {}
    :release_all => arena.release_all()
  }
}

// A program that must not panic can do all that changes an arena, in any order, and see the result.
// It only has to take its marks with `try_mark`.
pub fn make_calls_without_panics(edit arena: Arena, calls: [Call]) {
  proved require not calls.has(:mark)
  claim never panics

  for call in calls {
    make_call(edit arena, call)
    _ = (arena.report(), arena.gaps(), arena.peak())
  }
}

// After a rollback, an arena gives the same blocks, refusals, gaps, chunks and report as one that
// was asked for nothing since the mark, whatever the attempt did.
pub fn rolled_back_acts_as_if_unasked(
  edit arena: Arena,
  edit unasked: Arena,
  attempt: [Call],
  requests: [Request],
) -> Bool {
  proved require arena.layout() == unasked.layout()
  proved require arena.has_intact_headers() and unasked.has_intact_headers()
  claim result

  mark = arena.mark()
  for call in attempt {
    invariant arena.has_ended(mark) or arena.layout_at(mark) == unasked.layout()
    invariant arena.has_intact_headers()

    make_call(edit arena, call)
  }

  arena.roll_back(mark) catch _ { return true }
  for request in requests {
    // The rollback gave the two one layout, and that decides each answer and the next layout.
    invariant arena.layout() == unasked.layout()
    invariant arena.has_intact_headers() and unasked.has_intact_headers()

    if not allocate_in_both(edit arena, edit unasked, request) { return false }
  }

  arena.gaps() == unasked.gaps()
    and arena.chunk_sizes() == unasked.chunk_sizes()
    and arena.report() == unasked.report()
}

// A block from before a mark survives any attempt and its rollback, with its bytes. It's still one
// of the arena's blocks, so `allocate` keeps later ones apart from it.
pub fn older_block_survives(edit arena: Arena, block: Block, attempt: [Call]) -> Bool {
  proved require arena.blocks().has(block)
  claim if result {
    arena.blocks() == (old arena).blocks() and arena.bytes(block) == (old arena).bytes(block)
  }

  mark = arena.mark()
  for call in attempt {
    invariant arena.has_ended(mark)
      or (arena.layout_at(mark) == (old arena).layout()
        and arena.blocks().has(block)
        and arena.bytes(block) == (old arena).bytes(block))

    make_call(edit arena, call)
    proof gaparena.marked_blocks_are_kept(arena, mark)
  }

  arena.roll_back(mark) catch _ { return false }
  true
}

// Once a mark has ended, no run of calls makes the arena accept it again.
pub fn ended_mark_is_refused(edit arena: Arena, ended: Mark, calls: [Call]) -> Bool {
  proved require arena.has_ended(ended)
  claim result

  for call in calls {
    invariant arena.has_ended(ended)

    make_call(edit arena, call)
  }

  arena.roll_back(ended) catch _ {
    arena.drop_mark(ended) catch _ { return true }
  }

  false
}

fn allocate_in_both(edit one: Arena, edit other: Arena, request: Request) -> Bool {
  proved require one.layout() == other.layout()
  claim result and one.layout() == other.layout()
  claim if (old one).has_intact_headers() { one.has_intact_headers() }
  claim if (old other).has_intact_headers() { other.has_intact_headers() }

  block_or_none(edit one, request) == block_or_none(edit other, request)
}

fn block_or_none(edit arena: Arena, request: Request) -> Block? {
  arena.allocate(request.size, request.alignment) catch _ { return none }
}
