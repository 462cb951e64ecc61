// Laws about several calls, each as a function that makes them. This file is only here for its
// proofs, and the package's users can't import it.

import ./gaparena { Alignment, Arena, Block, Options, RequestSize }

pub data Request { size: RequestSize, alignment: Alignment }

// Any request that isn't a mistake gets a block or a refusal. These are plain Ints, since a
// function's own claims say nothing of the values that its parameters' types leave out.
pub fn request_any_size(edit arena: Arena, size: Int, alignment: Int) -> Block {
  proved require size >= 0 and alignment.is_power_of_two()
  claim never panics

  arena.allocate(size, alignment)
}

// A write to one block changes no other block, and no header.
pub fn write_to_block(edit arena: Arena, block: Block, bytes: [u8]) {
  proved require arena.blocks().has(block) and bytes.size == block.size
  claim never panics
  claim arena.bytes(block) == bytes and arena.blocks() == (old arena).blocks()
  claim every other in arena.blocks() {
    other == block or arena.bytes(other) == (old arena).bytes(other)
  }

  claim if (old arena).has_intact_headers() { arena.has_intact_headers() }

  proof gaparena.blocks_are_apart(arena)
  arena.bytes(block).copy_from(bytes)
}

// Even a write through a stale or made-up block can't change where later blocks go.
pub fn write_to_any_block(edit arena: Arena, block: Block, bytes: [u8]) {
  claim arena.layout() == (old arena).layout()

  arena.bytes(block).copy_from(bytes)
}

// The package's one `panic` is out of reach while the headers are intact.
pub fn list_chunks(arena: Arena) -> List<Size> {
  proved require arena.has_intact_headers()
  claim never panics

  arena.chunk_sizes()
}

// Until the next release, `bytes` accepts a block and finds what was stored in it.
pub fn store_then_store_more(
  edit arena: Arena,
  first: [u8],
  later: [(List<u8>, Alignment)],
) -> Bool {
  claim result
  claim never panics

  block = arena.store(first) catch _ { return true }
  for (bytes, alignment) in later {
    invariant arena.blocks().has(block) and arena.bytes(block) == first

    _ = arena.store(bytes, alignment) catch _ { continue }
  }

  arena.bytes(block) == first
}

// A released arena gives the same blocks and refusals as a new one, for any run of requests.
pub fn released_acts_as_new(
  edit released: Arena,
  region_size: Size,
  options: Options,
  requests: [Request],
) -> Bool {
  proved require released.region_size() == region_size and released.options() == options
  claim result
  claim never panics

  released.release_all()
  var fresh = Arena(region_size, options)
  for request in requests {
    // The two start with one layout, and that decides each answer and the next layout.
    invariant released.layout() == fresh.layout()

    if not allocate_in_both(edit released, edit fresh, request) { return false }
  }

  released.report() == fresh.report()
}

fn allocate_in_both(edit one: Arena, edit other: Arena, request: Request) -> Bool {
  proved require one.layout() == other.layout()
  claim result and one.layout() == other.layout()

  block_or_none(edit one, request) == block_or_none(edit other, request)
}

fn block_or_none(edit arena: Arena, request: Request) -> Block? {
  arena.allocate(request.size, request.alignment) catch _ { return none }
}
