// Each gap is an offset and a size.
fn catalog_of(capacity: u8, gaps: [(Int, Int)]) -> Catalog {
  var catalog = Catalog(capacity)
  for (offset, size) in gaps { catalog.remember(Gap { offset, size, cause: :padding }) }
  catalog
}

fn Catalog.spans(self) -> List<(Int, Int)> { @gaps().map(gap => (Int(gap.offset), Int(gap.size))) }

test "the tightest gap is used first, among small sizes and large" {
  base = each(0, 58, 59, 60, 1 << 40)
  var catalog = catalog_of(4, [(1 << 50, base + 7), (2 << 50, base + 3), (3 << 50, base + 5)])
  expect catalog.fill(base + 4, 1) == 3 << 50
  expect catalog.fill(base + 4, 1) == 1 << 50
  expect catalog.fill(base + 4, 1) is none
}

test "a gap that's long enough but can't be aligned is passed over" {
  var catalog = catalog_of(4, [(16, 4), (33, 4), (49, 5), (64, 9)])
  expect catalog.fill(4, 4) == 16
  expect catalog.fill(4, 4) == 64
  expect catalog.spans() == [(33, 4), (68, 5), (49, 5)]
}

test "what's left on both sides of a block is remembered, with its cause" {
  var catalog = Catalog(4)
  catalog.remember(Gap { offset: 5, size: 20, cause: :chunk_end })
  expect catalog.fill(8, 8) == 8
  expect catalog.spans() == [(5, 3), (16, 9)]
  expect catalog.gaps().all(gap => gap.cause == :chunk_end)
}

test "a split in a full catalog forgets the smaller side" {
  var catalog = catalog_of(1, [(5, 20)])
  expect catalog.fill(8, 8) == 8
  expect catalog.spans() == [(16, 9)] and catalog.forgotten_bytes(:padding) == 3
}

test "a full catalog forgets its smallest gap" {
  catalog = catalog_of(2, [(10, 5), (20, 2), (30, 3)])
  expect catalog.spans() == [(30, 3), (10, 5)]
  expect catalog.forgotten_bytes(:padding) == 2 and catalog.forgotten_bytes(:chunk_end) == 0
}

test "a full catalog forgets a new gap that's no larger than its smallest" {
  size = each(1, 2)
  catalog = catalog_of(2, [(10, 5), (20, 2), (30, size)])
  expect catalog.spans() == [(20, 2), (10, 5)] and catalog.forgotten_bytes(:padding) == size
}

test "a catalog keeps just its capacity of the largest gaps, before and after it's cleared" {
  capacity = each(0, 1, 16, 255)
  var catalog = Catalog(u8(capacity))
  for _ in 0..2 {
    // The sizes are 1 to 300, out of order.
    for i in 0..300 {
      catalog.remember(Gap { offset: i * 300, size: i * 7 % 300 + 1, cause: :padding })
    }

    forgotten = 300 - capacity
    expect catalog.gaps().map(gap => Int(gap.size))
      == List.filled_by(capacity, i => forgotten + 1 + i)
    expect catalog.forgotten_bytes(:padding) == forgotten * (forgotten + 1) / 2
    catalog.clear()
    expect catalog.fill(1, 1) is none
  }
}

test "a restored catalog has its gaps in their old order, among small sizes and large" {
  size = each(1, 62, 63, 1 << 40)
  var catalog = catalog_of(3, [(1 << 50, size), (2 << 50, size + 1), (3 << 50, size)])
  var saved_gaps = List<Gap>()
  saved = catalog.save(edit saved_gaps)
  catalog.clear()
  catalog.restore(saved, saved_gaps)
  expect catalog.spans() == [(3 << 50, size), (1 << 50, size), (2 << 50, size + 1)]
}

test "saved catalogs share a list, and each restores its own gaps and forgotten bytes" {
  var catalog = catalog_of(1, [(10, 2), (20, 3)]), saved_gaps = List<Gap>()
  first = catalog.save(edit saved_gaps)
  catalog.remember(Gap { offset: 30, size: 9, cause: :chunk_end })
  second = catalog.save(edit saved_gaps)

  catalog.restore(first, saved_gaps)
  expect catalog.spans() == [(20, 3)] and catalog.forgotten_bytes(:padding) == 2
  catalog.restore(second, saved_gaps)
  expect catalog.gaps() == [Gap { offset: 30, size: 9, cause: :chunk_end }]
  expect catalog.forgotten_bytes(:padding) == 5
}
