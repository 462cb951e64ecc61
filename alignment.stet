// Alignments, which are measured from the start of the region.

pub type Alignment = Int where it.is_power_of_two()

// Adding any alignment to one of these still fits in an Int.
type Offset = Int where 0 <= it < 1 << 62

// The first multiple of the alignment that's at or after an offset.
pub spec fn next_aligned(offset: Int, alignment: Int) -> Int {
  opaque

  require alignment > 0
  claim result % alignment == 0 and offset <= result < offset + alignment

  offset + (-offset).floor_mod(alignment)
}

// Returns how many bytes lie between an offset and the next multiple of the alignment.
pub inline fn padding_at(offset: Offset, alignment: Alignment) -> Int {
  claim 0 <= result < alignment
  claim (offset + result) % alignment == 0
  claim offset + result == next_aligned(offset, alignment)

  // The prover knows the usual way to round up, which takes more instructions.
  mask = alignment - 1
  prove offset + (-offset & mask) == (offset + mask) & ~mask by bits
  -offset & mask
}

test padding_at {
  0, 8       => 0
  13, 1      => 0
  13, 8      => 3
  16, 16     => 0
  1, 1 << 62 => 0x3fff_ffff_ffff_ffff
}
