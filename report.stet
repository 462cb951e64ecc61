// An account of every byte in an arena's region.

import unicode

// The bytes in gaps, by why they were skipped.
pub data GapBytes { padding: Size, chunk_ends: Size }

pub fn GapBytes.total(self) -> Int { @padding + @chunk_ends }

// Each field counts bytes, and the others add up to region_size.
pub data Report {
  region_size: Int,
  requested: Int,

  // Gaps that later requests can still fill.
  remembered: GapBytes,

  // Gaps that the catalog had no room for, which are lost until a release or a rollback.
  forgotten: GapBytes,

  // The chunks' headers.
  bookkeeping: Int,

  // The rest of the open chunk, and everything after the last chunk.
  untouched: Int,
}

pub Report is Shown {
  fn text(self) -> Text {
    rows = [
      row("requested", @requested),
      row("remembered padding", @remembered.padding),
      row("remembered chunk ends", @remembered.chunk_ends),
      row("forgotten padding", @forgotten.padding),
      row("forgotten chunk ends", @forgotten.chunk_ends),
      row("bookkeeping", @bookkeeping),
      row("untouched", @untouched),
      row("bytes in the region", @region_size),
    ]

    unicode.format_table(rows, [:left, :right]).trim_end()
  }
}

fn row(label: Str, bytes: Int) -> List<Text> { [label, bytes.with_commas()] }
