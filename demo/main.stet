// Parses a script into an arena, once with no catalog and once with one, and compares the waste.
// Each word becomes a string of any length, and a strictly aligned record that refers to it.

import gaparena { Arena, Block, Options }

const sample_script = """
  let width = 640
  let height = width * 3 / 4
  draw rectangle at origin with width and height
  """

// A token's record has four 32-bit fields, at these offsets.
const text_offset_field = 0
const text_size_field = 4
const line_field = 8
const next_field = 12

const token_size = 16
const token_alignment = 16

// The region starts with a chunk's header, so no token can be there.
const no_token: u32 = 0

fn add_token(edit arena: Arena, word: Str, line_number: Int) -> Block {
  text = arena.store(word)
  token = arena.allocate(token_size, token_alignment)

  edit fields = arena.bytes(token)
  fields.store_le32(text_offset_field, u32(text.offset))
  fields.store_le32(text_size_field, u32(text.size))
  fields.store_le32(line_field, u32(line_number))
  fields.store_le32(next_field, no_token)
  token
}

// Links the script's tokens into a list, and returns the first.
fn parse(edit arena: Arena, script: Str) -> Block? {
  var first: Block? = none, last: Block? = none
  for index, line in script.lines() {
    for word in line.words() {
      token = add_token(edit arena, word, index + 1)
      if last is some(previous) {
        arena.bytes(previous).store_le32(next_field, u32(token.offset))
      } else {
        first = token
      }

      last = token
    }
  }

  first
}

fn read_line(arena: Arena, first: Block?, line_number: Int) -> Text {
  var words = List<Text>(), current = first
  while current is some(token) {
    fields = arena.bytes(token)
    if fields.load_le32(line_field) == line_number {
      text = Block {
        offset: fields.load_le32(text_offset_field),
        size: fields.load_le32(text_size_field),
      }

      words.push(arena.bytes(text).utf8_lossy())
    }

    next = fields.load_le32(next_field)
    current = if next == no_token { none } else { Block { offset: next, size: token_size } }
  }

  words.join(" ")
}

fn main() {
  script = "{sample_script}\n".repeat(1000)
  for max_gaps in [0, 16] {
    var arena = Arena(1 << 20, Options { max_gaps: u8(max_gaps) })
    first = parse(edit arena, script)
    report = arena.report()
    used = report.region_size - report.untouched

    Console.print("Remembering {max_gaps} gaps, the script takes {used.with_commas()} bytes.")
    Console.print("Its last line reads back as: {read_line(arena, first, 3000)}")
    Console.print("{report}\n")
  }
}
