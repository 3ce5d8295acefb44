import ./glyphs
import ./grids
import ./packing { Request }

const wide_cell = Cell { width: 9, height: 2, ascent: 2 }

// The table is empty, a, empty, ?. Then á falls back on a, and ☃ on the replacement.
fn example() -> Packing {
  drawings = grids.parse("chars ? a\n#.......# .#.......\n......... ########.")
  request = Request {
    slot_count: 4,
    required: Map.of_pairs([('?', Size(3)), ('a', 1)]),
    usage: Map.of_pairs([('☃', 1), ('á', 1)]),
    replacements: ['?'],
  }

  packing.pack(glyphs.collect(drawings, wide_cell), request)
}

test "a row is padded to whole bytes, and an empty slot is blank" {
  expect glyph_table(example(), wide_cell)
    == [0, 0, 0, 0, 0x40, 0, 0xff, 0, 0, 0, 0, 0, 0x80, 0x80, 0, 0]
}

test "the lookup is sorted, and leaves out what falls back on the replacement" {
  bytes = lookup_table(example())
  expect bytes.chunks(4).map(word => word.le32(0) else panic("a whole word"))
    == [3, 3, 0x3f, 3, 0x61, 1, 0xe1, 1]
}

test "the header has the same tables" {
  header = c_header(example(), wide_cell)
  expect header.contains("\n  \{0x40,0x00,0xff,0x00}, /* 1: U+0061 */\n")
  expect header.contains("\n  \{0x003f, 3},\n  \{0x0061, 1},\n  \{0x00e1, 1},\n};")
}
