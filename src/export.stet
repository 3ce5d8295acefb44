// Writes the glyph table and the lookup table as a kernel reads them. README.md gives the layouts.
import ./cell { Cell }
import ./packing { Packing }
import ./picture { Picture }
import ./source { code_point }

fn row_bytes(cell: Cell) -> Int { cell.width.ceil_div(8) }

// Each row takes whole bytes, with its leftmost pixel in the highest bit. An empty slot is blank.
fn bitmap(held: Picture?, cell: Cell) -> List<u8> {
  var bytes = List.filled(cell.height * row_bytes(cell), u8(0))
  picture = held else return bytes
  for y in 0..cell.height {
    for x in 0..cell.width {
      if picture.has_ink(x, y) { bytes[y * row_bytes(cell) + x / 8] |= u8(0x80) >> (x % 8) }
    }
  }

  bytes
}

pub fn glyph_table(packing: Packing, cell: Cell) -> List<u8> {
  packing.slots.pictures.flat_map(held => bitmap(held, cell))
}

// Each character and its slot, in order of code point. Those that only fall back on the replacement
// are left out, since a failed search gives the same answer, and a large font has thousands.
fn lookup_rows(packing: Packing) -> List<(Char, Size)> {
  packing.entries
    .filter_map((char, entry) => {
      if entry.stand_in is not none and entry.slot == packing.replacement_slot { return none }
      (char, entry.slot)
    })
    .sorted()
}

pub fn lookup_table(packing: Packing) -> List<u8> {
  rows = lookup_rows(packing)
  var bytes = List<u8>()
  bytes.put_le32(u32(rows.size))
  bytes.put_le32(u32(packing.replacement_slot))
  for (char, slot) in rows {
    bytes.put_le32(u32(Int(char)))
    bytes.put_le32(u32(slot))
  }

  bytes
}

pub fn c_header(packing: Packing, cell: Cell) -> Text {
  owners = packing.owners()
  var glyph_lines = List<Text>()
  for slot, held in packing.slots.pictures {
    bytes = bitmap(held, cell).map(byte => "0x{byte.hex(2)}").join(",")
    name = owners[slot].first().map(char => code_point(char)) else "empty"
    glyph_lines.push("  \{{bytes}}, /* {slot}: {name} */")
  }

  lookup_lines = lookup_rows(packing).map(((char, slot)) => "  \{0x{Int(char).hex(4)}, {slot}},")
  """
    /* Written by bigfont. */
    #ifndef BIGFONT_H
    #define BIGFONT_H
    #include <stdint.h>

    #define FONT_WIDTH {cell.width}
    #define FONT_HEIGHT {cell.height}
    #define FONT_ROW_BYTES {row_bytes(cell)}
    #define FONT_SLOTS {packing.slots.pictures.size}
    #define FONT_LOOKUP_SIZE {lookup_lines.size}
    #define FONT_REPLACEMENT_SLOT {packing.replacement_slot}

    /* Rows run from the top, and the leftmost pixel of each is in the highest bit. */
    static const uint8_t font_glyphs[FONT_SLOTS][FONT_HEIGHT * FONT_ROW_BYTES] = \{
    {glyph_lines.join("\n")}
    };

    static const struct \{ uint32_t code; uint16_t slot; } font_lookup[FONT_LOOKUP_SIZE] = \{
    {lookup_lines.join("\n")}
    };

    /* Returns the slot to show for any code point. */
    static inline uint16_t font_slot(uint32_t code) \{
      uint32_t low = 0, high = FONT_LOOKUP_SIZE;
      while (low < high) \{
        uint32_t middle = low + (high - low) / 2;
        if (font_lookup[middle].code == code) return font_lookup[middle].slot;
        if (font_lookup[middle].code < code) low = middle + 1; else high = middle;
      }
      return FONT_REPLACEMENT_SLOT;
    }

    #endif

    """
}
