// Writes the glyph table and the lookup table as a kernel reads them. README.md gives the layouts.
import ./cell { Cell }
import ./packing { Packing }
import ./picture { Picture }
import ./source { code_point }

// How many bytes a kernel steps over for each row.
pub spec fn stride(cell: Cell) -> Int { (cell.width + 7) / 8 }

// Whether a kernel lights pixel (x, y) of the glyph that starts at byte `start`.
spec fn is_lit(bytes: [u8], start: Int, cell: Cell, x: Int, y: Int) -> Bool {
  bytes.get(start + y * stride(cell) + x / 8) is some(byte) and has_bit(byte, x % 8)
}

// Bits are counted from the highest.
spec fn has_bit(byte: u8, bit: Int) -> Bool { 0 <= bit < 8 and (byte >> (7 - bit)) & 1 == 1 }

// Whether the glyph at byte `start` has this picture's pixels, with its padding blank.
spec fn is_bitmap_at(bytes: [u8], start: Int, cell: Cell, held: Picture?) -> Bool {
  every y in 0..cell.height {
    every x in 0..8 * stride(cell) {
      is_lit(bytes, start, cell, x, y) == (held is some(picture) and picture.is_inked(x, y))
    }
  }
}

// Whether a kernel draws this picture from a slot of glyphs.bin. None stands for a blank.
pub spec fn draws(glyph_file: [u8], slot: Int, cell: Cell, held: Picture?) -> Bool {
  opaque
  is_bitmap_at(glyph_file, slot * (cell.height * stride(cell)), cell, held)
}

fn row_bytes(cell: Cell) -> Int {
  claim result == stride(cell)

  cell.width.ceil_div(8)
}

// The eight pixels from (left, y) rightward, with the leftmost in the highest bit.
fn eight_pixels(picture: Picture, left: Int, y: Int) -> u8 {
  claim every bit in 0..8 { has_bit(result, bit) == picture.is_inked(left + bit, y) }

  var byte: u8 = 0
  for bit in 0..8 {
    if picture.has_ink(left + bit, y) { byte |= u8(0x80) >> bit }
  }

  byte
}

// Each row takes whole bytes. An empty slot is blank.
fn bitmap(held: Picture?, cell: Cell) -> List<u8> {
  claim result.size == cell.height * stride(cell) and is_bitmap_at(result, 0, cell, held)

  width = row_bytes(cell)
  picture = held else return List.filled(cell.height * width, u8(0))
  List.filled_by(cell.height * width, at => eight_pixels(picture, at % width * 8, at / width))
}

pub fn glyph_table(packing: Packing, cell: Cell) -> List<u8> {
  claim result.size == packing.slots.pictures.size * (cell.height * stride(cell))
  claim every slot, held in packing.slots.pictures { draws(result, slot, cell, held) }

  var bytes = List<u8>()
  for slot, held in packing.slots.pictures {
    invariant bytes.size == slot * (cell.height * stride(cell))
    invariant every done in 0..slot { draws(bytes, done, cell, packing.slots.pictures[done]) }

    glyph = bitmap(held, cell)
    prove every done in 0..slot {
      draws(bytes + glyph, done, cell, packing.slots.pictures[done])
    } by {
      earlier_glyph_stays(bytes, glyph, done, slot, cell, packing.slots.pictures[done])
    }

    bytes.append(glyph)
  }

  bytes
}

proof fn earlier_glyph_stays(
  bytes: [u8],
  more: [u8],
  slot: Int,
  count: Int,
  cell: Cell,
  held: Picture?,
) {
  require 0 <= slot < count, bytes.size == count * (cell.height * stride(cell))
  require draws(bytes, slot, cell, held)
  claim draws(bytes + more, slot, cell, held)
}

// The 32-bit words of lookup.bin are a count, the replacement's slot, and then the rows.
spec fn word(lookup: [u8], at: Int) -> Int {
  if 0 <= at and 4 * at + 4 <= lookup.size { Int(lookup.le32(4 * at) else 0) } else { -1 }
}

spec fn row_count(lookup: [u8]) -> Int { word(lookup, 0) }
spec fn code_in_row(lookup: [u8], row: Int) -> Int { word(lookup, 2 + 2 * row) }
spec fn slot_in_row(lookup: [u8], row: Int) -> Int { word(lookup, 3 + 2 * row) }

// Whether the file has as many rows as it says, in the order that a binary search needs.
pub spec fn is_searchable(lookup: [u8]) -> Bool {
  lookup.size == 8 + 8 * row_count(lookup) and every later in 0..row_count(lookup) {
    every earlier in 0..later { code_in_row(lookup, earlier) < code_in_row(lookup, later) }
  }
}

// The slot that a kernel finds in lookup.bin for a code point.
pub spec fn found_slot(lookup: [u8], code: Int) -> Int {
  opaque
  row = range_list(0, row_count(lookup)).find_where(row => code_in_row(lookup, row) == code)
    else return word(lookup, 1)
  slot_in_row(lookup, row)
}

// Whether the rows are in order, and give each character its slot or leave it to the replacement.
spec fn are_rows_for(rows: [(Char, Size)], packing: Packing) -> Bool {
  (every later in 0..rows.size {
    every earlier in 0..later { rows[earlier].0 < rows[later].0 }
  })
    and (every row in rows {
      packing.entries.has(row.0) and packing.slot_of(row.0) == row.1
    })
    and every char, entry in packing.entries {
      entry.slot == packing.replacement_slot or rows.has((char, entry.slot))
    }
}

// Each character and its slot, in order of code point. Those that only fall back on the replacement
// are left out, since a failed search gives the same answer, and a large font has thousands.
fn lookup_rows(packing: Packing) -> List<(Char, Size)> {
  claim are_rows_for(result, packing)

  packing.entries
    .filter_map((char, entry) => {
      if entry.stand_in is not none and entry.slot == packing.replacement_slot { return none }
      (char, entry.slot)
    })
    .sorted()
}

pub fn lookup_table(packing: Packing) -> List<u8> {
  claim is_searchable(result)
  claim every char: Char { found_slot(result, Int(char)) == packing.slot_of(char) }
  claim every code: u32 {
    if Char.of(code) is none { found_slot(result, code) == packing.replacement_slot }
  }

  rows = lookup_rows(packing)
  var bytes = List<u8>()
  bytes.put_le32(u32(rows.size))
  bytes.put_le32(u32(packing.replacement_slot))
  for at, (char, slot) in rows {
    invariant bytes.size == 8 + 8 * at
    invariant row_count(bytes) == rows.size and word(bytes, 1) == packing.replacement_slot
    invariant every row in 0..at {
      code_in_row(bytes, row) == Int(rows[row].0) and slot_in_row(bytes, row) == rows[row].1
    }

    bytes.put_le32(u32(Int(char)))
    bytes.put_le32(u32(slot))
  }

  bytes
}

pub fn c_header(packing: Packing, cell: Cell) -> Text {
  owners = packing.owners()
  var glyph_lines = List<Text>()
  for slot, held in packing.slots.pictures {
    bytes = bitmap(held, cell).map(byte => "0x{byte.hex(2)}").join(",")
    name = owners[slot].first().map(char => code_point(char)) else "empty"
    glyph_lines.push("  \{{bytes}}, /* {slot}: {name} */")
  }

  lookup_lines = lookup_rows(packing).map(((char, slot)) => "  \{0x{Int(char).hex(4)}, {slot}},")
  """
    /* Written by bigfont. */
    #ifndef BIGFONT_H
    #define BIGFONT_H
    #include <stdint.h>

    #define FONT_WIDTH {cell.width}
    #define FONT_HEIGHT {cell.height}
    #define FONT_ROW_BYTES {row_bytes(cell)}
    #define FONT_SLOTS {packing.slots.pictures.size}
    #define FONT_LOOKUP_SIZE {lookup_lines.size}
    #define FONT_REPLACEMENT_SLOT {packing.replacement_slot}

    /* Rows run from the top, and the leftmost pixel of each is in the highest bit. */
    static const uint8_t font_glyphs[FONT_SLOTS][FONT_HEIGHT * FONT_ROW_BYTES] = \{
    {glyph_lines.join("\n")}
    };

    static const struct \{ uint32_t code; uint16_t slot; } font_lookup[FONT_LOOKUP_SIZE] = \{
    {lookup_lines.join("\n")}
    };

    /* Returns the slot to show for any code point. */
    static inline uint16_t font_slot(uint32_t code) \{
      uint32_t low = 0, high = FONT_LOOKUP_SIZE;
      while (low < high) \{
        uint32_t middle = low + (high - low) / 2;
        if (font_lookup[middle].code == code) return font_lookup[middle].slot;
        if (font_lookup[middle].code < code) low = middle + 1; else high = middle;
      }
      return FONT_REPLACEMENT_SLOT;
    }

    #endif

    """
}
