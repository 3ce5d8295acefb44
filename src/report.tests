import ./font { Drawing, Font, Margins }
import ./glyphs as glyph_set
import ./grids
import ./helpers { Sketch, Small, grid }
import ./packing { Request }
import ./samples
import ./slots { SlotCount, SlotRange }

// Fits and packs the font, and returns the report. The default table has room for everything.
fn report_on(
  drawings: Font,
  cell: Cell,
  slot_count: SlotCount = 16,
  sample: Str = "",
  reserved: [(Size, Size)] = [],
) -> Text {
  var usage = Map<Char, Int>()
  samples.count_line(edit usage, sample, 1)
  request = Request {
    slot_count,
    reserved: reserved.map(((first, last)) => SlotRange { first, last }),
    required: Map(),
    usage,
    replacements: ['?'],
  }

  glyphs = glyph_set.collect(drawings, cell)
  write(packing.pack(glyphs, request), glyphs, usage, cell)
}

const drawn = """
  chars ?   n   U+043F ~   W     x   y   z   !
        ##. ... ...    ... ##.## #.. .#. ..# ...
        .#. ##. ##.    .## .###. ... ... ... ...
  descent 1
  chars _   █
        ### #
  """

const expected = """
  Slots: 6 of 6 filled
  Characters: 7 shown (1 composed, 1 clipped), 8 substituted
  Samples: 13 printed, 4 substituted
  Cell: 3x3, with a descent of 0
  Replacement: U+003F ?, which any unknown character also shows

  == Substituted, and in the samples ==
  U+2603 ☃ -> U+003F ? (not in the font, printed 2 times)
  U+0021 ! -> U+003F ? (no slot, printed 1 time)
  U+0144 ń -> U+006E n (not in the font, printed 1 time)

  == Clipped pixels, marked x ==
  U+0057 W lost 2 pixels
    x#.#x
    .###.

  == Nudged into the cell ==
  U+005F _ moved 1 up

  == Lines resized ==
  U+2588 █ was 1x1

  == Composed ==
  U+00F1 ñ = U+006E n + U+007E ~

  == Shared slots ==
  0x02: U+006E n, U+043F п

  == Substituted, and not in the samples ==
  U+0078..U+007A -> U+003F ?
  U+007E ~ -> U+003F ?
  U+1EF9 ỹ -> U+003F ?

  == The table ==
  0x00     0x01     0x02     0x03     0x04     0x05
  U+2588   U+003F   U+006E   U+005F   U+00F1   U+0057
  ###      ...      ...      ...      ##.      ...
  ###      ##.      ...      ...      ...      #.#
  ###      .#.      ##.      ###      ##.      ###

  """

test "the report tells of every kind of change" {
  cell = Cell { width: 3, height: 3, ascent: 3 }
  expect report_on(grids.parse(drawn), cell, slot_count: 6, sample: "nnпWW__ññ☃☃ń!") == expected
}

test "a letter that lost a row to its accent is reported" {
  cell = Cell { width: 3, height: 6, ascent: 6 }
  drawings = grids.parse("chars O\n###\n#.#\n#.#\n#.#\n###\nchars ? U+0308\n# #.#")
  expect report_on(drawings, cell).contains("\nU+00D6 Ö = U+004F O + U+0308, shortened by 1 row\n")
}

// The proofs cover what's cut from a composed drawing. This covers what's cut to make it.
test "a composed letter has all the ink of its parts, or the report says how many rows it lost" (
  sketch: Sketch,
  stretch: Small,
  accent: Sketch,
  ascent: Small,
) {
  // Stretching repeats rows, as the stems of a real letter do.
  rough = sketch.picture()
  letter =
    Picture.traced(rough.width, rough.height * stretch, (x, y) => { rough.has_ink(x, y / stretch) })

  letter_ink = letter.ink_bounds() else return
  accent_ink = accent.picture().ink_bounds() else return
  drawings = Map.of_pairs([
    ('?', Drawing { picture: letter, descent: 0 }),
    ('e', Drawing { picture: letter, descent: 0 }),
    ('\u{301}', Drawing { picture: accent.picture(), descent: 0 }),
  ])

  cell = Cell { width: 8, height: 4 * ascent, ascent: 4 * ascent }
  composed = glyph_set.collect(drawings, cell)['é'].drawing.picture
  gap = if composed.row_has_ink(accent_ink.rows.size()) { 0 } else { 1 }
  lost = accent_ink.rows.size() + gap + letter_ink.rows.size() - composed.height
  if lost == 0 {
    expect composed.ink_count() == letter.ink_count() + accent.picture().ink_count()
  }

  loss = if lost == 0 { "" } else { ", shortened by {lost.with_noun("row", "rows")}" }
  expect report_on(drawings, cell).contains("\nU+00E9 é = U+0065 e + U+0301{loss}\n")
}

test "a line's overhang is counted and marked as clipped, and its old size is its grid's" {
  drawings = Map.of_pairs([
    ('?', Drawing { picture: grid("#"), descent: 0 }),
    (
      '─',
      Drawing { picture: grid("...# ####"), descent: 0, margins: Margins { sides: 1, top: 1 } },
    ),
  ])

  cell = Cell { width: 3, height: 1, ascent: 1 }
  text = report_on(drawings, cell)
  expect text.contains("\nCharacters: 2 shown (0 composed, 1 clipped), 0 substituted\n")
  expect text.contains("\nU+2500 ─ lost 3 pixels\n  ...x\n  x##x\n")
  expect text.contains("\nU+2500 ─ was 2x1\n")
}

test "a fill font's name can't break its line" {
  cell = Cell { width: 1, height: 1, ascent: 1 }
  fills = [Fill { name: "a\nb", font: grids.parse("chars ?\n#") }]
  glyph = filling.collect(Map(), fills, cell)['?']
  expect filling_of('?', glyph, fills) == "U+003F ? from a\u{fffd}b"
}

test "reserved slots are counted once, and listed in order with neighbors joined" {
  text = report_on(
    grids.parse("chars ?\n#"),
    Cell { width: 1, height: 1, ascent: 1 },
    slot_count: 300,
    reserved: [(299, 299), (8, 12), (0, 9), (15, 15), (13, 13), (15, 15), (255, 256)],
  )

  expect text.starts_with("Slots: 1 of 300 filled, 18 reserved\nCharacters: ")
  expect text.contains("\n\n== Reserved slots ==\n0x00..0x0D\n0x0F\n0xFF..0x100\n0x12B\n\n")
  expect text.ends_with("\n== The table ==\n0x0E\nU+003F\n#\n")
}

test "an empty section says so" {
  var text = ""
  add_section(edit text, "Composed", [])
  expect text == "\n== Composed ==\nNone.\n"
}
