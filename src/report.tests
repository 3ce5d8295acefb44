import ./font
import ./glyphs as glyph_set
import ./packing { Request }
import ./samples

const drawn = """
  chars ?   n   U+043F ~   W     x   y   z   !
        ##. ... ...    ... ##.## #.. .#. ..# ...
        .#. ##. ##.    .## .###. ... ... ... ...
  descent 1
  chars _   █
        ### #
  """

const expected = """
  Slots: 6 of 6 filled
  Characters: 7 shown (1 composed, 1 clipped), 8 substituted
  Samples: 13 printed, 4 substituted
  Cell: 3x3, with a descent of 0
  Replacement: U+003F ?, which any unknown character also shows

  == Substituted, and in the samples ==
  U+2603 ☃ -> U+003F ? (not in the font, printed 2 times)
  U+0021 ! -> U+003F ? (no slot, printed 1 time)
  U+0144 ń -> U+006E n (not in the font, printed 1 time)

  == Clipped pixels, marked x ==
  U+0057 W lost 2 pixels
    x#.#x
    .###.

  == Nudged into the cell ==
  U+005F _ moved 1 up

  == Lines resized ==
  U+2588 █ was 1x1

  == Composed ==
  U+00F1 ñ = U+006E n + U+007E ~

  == Shared slots ==
  0x02: U+006E n, U+043F п

  == Substituted, and not in the samples ==
  U+0078..U+007A -> U+003F ?
  U+007E ~ -> U+003F ?
  U+1EF9 ỹ -> U+003F ?

  == The table ==
  0x00     0x01     0x02     0x03     0x04     0x05
  U+2588   U+003F   U+006E   U+005F   U+00F1   U+0057
  ###      ...      ...      ...      ##.      ...
  ###      ##.      ...      ...      ...      #.#
  ###      .#.      ##.      ###      ##.      ###

  """

test "the report tells of every kind of change" {
  cell = Cell { width: 3, height: 3, ascent: 3 }
  glyphs = glyph_set.collect(font.parse(drawn), cell)
  var usage = Map<Char, Int>()
  samples.count_line(edit usage, "nnпWW__ññ☃☃ń!", 1)
  packed =
    packing.pack(glyphs, Request { slot_count: 6, required: Map(), usage, replacements: ['?'] })
  expect write(packed, glyphs, usage, cell) == expected
}

// The report for a table with room for everything.
fn report_on(glyphs: Glyphs, cell: Cell) -> Text {
  request = Request { slot_count: 16, required: Map(), usage: Map(), replacements: ['?'] }
  write(packing.pack(glyphs, request), glyphs, Map(), cell)
}

test "a letter that lost a row to its accent is reported" {
  cell = Cell { width: 3, height: 6, ascent: 6 }
  drawings = font.parse("chars O\n###\n#.#\n#.#\n#.#\n###\nchars ? U+0308\n# #.#")
  expect report_on(glyph_set.collect(drawings, cell), cell)
    .contains("\nU+00D6 Ö = U+004F O + U+0308, shortened by 1 row\n")
}

test "an empty section says so" {
  var text = ""
  add_section(edit text, "Composed", [])
  expect text == "\n== Composed ==\nNone.\n"
}
