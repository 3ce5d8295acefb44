import unicode
import ./font { Margins }
import ./grids
import ./helpers { grid }

fn collected(text: Str) -> Glyphs {
  collect(grids.parse(text), Cell { width: 3, height: 3, ascent: 3 })
}

test "the same grid is centered as a hyphen, and stretched as a line" {
  glyphs = collected("chars - ─\n. .\n# #\n. .")
  expect glyphs['-'].picture == grid("... .#. ...") and glyphs['-'].joins == Edges {}
  expect glyphs['─'].picture == grid("... ### ...")
  expect glyphs['─'].joins == Edges { left: true, right: true }
}

test "only the letters that the font lacks are composed" {
  glyphs = collected("chars n ñ ~\n### #.# ###")
  expect glyphs.keys().sorted() == ['n', '~', 'ñ']
  expect not glyphs['ñ'].is_composed() and glyphs['ñ'].picture == grid("... ... #.#")

  composed = collected("chars n ~\n### ###")
  expect composed['ñ'].recipe?.parts == ['n', '~'] and composed['ñ'].picture == grid("### ... ###")
}

test "a glyph knows how many pixels it lost" {
  expect collected("chars m\n#####")['m'].clipped_count() == 2
}

test "a letter keeps the ink that overhangs its grid, and a line loses it" {
  drawing = Drawing {
    picture: grid("##. .#. .#."),
    descent: 1,
    margins: Margins { sides: 1, bottom: 1 },
  }

  glyphs =
    collect(Map.of_pairs([('j', drawing), ('│', drawing)]), Cell { width: 3, height: 4, ascent: 3 })
  expect glyphs['j'].picture == grid("... ##. .#. .#.") and glyphs['j'].clipped_count() == 0
  expect glyphs['│'].picture == grid("### ### ### ###")
  expect glyphs['│'].clipped == grid("#.. ... .#.")
}

test "a line whose grid has no rows is all overhang" {
  char = each('─', '█', '▒')
  drawing = Drawing { picture: grid("##"), descent: 0, margins: Margins { top: 1 } }
  glyph = collect(Map.of_pairs([(char, drawing)]), Cell { width: 3, height: 1, ascent: 1 })[char]
  expect glyph.picture == grid("...") and glyph.clipped_count() == 2
}

test "every Latin, Greek or Cyrillic letter that Unicode splits is composed from its parts" {
  dot = Drawing { picture: grid("#"), descent: 0 }
  var accented = List<Char>(), parts = Map<Char, Drawing>()
  for code in u32(0)..=0x10ffff {
    char = Char.of(code) else continue
    if unicode.script(char) is not :latin | :greek | :cyrillic { continue }
    split = unicode.nfd("{char}").char_list()
    if not unicode.is_letter(char) or split.size == 1 { continue }
    accented.push(char)
    for part in split { parts[part] = dot }
  }

  parts['\u{312}'] = dot  // ģ has this turned comma in place of its cedilla.
  glyphs = collect(parts, Cell { width: 3, height: 9, ascent: 7 })
  expect accented.size > 700
  expect accented.filter(char => not glyphs.has(char)) == []
  for char in accented {
    expect glyphs[char].picture.ink_count() == unicode.nfd("{char}").char_count()
  }
}
