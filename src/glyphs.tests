import ./font
import ./helpers { grid }

fn collected(text: Str) -> Glyphs {
  collect(font.parse(text), Cell { width: 3, height: 3, ascent: 3 })
}

test "the same grid is centered as a hyphen, and stretched as a line" {
  glyphs = collected("chars - ─\n. .\n# #\n. .")
  expect glyphs['-'].picture == grid("... .#. ...") and glyphs['-'].joins == Edges {}
  expect glyphs['─'].picture == grid("... ### ...")
  expect glyphs['─'].joins == Edges { left: true, right: true }
}

test "only the letters that the font lacks are composed" {
  glyphs = collected("chars n ñ ~\n### #.# ###")
  expect glyphs.keys().sorted() == ['n', '~', 'ñ']
  expect glyphs['ñ'].parts.is_empty() and glyphs['ñ'].picture == grid("... ... #.#")

  composed = collected("chars n ~\n### ###")
  expect composed['ñ'].parts == ['n', '~'] and composed['ñ'].picture == grid("### ... ###")
}

test "a glyph knows how many pixels it lost" {
  expect collected("chars m\n#####")['m'].clipped_count() == 2
}
