import ./grids

test "the baseline centers the ASCII grids, whatever else the font has" {
  drawings = grids.parse("descent 1\nchars a\n#\n#\n#\nchars é\n#\n#\n#\n#\n#\n#\n#")
  expect Cell.centered_on(drawings, CellSize { width: 1, height: 3 }).ascent == 2
  expect Cell.centered_on(drawings, CellSize { width: 1, height: 7 }).ascent == 4
  expect Cell.centered_on(grids.parse("chars é\n#"), CellSize { width: 1, height: 3 }).ascent == 2
}

test "ink that overhangs its grid doesn't move the baseline" {
  var drawings = grids.parse("descent 1\nchars a\n#\n#\n#\n#\n#")
  drawings['a'].margins = each(font.Margins { top: 2 }, font.Margins { top: 3, bottom: 1 })
  expect Cell.centered_on(drawings, CellSize { width: 1, height: 3 }).ascent == 2
}
