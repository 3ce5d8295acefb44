import ./font { Drawing, Margins }
import ./grids
import ./helpers { Sketch, Small, grid }

const small = Cell { width: 3, height: 3, ascent: 3 }

fn filled(main: Str, fills: [Str], cell: Cell = small) -> Glyphs {
  collect(grids.parse(main), fills.map(text => Fill { name: "", font: grids.parse(text) }), cell)
}

test "a character comes from the first font that draws it" {
  found = filled("chars a\n#..", ["chars a b\n.#. .#.", "chars a b c\n..# ..# ..#"])
  expect ['a', 'b', 'c'].map(char => (found[char].origin, found[char].picture.row_text(2)))
    == [(:main, "#.."), (:fill(0), ".#."), (:fill(1), "..#")]
}

test "a font that can compose a letter comes before a later one that draws it" {
  expect filled("chars n ~\n# #", ["chars ñ\n###"])['ñ'].origin == :main
  glyph = filled("chars n\n#", ["chars n ~\n### ##.", "chars ñ\n#"])['ñ']
  expect glyph.origin == :fill(0) and glyph.picture == grid("##. ... ###")
}

test "a letter and its accent never come from different fonts" {
  expect not filled("chars n\n#", ["chars ~\n#"]).has('ñ')
  expect not filled("chars ~\n#", ["chars n\n#"]).has('ñ')
  expect not filled("", ["chars n\n#", "chars ~\n#"]).has('ñ')
}

test "a fill font's character is passed over if it would be clipped, but not if it's only nudged" {
  found = filled("chars m\n####", ["chars m w 漢 j\n# #### #### ##...", "chars w\n#"])
  expect found['m'].origin == :main and found['m'].clipped_count() == 1
  expect found['w'].origin == :fill(1) and not found.has('漢')
  expect found['j'].picture == grid("... ... ##.")
}

test "a composed letter that would be clipped is passed over too" {
  found = filled("", ["chars n\n#.\n.#\n#.\nchars ~\n#", "chars ñ\n#"])
  expect found['n'].origin == :fill(0) and found['ñ'].origin == :fill(1)
}

test "a font composes as if it lacked what's passed over" {
  expect filled("", ["chars n ~ ñ\n# # ####"])['ñ'].recipe?.parts == ['n', '~']
  expect filled("", ["chars n ~ U+0303\n# # ####"])['ñ'].recipe?.parts == ['n', '~']
}

test "a fill font's line is resized, and isn't passed over for its overhang" {
  line = Drawing { picture: grid("#######"), descent: 0, margins: Margins { sides: 1 } }
  glyph = collect(Map(), [Fill { name: "", font: Map.of_pairs([('─', line)]) }], small)['─']
  expect glyph.picture == grid("### ### ###") and glyph.clipped_count() == 2
}

type Related = Char where it is 'e' | 'é' | 'ê' | 'ế' | '^' | '\u{301}' | '─'

fn font_of(sketches: [(Related, Sketch)]) -> Font {
  Map.of(
    sketches,
    ((char, sketch)) => (Char(char), Drawing { picture: sketch.picture(), descent: 1 }),
  )
}

test "another fill font only adds characters, and none of its letters is clipped" (
  main: List<(Related, Sketch)>,
  first: List<(Related, Sketch)>,
  second: List<(Related, Sketch)>,
  width: Small,
  height: Small,
) {
  cell = Cell { width, height: 2 * height, ascent: 2 * height - 1 }
  fills = [Fill { name: "", font: font_of(first) }, Fill { name: "", font: font_of(second) }]
  before = collect(font_of(main), fills[..1], cell)
  after = collect(font_of(main), fills, cell)
  for char, glyph in before { expect after[char] == glyph }
  for char, glyph in after {
    expect before.has(char) == (glyph.origin is :main | :fill(0))
    expect glyph.origin == :main or char == '─' or glyph.clipped_count() == 0
  }
}
