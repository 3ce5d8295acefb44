import ./align
import ./font
import ./helpers { Sketch, Small, grid }

const parts = """
  chars o   i   E   ê   g   U+0301 U+0327 ˛  ¯     U+031B U+0304
        ... ... ### ... ... ...    ...    .. ..... .      .
        ... .#. #.. .#. ... ..#    ...    .. ##### #      .
        ... ... #.. ... ... .#.    ...    .. ..... .      .
        ### .#. ##. ### ### ...    .#.    #. ..... .      .
        ### .#. ### ##. ..# ...    ##.    ## ..... .      .
  """

// What the character looks like in a cell that's 5 wide.
fn shown(char: Char, ascent: Int, descent: Int = 0, extra: Str = "") -> Picture? {
  cell = Cell { width: 5, height: ascent + descent, ascent }
  composed = try compose(char, font.parse("{parts}\n{extra}"), cell)
  align.align(composed.drawing, cell).picture
}

fn parts_of(char: Char) -> List<Char>? {
  compose(char, font.parse(parts), Cell { width: 5, height: 9, ascent: 9 })?.parts
}

test "each accent goes in its place" {
  expect shown('ó', 5) == grid("...#. ..#.. ..... .###. .###.")
  expect shown('ǫ', 2, 2) == grid(".###. .###. ..#.. ..##.")
  expect shown('ơ', 2) == grid(".#### .###.")
  expect shown('ȩ', 1, 2, extra: "chars e\n###") == grid(".###. ..#.. .##..")
  expect shown('ọ', 2, 2, extra: "chars .\n#") == grid(".###. .###. ..... ..#..")
  expect shown('ģ', 4, extra: "chars '\n#") == grid("..#.. ..... .###. ...#.")
}

test "Greek letters take breathings, the perispomeni and the iota subscript" {
  greek = "chars α U+0313 U+0314 ~ U+0345\n### # ## ### #"
  expect shown('ἀ', 3, extra: greek) == grid("..#.. ..... .###.")
  expect shown('ἁ', 3, extra: greek) == grid(".##.. ..... .###.")
  expect shown('ᾶ', 3, extra: greek) == grid(".###. ..... .###.")
  expect shown('ᾳ', 1, 2, extra: greek) == grid(".###. ..... ..#..")
}

test "an accent can be wider than its letter, and accents stack" {
  expect shown('ō', 4) == grid("##### ..... .###. .###.")
  expect shown('ṓ', 7) == grid("...#. ..#.. ..... ##### ..... .###. .###.")
}

test "an i loses its dot, but only to an accent above it" {
  expect shown('ī', 4) == grid("##### ..... ..#.. ..#..")
  expect shown('ī', 4, extra: "chars ı\n##.\n.##") == grid("##### ..... .##.. ..##.")
  expect shown('į', 4, 2) == grid("..#.. ..... ..#.. ..#.. .#... .##..")
}

test "in a low cell a capital is shortened, and then the gap is closed" {
  expect shown('Ē', 7) == grid("##### ..... .###. .#... .#... .##.. .###.")
  expect shown('Ē', 6) == grid("##### ..... .###. .#... .##.. .###.")
  expect shown('Ē', 5) == grid("##### .###. .#... .##.. .###.")
}

test "the parts are the best that the font has" {
  expect parts_of('ế') == ['ê', '\u{301}']
  expect parts_of('ō') == ['o', '¯']  // The font's combining macron is blank.
}

test "nothing is composed without its parts, or if it isn't an accented letter" {
  expect parts_of(each('á', 'ö', 'ø', 'x', '≠', '한')) is none
  expect shown('á', 5, extra: "chars a\n.") is none
}

test "with room to spare, the letter and its accent both stay whole" (
  letter: Sketch,
  accent: Sketch,
  descent: Small,
) {
  drawings = Map.of_pairs([
    ('e', Drawing { picture: letter.picture(), descent }),
    ('\u{301}', Drawing { picture: accent.picture(), descent: 0 }),
  ])

  cell = Cell { width: 24, height: 32, ascent: 20 }
  composed = compose('é', drawings, cell) else {
    expect letter.picture().ink_count() == 0 or accent.picture().ink_count() == 0
    return
  }

  plain = align.align(drawings['e'], cell).picture
  accented = align.align(composed.drawing, cell).picture
  expect Picture.traced(24, 32, (x, y) => plain.has_ink(x, y) and accented.has_ink(x, y)) == plain
  expect accented.ink_count() == plain.ink_count() + accent.picture().ink_count()
}
