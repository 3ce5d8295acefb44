import ./align
import ./grids
import ./helpers { Sketch, Small, grid }

const parts = """
  chars o   i   E   ê   g   U+0301 U+0327 ˛  ¯     U+031B U+0304
        ... ... ### ... ... ...    ...    .. ..... .      .
        ... .#. #.. .#. ... ..#    ...    .. ##### #      .
        ... ... #.. ... ... .#.    ...    .. ..... .      .
        ### .#. ##. ### ### ...    .#.    #. ..... .      .
        ### .#. ### ##. ..# ...    ##.    ## ..... .      .
  """

// What the character looks like in a cell that's 5 wide.
fn shown(char: Char, ascent: Int, descent: Int = 0, extra: Str = "") -> Picture? {
  cell = Cell { width: 5, height: ascent + descent, ascent }
  composed = try compose(char, grids.parse("{parts}\n{extra}"), cell)
  align.align(composed.drawing, cell).picture
}

fn parts_of(char: Char) -> List<Char>? {
  compose(char, grids.parse(parts), Cell { width: 5, height: 9, ascent: 9 })?.recipe.parts
}

test "each accent goes in its place" {
  expect shown('ó', 5) == grid("...#. ..#.. ..... .###. .###.")
  expect shown('ǫ', 2, 2) == grid(".###. .###. ..#.. ..##.")
  expect shown('ơ', 2) == grid(".#### .###.")
  expect shown('ȩ', 1, 2, extra: "chars e\n###") == grid(".###. ..#.. .##..")
  expect shown('ọ', 2, 2, extra: "chars .\n#") == grid(".###. .###. ..... ..#..")
  expect shown('ģ', 4, extra: "chars '\n#") == grid("..#.. ..... .###. ...#.")
}

test "Greek letters take breathings, the perispomeni and the iota subscript" {
  greek = "chars α U+0313 U+0314 ~ U+0345\n### # ## ### #"
  expect shown('ἀ', 3, extra: greek) == grid("..#.. ..... .###.")
  expect shown('ἁ', 3, extra: greek) == grid(".##.. ..... .###.")
  expect shown('ᾶ', 3, extra: greek) == grid(".###. ..... .###.")
  expect shown('ᾳ', 1, 2, extra: greek) == grid(".###. ..... ..#..")
}

test "an accent can be wider than its letter, and accents stack" {
  expect shown('ō', 4) == grid("##### ..... .###. .###.")
  expect shown('ṓ', 7) == grid("...#. ..#.. ..... ##### ..... .###. .###.")
}

test "an i loses its dot, but only to an accent above it" {
  expect shown('ī', 4) == grid("##### ..... ..#.. ..#..")
  expect shown('ī', 4, extra: "chars ı\n##.\n.##") == grid("##### ..... .##.. ..##.")
  expect shown('į', 4, 2) == grid("..#.. ..... ..#.. ..#.. .#... .##..")
}

test "in a low cell a capital is shortened, and then the gap is closed" {
  expect shown('Ē', 7) == grid("##### ..... .###. .#... .#... .##.. .###.")
  expect shown('Ē', 6) == grid("##### ..... .###. .#... .##.. .###.")
  expect shown('Ē', 5) == grid("##### .###. .#... .##.. .###.")
}

test "the parts are the best that the font has" {
  expect parts_of('ế') == ['ê', '\u{301}']
  expect parts_of('ō') == ['o', '¯']  // The font's combining macron is blank.
}

test "nothing is composed without its parts, or if it isn't an accented letter" {
  expect parts_of(each('á', 'ö', 'ø', 'x', '≠', '한')) is none
  expect shown('á', 5, extra: "chars a\n.") is none
}

test "with room to spare, the letter and its accent both stay whole" (
  letter: Sketch,
  accent: Sketch,
  descent: Small,
) {
  drawings = Map.of_pairs([
    ('e', Drawing { picture: letter.picture(), descent }),
    ('\u{301}', Drawing { picture: accent.picture(), descent: 0 }),
  ])

  cell = Cell { width: 24, height: 32, ascent: 20 }
  composed = compose('é', drawings, cell) else {
    expect letter.picture().ink_count() == 0 or accent.picture().ink_count() == 0
    return
  }

  plain = align.align(drawings['e'], cell).picture
  accented = align.align(composed.drawing, cell).picture
  expect Picture.traced(24, 32, (x, y) => plain.has_ink(x, y) and accented.has_ink(x, y)) == plain
  expect accented.ink_count() == plain.ink_count() + accent.picture().ink_count()
}

type Few = Int where 0 <= it <= 8
type Rows = Int where 1 <= it <= 16

// A letter with two stems, and bars between them. Its accents are one pixel wide and fall between
// the stems, so the left stem shows which of a composed drawing's rows are the letter's.
data Ladder {
  height: Rows,
  bars: Set<Rows>,
  blank_above: Few,
  blank_below: Few,
  descent: Few,
  accent_height: Small,
}

fn Ladder.font(self) -> Font {
  picture = Picture.traced(3, @blank_above + @height + @blank_below, (x, y) => {
    Rows.of(y - @blank_above + 1) is some(row) and row <= @height and (x != 1 or @bars.has(row))
  })

  accent = Drawing { picture: Picture.traced(1, @accent_height, (_, _) => true), descent: 0 }
  var drawings = Map.of("\u{302}\u{306}\u{323}\u{327}".char_list(), mark => (mark, accent))
  drawings['e'] = Drawing { picture, descent: @descent }
  drawings
}

// How many rows its foot is below the baseline, which is negative if it floats.
fn Ladder.depth(self) -> Int { @descent - @blank_below }

fn Ladder.quarter(self) -> Int { max(@height - max(@depth(), 0), 0) / 4 }

// How many accents a letter has above it, below it and hanging from it.
table Accented | char: Char | above: Int | below: Int | hanging: Int {
  hat          | 'ê'        | 1          | 0          | 0
  dot          | 'ẹ'        | 0          | 1          | 0
  cedilla      | 'ȩ'        | 0          | 0          | 1
  hat_and_dot  | 'ệ'        | 1          | 1          | 0
  breve_too    | 'ḝ'        | 1          | 0          | 1
}

test "a letter loses at most a quarter of its rows above the baseline, and its foot stays put" (
  letter: Ladder,
  accented: Accented,
  ascent: Rows,
  descent: Few,
) {
  cell = Cell { width: 3, height: ascent + descent, ascent }
  composed = compose(accented.char, letter.font(), cell) else panic("the font has the parts")
  picture = composed.drawing.picture
  stem = List.filled_by(picture.height, y => y).filter(y => picture.has_ink(0, y))
  expect letter.height - stem.size <= letter.quarter()
  expect letter.height - stem.size == composed.recipe.lost_rows
  expect stem.last() == composed.drawing.ascent() + letter.depth() - 1
}

// What's been done to make room for a letter's accents.
data Squeeze { lost_rows: Int, gap: Int }

// How far the letter and its accents reach above and below the baseline.
fn Ladder.reach(self, accented: Accented, squeeze: Squeeze) -> (Int, Int) {
  apart = @accent_height + squeeze.gap
  ascent = @height - @depth() - squeeze.lost_rows + accented.above * apart
  (ascent, @depth() + accented.below * apart + accented.hanging * @accent_height)
}

// Works out from the sizes alone what NOTES.md says is done to the letter.
fn modeled_squeeze(letter: Ladder, accented: Accented, cell: Cell) -> Squeeze {
  is_bar = List.filled_by(letter.height, y => Rows.of(y + 1) is some(row) and letter.bars.has(row))
  var repeats = 0
  for y in 1..letter.height - max(letter.depth(), 0) {
    if is_bar[y] == is_bar[y - 1] { repeats += 1 }
  }

  choices = min(repeats, letter.quarter()) + 1
  squeezes =
    List.filled_by(2 * choices, at => Squeeze { lost_rows: at % choices, gap: 1 - at / choices })
  whole = squeezes.filter(squeeze => {
    (ascent, descent) = letter.reach(accented, squeeze)
    cell.width >= 3 and ascent + descent <= cell.height
  })

  least_outside = squeezes.min_by(squeeze => {
    (ascent, descent) = letter.reach(accented, squeeze)
    max(ascent - cell.ascent, 0) + max(descent - (cell.height - cell.ascent), 0)
  }) else panic("there's a squeeze for each gap")

  if whole.has(least_outside) { least_outside } else { whole.first() else least_outside }
}

test "in every cell, a letter is whole if a shortening would fit, and loses no more than it must" (
  letter: Ladder,
  accented: Accented,
  descent: Few,
) {
  drawings = letter.font()
  for height in 1..=letter.height + 2 * (letter.accent_height + 1) {
    for width in [2, 3] {
      cell = Cell { width, height, ascent: height - descent }
      composed = compose(accented.char, drawings, cell) else panic("the font has the parts")
      squeeze = modeled_squeeze(letter, accented, cell)
      expect composed.recipe.lost_rows == squeeze.lost_rows
      expect (composed.drawing.ascent(), composed.drawing.descent)
        == letter.reach(accented, squeeze)
    }
  }
}

test "a letter that Unicode gives as another, with no accent, is shortened only to save its ink" {
  tall = "chars K\n#.#\n#.#\n##.\n#.#\n#.#"
  expect shown('\u{212a}', 4, 1, extra: tall) == grid(".#.#. .#.#. .##.. .#.#. .#.#.")
  expect shown('\u{212a}', 4, 0, extra: tall) == grid(".#.#. .##.. .#.#. .#.#.")

  // It would have to lose more than its quarter, or it's too wide anyway.
  for (width, height) in [(3, 3), (2, 4)] {
    cell = Cell { width, height, ascent: height }
    expect compose('\u{212a}', grids.parse(tall), cell)?.drawing == grids.parse(tall)['K']
  }
}
