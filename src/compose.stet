// Draws an accented letter that the font lacks, from a letter and accents that it has.
import unicode
import ./accents { Accent }
import ./align
import ./cell { Cell, centering }
import ./font { Drawing, Font }
import ./picture { Picture, Span }

// How a letter was composed.
pub data Recipe {
  parts: List<Char>,  // the characters that it was made from, with the letter first
  lost_rows: Int,     // how many rows were taken out of the letter, to make room
}

pub data Composed { drawing: Drawing, recipe: Recipe }

// An accent's picture, with no blank margin.
data Mark { source: Char, picture: Picture, accent: Accent }

pub fn compose(char: Char, font: Font, cell: Cell) -> Composed? {
  if not unicode.is_letter(char) { return none }
  (letter, combining) = split_accents(char, font)
  if letter == char { return none }

  var marks = List<Mark>()
  for mark in combining {
    marks.push(try find_mark(try accents.accent_on(letter, mark), font))
  }

  var base: Drawing = try font.get(letter)
  if marks.any(mark => mark.accent.place is :above) and accents.dotless(letter) is some(dotless) {
    base = font.get(dotless) else without_dot(base)
  }

  if base.picture.ink_count() == 0 { return none }
  parts = [letter] + marks.map(mark => mark.source)
  Layout { drawing, lost_rows } = if marks.is_empty() {
    unaccented_layout(base, cell)
  } else {
    accented_layout(base, marks, cell)
  }

  Composed { drawing, recipe: Recipe { parts, lost_rows } }
}

// Splits a character into a letter and its combining marks. The letter keeps any marks that the
// font has already drawn on it, so ế is ê and an acute if there's an ê.
fn split_accents(char: Char, font: Font) -> (Char, List<Char>) {
  parts = unicode.nfd("{char}").char_list()
  var letter = parts[0], used = 1
  while used < parts.size {
    accented = unicode.compose_chars(letter, parts[used]) else break
    if not font.has(accented) { break }
    letter = accented
    used += 1
  }

  (letter, copy parts[used..])
}

fn find_mark(accent: Accent, font: Font) -> Mark? {
  for source in [accent.mark] + accent.spares.char_list() {
    drawing = font.get(source) else continue
    ink = drawing.picture.ink_bounds() else continue
    return Mark { source, picture: drawing.picture.crop(ink), accent }
  }

  none
}

// Drops the blank rows at the top and the bottom, and leaves the ink where it was.
fn trimmed(drawing: Drawing) -> Drawing {
  claim if drawing.picture.ink_bounds() is some(ink) {
    result.picture.height == ink.rows.size()
      and result.ascent() == drawing.ascent() - ink.rows.start
  }

  grid = drawing.picture
  ink = grid.ink_bounds() else return drawing
  Drawing {
    picture: Picture.traced(grid.width, ink.rows.size(), (x, y) => {
      grid.has_ink(x, ink.rows.start + y)
    }),
    descent: drawing.descent - (grid.height - ink.rows.end),
  }
}

// Erases everything above the first blank row inside the letter.
fn without_dot(letter: Drawing) -> Drawing {
  Drawing { picture: grid, descent, margins: _ } = trimmed(letter)
  gap = List.filled_by(grid.height, y => grid.row_has_ink(y)).find(false) else return letter
  picture = Picture.traced(grid.width, grid.height, (x, y) => y > gap and grid.has_ink(x, y))
  Drawing { picture, descent }
}

// This is less than the ascent for a letter that floats above the baseline.
fn rows_above_baseline(letter: Drawing) -> Int { min(letter.picture.height, letter.ascent()) }

// The most rows that a trimmed letter may lose.
fn quarter(letter: Drawing) -> Int { rows_above_baseline(letter) / 4 }

// Takes one row out of the longest run of identical rows above the baseline, as a small font does
// to make room over a capital. Returns none if no row is repeated.
fn shortened(letter: Drawing) -> Drawing? {
  claim if result is some(short) { short.picture.height == letter.picture.height - 1 }

  grid = letter.picture
  var run = 0, longest = 0
  var spare_row: Int? = none
  for y in 1..rows_above_baseline(letter) {
    run = if grid.row_text(y) == grid.row_text(y - 1) { run + 1 } else { 0 }
    if run > longest {
      longest = run
      spare_row = y
    }
  }

  removed = try spare_row
  picture = Picture.traced(grid.width, grid.height - 1, (x, y) => {
    grid.has_ink(x, if y < removed { y } else { y + 1 })
  })

  Drawing { picture, descent: letter.descent }
}

// The blank rows that may be between a letter and its accent, best first.
const gaps = [1, 0]

data Layout { drawing: Drawing, lost_rows: Int }

// Rule 13: a letter may lose a quarter of the rows that its ink spans above the baseline.
spec fn is_within_quarter(lost_rows: Int, letter: Drawing) -> Bool {
  ink = letter.picture.ink_bounds() else return true
  4 * lost_rows <= max(min(ink.rows.end, letter.ascent()) - ink.rows.start, 0)
}

// Lists the ways to lay out a letter, best first. It's better to shorten the letter than to let an
// accent touch it, but only by a quarter, so that a capital seldom comes to look like a small
// letter.
fn all_layouts(base: Drawing, marks: [Mark]) -> List<Layout> {
  claim every layout in result { is_within_quarter(layout.lost_rows, base) }

  letter = trimmed(base)
  var shortenings: List<Drawing> = [letter]  // each is a row shorter than the one before
  for lost_rows in 0..quarter(letter) {
    invariant every short in shortenings {
      letter.picture.height - short.picture.height <= lost_rows
    }

    shortenings.push(shortened(shortenings[shortenings.size - 1]) else break)
  }

  gaps.flat_map(gap => shortenings.map(short => Layout {
    drawing: stacked(short, marks, gap),
    lost_rows: letter.picture.height - short.picture.height,
  }))
}

// The best of the layouts that can be nudged in without clipping.
fn first_whole(layouts: [Layout], cell: Cell) -> Layout? {
  layouts.first_where(layout => align.can_fit(layout.drawing, cell))
}

// A letter with no accent, such as the kelvin sign, stays as it's drawn unless shortening saves it
// from being clipped.
fn unaccented_layout(base: Drawing, cell: Cell) -> Layout {
  claim is_within_quarter(result.lost_rows, base)
  claim if is_barely_too_tall(trimmed(base), cell) {
    align.fits_somewhere(result.drawing.picture, cell) or every layout in all_layouts(base, []) {
      not align.fits_somewhere(layout.drawing.picture, cell)
    }
  }

  // A letter that's short enough needs no saving. One that's far too tall is left out only for
  // speed: none of its layouts would fit, and listing a huge letter's takes seconds and gigabytes.
  as_drawn = Layout { drawing: base, lost_rows: 0 }
  if not is_barely_too_tall(trimmed(base), cell) { return as_drawn }
  first_whole(all_layouts(base, []), cell) else as_drawn
}

// Whether a trimmed letter is taller than the cell, but by no more than it may lose.
fn is_barely_too_tall(letter: Drawing, cell: Cell) -> Bool {
  0 < letter.picture.height - cell.height <= quarter(letter)
}

// Chooses the layout with the fewest rows outside the cell, so that the letter stays on the
// baseline if it can. But if that would be clipped, one that can be nudged in whole is better.
fn accented_layout(base: Drawing, marks: [Mark], cell: Cell) -> Layout {
  claim is_within_quarter(result.lost_rows, base)
  claim align.fits_somewhere(result.drawing.picture, cell)
    or every layout in all_layouts(base, marks) {
      not align.fits_somewhere(layout.drawing.picture, cell)
    }

  layouts = all_layouts(base, marks)
  least_outside = layouts.min_by(layout => rows_outside_cell(layout.drawing, cell))
    else panic("there's a layout for each gap")
  if align.can_fit(least_outside.drawing, cell) { return least_outside }
  first_whole(layouts, cell) else least_outside
}

// How many of a drawing's rows are above or below the cell, while it's on the baseline.
fn rows_outside_cell(drawing: Drawing, cell: Cell) -> Int {
  max(drawing.ascent() - cell.ascent, 0) + max(drawing.descent - (cell.height - cell.ascent), 0)
}

// A picture, and where its top left corner is from the letter's.
data Layer { picture: Picture, left: Int, top: Int }

// Adds the marks to a trimmed letter, each one outside those before it.
fn stacked(letter: Drawing, marks: [Mark], gap: Int) -> Drawing {
  grid = letter.picture
  ink = grid.ink_bounds()?.columns else panic("a blank letter is never composed")
  var layers: List<Layer> = [Layer { picture: grid, left: 0, top: 0 }]
  var rows = Span { start: 0, end: grid.height }

  // Both sides get the same margin, so that the letter is centered just as it is by itself.
  var margin = 0
  for mark in marks {
    picture = mark.picture

    // If an acute can't be centered exactly, it goes to the right, with its foot over the middle.
    lean = if mark.accent is :acute | :double_acute { 1 } else { 0 }
    centered = ink.start + centering(picture.width, ink.size() + lean)
    (left, top) = match mark.accent.place {
      :above => (centered, rows.start - gap - picture.height)
      :below => (centered, rows.end + gap)
      :hanging => (centered, rows.end)
      :hanging_right => (ink.end - picture.width, rows.end)
      :shoulder => (ink.end, 1 - picture.height)
    }

    layers.push(Layer { picture, left, top })
    rows = Span { start: min(rows.start, top), end: max(rows.end, top + picture.height) }
    margin = max(margin, max(-left, left + picture.width - grid.width))
  }

  picture = Picture.traced(grid.width + 2 * margin, rows.size(), (x, y) => {
    layers.any(layer => layer.picture.has_ink(x - margin - layer.left, rows.start + y - layer.top))
  })

  Drawing { picture, descent: letter.descent + rows.end - grid.height }
}
