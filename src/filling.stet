// Takes the characters that the main font lacks from other fonts.
import ./align
import ./cell { Cell }
import ./font { Font }
import ./glyphs { Glyphs }
import ./lines

pub data Fill { name: Text, font: Font }

// Leaves out the ordinary characters that would be clipped. This comes before composing, so that
// they aren't used as parts, and a clipped letter doesn't keep one that fits from being composed.
fn usable(font: Font, cell: Cell) -> Font {
  font.filter((char, drawing) => lines.kind_of(char) is not none or align.can_fit(drawing, cell))
}

// The glyphs that a fill font can supply.
fn offered(font: Font, cell: Cell, origin: Size) -> Glyphs {
  var offers = glyphs.collect(usable(font, cell), cell, origin)

  // A composed letter may be clipped, though its parts aren't.
  offers.retain((_, glyph) => glyph.line_kind() is not none or glyph.clipped_count() == 0)
  offers
}

// Each font is fitted by itself, so a later one has no say in the glyphs of those before it.
pub fn collect(font: Font, fills: [Fill], cell: Cell) -> Glyphs {
  var found = glyphs.collect(font, cell)
  for at, fill in fills {
    for char, glyph in offered(fill.font, cell, at + 1) {
      if not found.has(char) { found[char] = glyph }
    }
  }

  found
}
