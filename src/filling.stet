// Takes the characters that the main font lacks from other fonts.
import ./align
import ./cell { Cell }
import ./font { Drawing, Font }
import ./glyphs { Glyph, Glyphs, Origin }
import ./lines

pub data Fill { name: Text, font: Font }

spec fn is_usable(char: Char, drawing: Drawing, cell: Cell) -> Bool {
  lines.is_line(char) or align.fits_somewhere(drawing.picture, cell)
}

// Leaves out the ordinary characters that would be clipped. This comes before composing, so that
// they aren't used as parts, and a clipped letter doesn't keep one that fits from being composed.
fn usable(font: Font, cell: Cell) -> Font {
  claim every char, drawing in font { result.has(char) == is_usable(char, drawing, cell) }
  claim every char, drawing in result { font.get(char) == drawing }

  font.filter((char, drawing) => lines.kind_of(char) is not none or align.can_fit(drawing, cell))
}

// Whether the glyph is made only of what's usable in the font, and is whole unless it's a line.
spec fn is_offered(glyph: Glyph, char: Char, font: Font, cell: Cell) -> Bool {
  glyphs.is_glyph_of(glyph, char, usable(font, cell), cell)
    and (lines.is_line(char) or glyph.clipped.is_blank())
}

// The glyphs that a fill font can supply.
fn offered(font: Font, cell: Cell, origin: Origin) -> Glyphs {
  claim every char, glyph in result {
    is_offered(glyph, char, font, cell) and glyph.origin == origin
  }

  claim every char, drawing in font {
    if is_usable(char, drawing, cell) { result.has(char) }
  }

  claim every _, glyph in result {
    glyph.picture.width == cell.width and glyph.picture.height == cell.height
  }

  var offers = glyphs.collect(usable(font, cell), cell, origin)

  prove every char, drawing in font {
    if is_usable(char, drawing, cell) {
      offers.has(char) and (offers[char].line_kind() is not none or offers[char].clipped.is_blank())
    }
  } by {
    glyphs.is_whole_if_it_fits(offers[char], char, drawing, cell)
  }

  // A composed letter may be clipped, though its parts aren't.
  offers.retain((_, glyph) => glyph.line_kind() is not none or glyph.clipped_count() == 0)
  offers
}

spec fn is_after_fill(origin: Origin, at: Int) -> Bool { origin is :fill(index) and index > at }

// Whether each glyph is from the font that it names, and none is taken from a later font when the
// main one supplies it, or a fill font has a usable drawing of it.
pub spec fn are_first_choices(found: Glyphs, font: Font, fills: [Fill], cell: Cell) -> Bool {
  (every char, glyph in found {
    match glyph.origin {
      :main => glyphs.is_glyph_of(glyph, char, font, cell)
      :fill(at) => at < fills.size and is_offered(glyph, char, fills[at].font, cell)
    }
  })
    and (every char: Char {
      if glyphs.supplies(font, char, cell) { found.has(char) and found[char].origin is :main }
    })
    and every at, fill in fills {
      every char, drawing in fill.font {
        if is_usable(char, drawing, cell) {
          found.has(char) and not is_after_fill(found[char].origin, at)
        }
      }
    }
}

fn add_missing(edit found: Glyphs, offers: Glyphs) {
  claim every char: Char {
    found.get(char) == ((old found).get(char) else offers.get(char))
  }

  for char, glyph in offers {
    if not found.has(char) { found[char] = glyph }
  }
}

// The glyph of the first font that supplies the character, of the main one and `count` fill fonts.
spec fn first_glyph(char: Char, font: Font, fills: [Fill], count: Int, cell: Cell) -> Glyph? {
  if count <= 0 or count > fills.size { return glyphs.collect(font, cell).get(char) }
  first_glyph(char, font, fills, count - 1, cell)
    else offered(fills[count - 1].font, cell, :fill(count - 1)).get(char)
}

// Each font is fitted by itself, so a later one has no say in the glyphs of those before it.
pub fn collect(font: Font, fills: [Fill], cell: Cell) -> Glyphs {
  claim are_first_choices(result, font, fills, cell)
  claim every char: Char {
    result.get(char) == first_glyph(char, font, fills, fills.size, cell)
  }

  claim every _, glyph in result {
    glyph.picture.width == cell.width and glyph.picture.height == cell.height
  }

  var found = glyphs.collect(font, cell)
  for at, fill in fills {
    invariant are_first_choices(found, font, fills[..at], cell)
    invariant every char: Char { found.get(char) == first_glyph(char, font, fills, at, cell) }

    add_missing(edit found, offered(fill.font, cell, :fill(at)))
  }

  found
}

// Rule 9: adding fill fonts changes no glyph that the fonts before them supply.
pub proof fn earlier_glyphs_stay(font: Font, fills: [Fill], count: Size, cell: Cell, char: Char) {
  require count <= fills.size
  require collect(font, fills[..count], cell) returns _, collect(font, fills, cell) returns _
  claim if collect(font, fills[..count], cell).get(char) is some(glyph) {
    collect(font, fills, cell).get(char) == glyph
  }

  first_glyph_stays(char, font, fills, count, fills.size, cell)
}

proof fn first_glyph_stays(
  char: Char,
  font: Font,
  fills: [Fill],
  count: Int,
  more: Int,
  cell: Cell,
) {
  require 0 <= count <= fills.size, 0 <= more <= fills.size
  claim if first_glyph(char, font, fills[..count], min(count, more), cell) is some(glyph) {
    first_glyph(char, font, fills, more, cell) == glyph
  }

  claim if more <= count {
    first_glyph(char, font, fills[..count], more, cell)
      == first_glyph(char, font, fills, more, cell)
  }

  if more > 0 { first_glyph_stays(char, font, fills, count, more - 1, cell) }
}
