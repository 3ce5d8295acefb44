// Fits every character that the font draws, or has the parts for, to the cell.
import ./align { Offset }
import ./cell { Cell }
import ./compose { Recipe }
import ./font { Drawing, Font }
import ./lines
import ./picture { Edges, Picture }

// How a drawing was made to fit the cell.
pub type Fit = aligned(nudge: Offset) | resized(lines.Kind)

// Which font a glyph came from. A fill font is given by its index in the list of them.
pub type Origin = main | fill(Size)

// The font's place in the order that the fonts are tried in.
pub fn Origin.place(self) -> Int {
  match self {
    :main => 0
    :fill(index) => index + 1
  }
}

pub type Glyph {
  pub readonly picture: Picture,  // the size of the cell
  pub readonly drawing: Drawing,  // as it was before it was fitted
  pub readonly clipped: Picture,  // the pixels of the drawing that were cut off
  pub readonly recipe: Recipe?,   // how it was composed, or none if the font draws it
  pub readonly origin: Origin,
  pub readonly fit: Fit,
  pub readonly joins: Edges,  // the edges that anything shown for this character has to touch
}
  claim @picture.edges().includes(@joins)

fn Glyph.new(
  char: Char,
  drawing: Drawing,
  origin: Origin,
  cell: Cell,
  take recipe: Recipe? = none,
) -> Glyph {
  claim is_fitted(result, char, drawing, cell)
  claim result.recipe == recipe and result.origin == origin

  if lines.kind_of(char) is some(kind) {
    grid = drawing.grid()
    return Glyph {
      picture: lines.resize(kind, grid, cell),
      drawing,
      clipped: drawing.ink_outside_grid(),
      recipe,
      origin,
      fit: :resized(kind),
      joins: grid.edges(),
    }
  }

  align.Aligned { picture, nudge, clipped } = align.align(drawing, cell)
  Glyph { picture, drawing, clipped, recipe, origin, fit: :aligned(nudge), joins: Edges {} }
}

pub fn Glyph.is_composed(self) -> Bool { @recipe is not none }

pub fn Glyph.line_kind(self) -> lines.Kind? {
  if @fit is :resized(kind) { kind } else { none }
}

pub fn Glyph.clipped_count(self) -> Int { @clipped.ink_count() }

// Whether the glyph is this drawing in the cell, with a true record of how it got there.
pub spec fn is_fitted(glyph: Glyph, char: Char, drawing: Drawing, cell: Cell) -> Bool {
  opaque
  glyph.picture.width == cell.width
    and glyph.picture.height == cell.height
    and glyph.drawing == drawing
    and match glyph.fit {
      :aligned(nudge) => not lines.is_line(char)
        and glyph.joins == Edges {}
        and align.is_aligned(glyph.picture, nudge, glyph.clipped, drawing, cell)
      :resized(kind) => lines.is_line(char)
        and lines.kind_of(char) == kind
        and glyph.joins == drawing.grid().edges()
        and lines.is_resized(glyph.picture, kind, drawing.grid(), cell)
        and glyph.clipped == drawing.ink_outside_grid()
    }
}

pub proof fn is_whole_if_it_fits(glyph: Glyph, char: Char, drawing: Drawing, cell: Cell) {
  require is_fitted(glyph, char, drawing, cell)
  claim (glyph.line_kind() is not none) == lines.is_line(char)
  claim if not lines.is_line(char) and align.fits_somewhere(drawing.picture, cell) {
    glyph.clipped.is_blank()
  }
}

pub spec fn is_composition_of(glyph: Glyph, char: Char, font: Font, cell: Cell) -> Bool {
  opaque
  compose.compose(char, font, cell) is some(composed)
    and is_fitted(glyph, char, composed.drawing, cell)
    and glyph.recipe == composed.recipe
}

pub type Glyphs = Map<Char, Glyph>

// All the accented letters of Latin, Greek and Cyrillic are in this range.
const first_accented: u32 = 0xc0
const last_accented: u32 = 0x212b  // the angstrom sign

// Whether the glyph is the font's drawing of the character, or was composed if there's none.
pub spec fn is_glyph_of(glyph: Glyph, char: Char, font: Font, cell: Cell) -> Bool {
  drawing = font.get(char) else return is_composition_of(glyph, char, font, cell)
  is_fitted(glyph, char, drawing, cell) and glyph.recipe is none
}

// Whether the font draws the character, or can compose it.
pub spec fn supplies(font: Font, char: Char, cell: Cell) -> Bool {
  font.has(char)
    or first_accented <= Int(char) <= last_accented
      and compose.compose(char, font, cell) is not none
}

pub fn collect(font: Font, cell: Cell, origin: Origin = :main) -> Glyphs {
  claim every char: Char {
    if supplies(font, char, cell) { result.has(char) }
  }

  claim every char, glyph in result {
    is_glyph_of(glyph, char, font, cell) and glyph.origin == origin
  }

  claim every _, glyph in result {
    glyph.picture.width == cell.width and glyph.picture.height == cell.height
  }

  var glyphs = Map<Char, Glyph>()
  for code in first_accented..last_accented + 1 {
    invariant every done, glyph in glyphs {
      is_composition_of(glyph, done, font, cell) and glyph.origin == origin
    }

    invariant every done: Char {
      if Int(done) < code and supplies(font, done, cell) { font.has(done) or glyphs.has(done) }
    }

    char = Char.of(code) else panic("the range has no surrogates")
    if font.has(char) { continue }
    if compose.compose(char, font, cell) is some(composed) {
      glyphs[char] = Glyph(char, composed.drawing, origin, cell, composed.recipe)
    }
  }

  for char, drawing in font {
    invariant every done: Char {
      if supplies(font, done, cell) { font.has(done) or glyphs.has(done) }
    }

    invariant every done, drawn in font {
      _rest.has(done)
        or glyphs.has(done)
          and is_fitted(glyphs[done], done, drawn, cell)
          and glyphs[done].recipe is none
    }

    glyphs[char] = Glyph(char, drawing, origin, cell)
  }

  glyphs
}
