// The one cell that every glyph is fitted to.
import ./font { Font }

// A kernel can keep each side in 16 bits.
pub type Side = Int where 1 <= it <= 65_535

pub data CellSize { width: Side, height: Side }

pub CellSize is Shown {
  fn text(self) -> Text { "{@width}x{@height}" }
}

pub CellSize is FromText {
  misfit = "must be a size such as 8x16, with each side from 1 to 65535"

  fn read(text: Str) -> CellSize? {
    (width, some(height)) = text.cut('x') else return none
    CellSize { width: try parse_side(width), height: try parse_side(height) }
  }
}

fn parse_side(digits: Str) -> Side? { Side.of(try digits.parse_digits(10)) }

// The first `ascent` rows are above the baseline.
pub data Cell { width: Side, height: Side, ascent: Int }

// How far to move something of this size to center it in `room`. An odd pixel goes after it.
pub fn centering(size: Int, room: Int) -> Int { (room - size).floor_div(2) }

// Puts the baseline where it centers the font's ASCII grids, so that a font that already has the
// cell's height stays as it is. A font with no ASCII is measured by all of its grids.
pub fn Cell.centered_on(font: Font, size: CellSize) -> Cell {
  has_ascii = font.any((char, _) => char is ' '..='~')
  extents = font.filter_map((char, drawing) => {
    if has_ascii and char is not ' '..='~' { return none }
    (drawing.ascent() - drawing.margins.top, drawing.descent - drawing.margins.bottom)
  })

  ascent = extents.map(extent => extent.0).max() else 0
  descent = extents.map(extent => extent.1).max() else 0
  Cell {
    width: size.width,
    height: size.height,
    ascent: ascent + centering(ascent + descent, size.height),
  }
}

expect CellSize.read("8x16") == CellSize { width: 8, height: 16 }
expect CellSize.read(each("8", "0x8", "8x", "8x-1", "8x65536", "8x8x8")) is none
