// Resizes line-drawing characters. They have to join their neighbors, so unlike letters they're
// made to fill the cell. The whole grid of such a character counts as its old cell.
import ./cell { Cell, Side, centering }
import ./picture { Picture, Span }
import ./shades

pub type Kind =
  | stroke    // keeps its thickness, and is extended or shortened at the edges
  | block     // is scaled, so that half a block is still half of the cell
  | diagonal  // is scaled too, but is a thin line and not an area
  | shade     // is repeated, since scaling would spoil its pattern

// Returns none for a character that isn't for drawing lines.
pub table kind_of(char: Char) -> Kind? {
  '\u{2571}'..='╳'          => :diagonal
  '─'..='╿'                 => :stroke  // Box Drawing
  '░'..='▓' or '\u{1fb90}'  => :shade
  '▀'..='▟'                 => :block     // Block Elements
  '⌠'..='⌡'                 => :stroke    // halves of an integral
  '⎛'..='⎷'                 => :stroke    // pieces of tall brackets
  '⎸'..='⎽'                 => :block     // side lines and scan lines
  '\u{1fb00}'..='\u{1fb9f}' => :block     // the blocks of Symbols for Legacy Computing
  '\u{1fba0}'..='\u{1fbaf}' => :diagonal  // and its lines
  else                      => none
}

// These are the ranges that NOTES.md gives.
pub spec fn is_line(char: Char) -> Bool {
  code = Int(char)
  0x2500 <= code <= 0x259f
    or 0x2320 <= code <= 0x2321
    or 0x239b <= code <= 0x23bd
    or 0x1fb00 <= code <= 0x1fbaf
}

claim every char: Char { (kind_of(char) is not none) == is_line(char) }

claim every char: Char {
  (kind_of(char) == :shade) == (char is '░' | '▒' | '▓' | '\u{1fb90}')
}

// Whether position `at` of a grid is drawn on position `to` of the cell, along one axis.
spec fn reaches(kind: Kind, at: Int, size: Int, to: Int, room: Int) -> Bool {
  opaque
  if size <= 0 { return false }
  if kind is :stroke {
    centered = min(max(at + (room - size).floor_div(2), 0), room - 1)
    return to == centered or (at == 0 and to < centered) or (at == size - 1 and to > centered)
  }

  to == at * room / size or at * room / size < to < (at + 1) * room / size
}

// Whether ink reaches the cell's (x, y) from the grid, of the pixels that come before (column,
// row).
spec fn is_reached(
  kind: Kind,
  grid: Picture,
  cell: Cell,
  x: Int,
  y: Int,
  column: Int,
  row: Int,
) -> Bool {
  any from_y in 0..grid.height {
    any from_x in 0..grid.width {
      (from_y < row or (from_y == row and from_x < column))
        and grid.has_ink(from_x, from_y)
        and reaches(kind, from_x, grid.width, x, cell.width)
        and reaches(kind, from_y, grid.height, y, cell.height)
    }
  }
}

spec fn is_spread_up_to(
  picture: Picture,
  kind: Kind,
  grid: Picture,
  cell: Cell,
  column: Int,
  row: Int,
) -> Bool {
  every y in 0..cell.height {
    every x in 0..cell.width {
      picture.has_ink(x, y) == is_reached(kind, grid, cell, x, y, column, row)
    }
  }
}

// Whether the picture has the grid's ink, extended, scaled or repeated, and no other.
pub spec fn is_resized(picture: Picture, kind: Kind, grid: Picture, cell: Cell) -> Bool {
  opaque
  if kind is :shade { return shades.is_repeated(picture, grid, cell) }
  is_spread_up_to(picture, kind, grid, cell, 0, grid.height)
}

// The positions in the cell that a position in the grid is drawn on, along one axis. Every position
// gets at least one, so no line vanishes.
fn span_of(kind: Kind, at: Int, size: Size, room: Side) -> Span {
  require 0 <= at < size
  claim 0 <= result.start < result.end <= room
  claim if at == 0 { result.start == 0 }
  claim if at == size - 1 { result.end == room }
  claim every to in 0..room { result.has(to) == reaches(kind, at, size, to, room) }

  if kind is :stroke {
    centered = (at + centering(size, room)).clamp(0, room - 1)
    return Span {
      start: if at == 0 { 0 } else { centered },
      end: if at == size - 1 { room } else { centered + 1 },
    }
  }

  start = at * room / size
  Span { start, end: max(start + 1, (at + 1) * room / size) }
}

fn fill(edit picture: Picture, columns: Span, rows: Span) {
  require 0 <= columns.start < columns.end <= picture.width
  require 0 <= rows.start < rows.end <= picture.height
  claim picture.width == old picture.width and picture.height == old picture.height
  claim picture.edges().includes((old picture).edges())
  claim if columns.start == 0 { picture.edges().left }
  claim if columns.end == picture.width { picture.edges().right }
  claim if rows.start == 0 { picture.edges().top }
  claim if rows.end == picture.height { picture.edges().bottom }
  claim every y in 0..picture.height {
    every x in 0..picture.width {
      picture.has_ink(x, y) == ((old picture).has_ink(x, y) or columns.has(x) and rows.has(y))
    }
  }

  for y in rows.start..rows.end {
    invariant y == rows.start
      or picture.has_ink(columns.start, rows.start) and picture.has_ink(columns.end - 1, y - 1)
    invariant every row in 0..picture.height {
      every column in 0..picture.width {
        picture.has_ink(column, row)
          == ((old picture).has_ink(column, row) or columns.has(column) and rows.start <= row < y)
      }
    }

    for x in columns.start..columns.end {
      invariant x == columns.start or picture.has_ink(x - 1, y)

      picture.add_ink(x, y)
    }
  }
}

// Whether the picture touches each edge that the grid's pixel at (x, y) does.
spec fn keeps_pixel(picture: Picture, grid: Picture, x: Int, y: Int) -> Bool {
  not grid.has_ink(x, y)
    or (x != 0 or picture.edges().left)
      and (x != grid.width - 1 or picture.edges().right)
      and (y != 0 or picture.edges().top)
      and (y != grid.height - 1 or picture.edges().bottom)
}

fn spread(kind: Kind, grid: Picture, cell: Cell) -> Picture {
  claim result.width == cell.width and result.height == cell.height
  claim result.edges().includes(grid.edges())
  claim is_spread_up_to(result, kind, grid, cell, 0, grid.height)

  var picture = Picture.blank(cell.width, cell.height)
  for y in 0..grid.height {
    invariant every above in 0..y {
      every x in 0..grid.width { keeps_pixel(picture, grid, x, above) }
    }

    invariant is_spread_up_to(picture, kind, grid, cell, 0, y)

    spec before = picture
    rows = span_of(kind, y, grid.height, cell.height)
    for x in 0..grid.width {
      invariant picture.edges().includes(before.edges())
      invariant every done in 0..x { keeps_pixel(picture, grid, done, y) }
      invariant is_spread_up_to(picture, kind, grid, cell, x, y)

      if grid.has_ink(x, y) {
        fill(edit picture, span_of(kind, x, grid.width, cell.width), rows)
      }
    }
  }

  picture
}

pub fn resize(kind: Kind, grid: Picture, cell: Cell) -> Picture {
  claim result.width == cell.width and result.height == cell.height
  claim result.edges().includes(grid.edges())
  claim is_resized(result, kind, grid, cell)

  if kind is :shade { shades.repeat(grid, cell) } else { spread(kind, grid, cell) }
}
