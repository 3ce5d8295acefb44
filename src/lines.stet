// Resizes line-drawing characters. They have to join their neighbors, so unlike letters they're
// made to fill the cell. The whole grid of such a character counts as its old cell.
import ./cell { Cell, Side, centering }
import ./picture { Picture, Span }

pub type Kind =
  | stroke  // keeps its thickness, and is extended or shortened at the edges
  | shape   // is scaled, so that half a block is still half of the cell
  | shade   // is repeated, since scaling would spoil its pattern

// Returns none for a character that isn't for drawing lines.
pub table kind_of(char: Char) -> Kind? {
  '\u{2571}'..='╳'          => :shape   // diagonals
  '─'..='╿'                 => :stroke  // Box Drawing
  '░'..='▓'                 => :shade
  '▀'..='▟'                 => :shape   // Block Elements
  '⌠'..='⌡'                 => :stroke  // halves of an integral
  '⎛'..='⎷'                 => :stroke  // pieces of tall brackets
  '⎸'..='⎽'                 => :shape   // side lines and scan lines
  '\u{1fb00}'..='\u{1fbaf}' => :shape   // the blocks and lines of Symbols for Legacy Computing
  else                      => none
}

// The positions in the cell that a position in the grid is drawn on, along one axis. Every position
// gets at least one, so no line vanishes.
fn span_of(kind: Kind, at: Int, size: Size, room: Side) -> Span {
  require 0 <= at < size
  claim 0 <= result.start < result.end <= room
  claim if at == 0 { result.start == 0 }
  claim if at == size - 1 { result.end == room }

  if kind is :stroke {
    centered = (at + centering(size, room)).clamp(0, room - 1)
    return Span {
      start: if at == 0 { 0 } else { centered },
      end: if at == size - 1 { room } else { centered + 1 },
    }
  }

  start = at * room / size
  Span { start, end: max(start + 1, (at + 1) * room / size) }
}

fn fill(edit picture: Picture, columns: Span, rows: Span) {
  require 0 <= columns.start < columns.end <= picture.width
  require 0 <= rows.start < rows.end <= picture.height
  claim picture.width == old picture.width and picture.height == old picture.height
  claim picture.edges().includes((old picture).edges())
  claim if columns.start == 0 { picture.edges().left }
  claim if columns.end == picture.width { picture.edges().right }
  claim if rows.start == 0 { picture.edges().top }
  claim if rows.end == picture.height { picture.edges().bottom }

  for y in rows.start..rows.end {
    invariant y == rows.start
      or picture.has_ink(columns.start, rows.start) and picture.has_ink(columns.end - 1, y - 1)

    for x in columns.start..columns.end {
      invariant x == columns.start or picture.has_ink(x - 1, y)

      picture.add_ink(x, y)
    }
  }
}

// Whether the picture touches each edge that the grid's pixel at (x, y) does.
spec fn keeps_pixel(picture: Picture, grid: Picture, x: Int, y: Int) -> Bool {
  not grid.has_ink(x, y)
    or (x != 0 or picture.edges().left)
      and (x != grid.width - 1 or picture.edges().right)
      and (y != 0 or picture.edges().top)
      and (y != grid.height - 1 or picture.edges().bottom)
}

fn spread(kind: Kind, grid: Picture, cell: Cell) -> Picture {
  claim result.width == cell.width and result.height == cell.height
  claim result.edges().includes(grid.edges())

  var picture = Picture.blank(cell.width, cell.height)
  for y in 0..grid.height {
    invariant every above in 0..y {
      every x in 0..grid.width { keeps_pixel(picture, grid, x, above) }
    }

    spec before = picture
    rows = span_of(kind, y, grid.height, cell.height)
    for x in 0..grid.width {
      invariant picture.edges().includes(before.edges())
      invariant every done in 0..x { keeps_pixel(picture, grid, done, y) }

      if grid.has_ink(x, y) {
        fill(edit picture, span_of(kind, x, grid.width, cell.width), rows)
      }
    }
  }

  picture
}

pub fn resize(kind: Kind, grid: Picture, cell: Cell) -> Picture {
  claim result.width == cell.width and result.height == cell.height
  claim result.edges().includes(grid.edges())

  if kind is :shade {
    tiled = Picture.traced(cell.width, cell.height, (x, y) => {
      grid.has_ink(x % grid.width, y % grid.height)
    })

    // A sparse pattern can be cut where it's blank, and then it has to be scaled after all.
    if tiled.edges().includes(grid.edges()) { return tiled }
  }

  spread(kind, grid, cell)
}
