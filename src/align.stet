// Puts an ordinary character in the cell, without changing its shape.
import ./cell { Cell, centering }
import ./font { Drawing }
import ./picture { Bounds, Picture, Span }

pub data Offset { right: Int, down: Int }

pub data Aligned {
  picture: Picture,
  nudge: Offset,     // how far it was moved from its usual place, to save its ink
  clipped: Picture,  // the pixels of the drawing that fell outside the cell
}

// Where the picture's left column belongs, for its grid to have equal room on each side, or one
// more pixel on the right.
pub spec fn centered_left(drawing: Drawing, cell: Cell) -> Int {
  sides = drawing.margins.sides
  (cell.width - (drawing.picture.width - 2 * sides)).floor_div(2) - sides
}

// Where a grid's top row belongs, for its last `descent` rows to be those below the baseline.
pub spec fn baseline_top(drawing: Drawing, cell: Cell) -> Int {
  cell.ascent + drawing.descent - drawing.picture.height
}

spec fn is_in(cell: Cell, x: Int, y: Int) -> Bool { 0 <= x < cell.width and 0 <= y < cell.height }

// Whether the picture has the grid's ink and no other, with the grid's corner at (left, top).
pub spec fn is_view_of(picture: Picture, grid: Picture, left: Int, top: Int) -> Bool {
  every y in 0..picture.height {
    every x in 0..picture.width { picture.has_ink(x, y) == grid.is_inked(x - left, y - top) }
  }
}

// Whether `clipped` has just the grid's ink that's outside the cell.
pub spec fn is_ink_outside_cell(
  clipped: Picture,
  grid: Picture,
  cell: Cell,
  left: Int,
  top: Int,
) -> Bool {
  clipped.width == grid.width and clipped.height == grid.height and every y in 0..grid.height {
    every x in 0..grid.width {
      clipped.has_ink(x, y) == (grid.has_ink(x, y) and not is_in(cell, x + left, y + top))
    }
  }
}

// Whether a cell would hold all the grid's ink, with the grid's corner at (left, top).
pub spec fn fits_at(grid: Picture, cell: Cell, left: Int, top: Int) -> Bool {
  every y in 0..grid.height {
    every x in 0..grid.width {
      if grid.has_ink(x, y) { is_in(cell, x + left, y + top) }
    }
  }
}

// Whether the nudge is none if the ink fits without one, and saves all the ink if any nudge could.
pub spec fn is_fair(nudge: Offset, drawing: Drawing, cell: Cell) -> Bool {
  grid = drawing.picture
  left = centered_left(drawing, cell)
  top = baseline_top(drawing, cell)
  (not fits_at(grid, cell, left, top) or nudge.right == 0 and nudge.down == 0)
    and (fits_at(grid, cell, left + nudge.right, top + nudge.down) or every x: Int {
      every y: Int { not fits_at(grid, cell, x, y) }
    })
}

// Whether a picture and its clipped pixels are a true account of the drawing.
pub spec fn is_aligned(
  picture: Picture,
  nudge: Offset,
  clipped: Picture,
  drawing: Drawing,
  cell: Cell,
) -> Bool {
  opaque
  left = centered_left(drawing, cell) + nudge.right
  top = baseline_top(drawing, cell) + nudge.down
  is_view_of(picture, drawing.picture, left, top)
    and is_ink_outside_cell(clipped, drawing.picture, cell, left, top)
    and is_fair(nudge, drawing, cell)
}

// Moves `offset` as little as it can, so that all the ink is in the room, or else fills it.
fn nudged(offset: Int, ink: Span, room: Int) -> Int {
  claim if ink.end - ink.start <= room { 0 <= ink.start + result and ink.end + result <= room }
  claim if 0 <= ink.start + offset and ink.end + offset <= room { result == offset }

  flush_with_start = -ink.start
  flush_with_end = room - ink.end
  offset.clamp(min(flush_with_start, flush_with_end), max(flush_with_start, flush_with_end))
}

// A drawing is usually centered across the cell, with its baseline on the cell's.
fn usual_offset(drawing: Drawing, cell: Cell) -> Offset {
  claim result.right == centered_left(drawing, cell) and result.down == baseline_top(drawing, cell)

  Offset {
    right: centering(drawing.picture.width, cell.width),
    down: cell.ascent - drawing.ascent(),
  }
}

spec fn bounds_fit_at(ink: Bounds, cell: Cell, left: Int, top: Int) -> Bool {
  is_in(cell, ink.columns.start + left, ink.rows.start + top)
    and is_in(cell, ink.columns.end - 1 + left, ink.rows.end - 1 + top)
}

proof fn bounds_decide_fit(grid: Picture, ink: Bounds, cell: Cell, left: Int, top: Int) {
  about fits_at(grid, cell, left, top), grid.is_bounded_by(ink)

  require grid.is_bounded_by(ink)

  claim fits_at(grid, cell, left, top) == bounds_fit_at(ink, cell, left, top)
}

fn nudge_into(cell: Cell, drawing: Drawing) -> Offset {
  claim is_fair(result, drawing, cell)

  ink = drawing.picture.ink_bounds() else return Offset { right: 0, down: 0 }
  usual = usual_offset(drawing, cell)
  Offset {
    right: nudged(usual.right, ink.columns, cell.width) - usual.right,
    down: nudged(usual.down, ink.rows, cell.height) - usual.down,
  }
}

pub spec fn fits_somewhere(grid: Picture, cell: Cell) -> Bool {
  any x: Int {
    any y: Int { fits_at(grid, cell, x, y) }
  }
}

// Whether `align` would keep all the ink.
pub fn can_fit(drawing: Drawing, cell: Cell) -> Bool {
  claim result == fits_somewhere(drawing.picture, cell)

  ink = drawing.picture.ink_bounds() else return true
  prove fits_at(drawing.picture, cell, -ink.columns.start, -ink.rows.start)
    == (ink.columns.size() <= cell.width and ink.rows.size() <= cell.height)
  ink.columns.size() <= cell.width and ink.rows.size() <= cell.height
}

pub fn align(drawing: Drawing, cell: Cell) -> Aligned {
  claim result.picture.width == cell.width and result.picture.height == cell.height
  claim is_aligned(result.picture, result.nudge, result.clipped, drawing, cell)

  usual = usual_offset(drawing, cell)
  nudge = nudge_into(cell, drawing)
  right = usual.right + nudge.right
  down = usual.down + nudge.down
  grid = drawing.picture
  picture = Picture.traced(cell.width, cell.height, (x, y) => grid.has_ink(x - right, y - down))
  clipped = Picture.traced(grid.width, grid.height, (x, y) => {
    grid.has_ink(x, y) and not picture.has_ink(x + right, y + down)
  })

  prove is_view_of(picture, grid, right, down)
  Aligned { picture, nudge, clipped }
}
