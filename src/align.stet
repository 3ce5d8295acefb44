// Puts an ordinary character in the cell, without changing its shape.
import ./cell { Cell, centering }
import ./font { Drawing }
import ./picture { Picture, Span }

pub data Offset { right: Int, down: Int }

pub data Aligned {
  picture: Picture,
  nudge: Offset,     // how far it was moved from its usual place, to save its ink
  clipped: Picture,  // the pixels of the drawing that fell outside the cell
}

// Moves `offset` as little as it can, so that all the ink is in the room, or else fills it.
fn nudged(offset: Int, ink: Span, room: Int) -> Int {
  claim if ink.end - ink.start <= room { 0 <= ink.start + result and ink.end + result <= room }
  claim if 0 <= ink.start + offset and ink.end + offset <= room { result == offset }

  flush_with_start = -ink.start
  flush_with_end = room - ink.end
  offset.clamp(min(flush_with_start, flush_with_end), max(flush_with_start, flush_with_end))
}

// A drawing is usually centered across the cell, with its baseline on the cell's.
fn usual_offset(drawing: Drawing, cell: Cell) -> Offset {
  Offset {
    right: centering(drawing.picture.width, cell.width),
    down: cell.ascent - drawing.ascent(),
  }
}

fn nudge_into(cell: Cell, drawing: Drawing) -> Offset {
  ink = drawing.picture.ink_bounds() else return Offset { right: 0, down: 0 }
  usual = usual_offset(drawing, cell)
  Offset {
    right: nudged(usual.right, ink.columns, cell.width) - usual.right,
    down: nudged(usual.down, ink.rows, cell.height) - usual.down,
  }
}

pub fn align(drawing: Drawing, cell: Cell) -> Aligned {
  spec across = usual_offset(drawing, cell).right + result.nudge.right
  spec along = usual_offset(drawing, cell).down + result.nudge.down
  claim result.picture.width == cell.width and result.picture.height == cell.height

  // Each inked pixel is either in the cell, or recorded as clipped.
  claim every y in 0..drawing.picture.height {
    every x in 0..drawing.picture.width {
      result.clipped.has_ink(x, y)
        == (drawing.picture.has_ink(x, y) and not result.picture.has_ink(x + across, y + along))
    }
  }

  usual = usual_offset(drawing, cell)
  nudge = nudge_into(cell, drawing)
  right = usual.right + nudge.right
  down = usual.down + nudge.down
  grid = drawing.picture
  picture = Picture.traced(cell.width, cell.height, (x, y) => grid.has_ink(x - right, y - down))
  clipped = Picture.traced(grid.width, grid.height, (x, y) => {
    grid.has_ink(x, y) and not picture.has_ink(x + right, y + down)
  })

  Aligned { picture, nudge, clipped }
}
