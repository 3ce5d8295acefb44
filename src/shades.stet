// Resizes a shade by repeating its pattern. Scaling would fold its dots together, and darken it.
import ./cell { Cell }
import ./picture { Edges, Picture }

// Whether there's ink at (x, y) when the grid is repeated without end.
spec fn pattern_has(grid: Picture, x: Int, y: Int) -> Bool {
  grid.width > 0 and grid.height > 0 and grid.is_inked(x % grid.width, y % grid.height)
}

// The edges that the pattern touches in a cell whose corner is at (left, top) of it.
spec fn pattern_edges(grid: Picture, cell: Cell, left: Int, top: Int) -> Edges {
  Edges {
    left: any y in 0..cell.height { pattern_has(grid, left, top + y) },
    right: any y in 0..cell.height { pattern_has(grid, left + cell.width - 1, top + y) },
    top: any x in 0..cell.width { pattern_has(grid, left + x, top) },
    bottom: any x in 0..cell.width { pattern_has(grid, left + x, top + cell.height - 1) },
  }
}

// Whether the picture is the pattern from (left, top), with no other ink but the middle pixel of
// each edge that the grid touches and the pattern would leave.
spec fn is_repeated_from(picture: Picture, grid: Picture, cell: Cell, left: Int, top: Int) -> Bool {
  wanted = grid.edges()
  touched = pattern_edges(grid, cell, left, top)
  every y in 0..cell.height {
    every x in 0..cell.width {
      picture.has_ink(x, y)
        == (pattern_has(grid, left + x, top + y)
          or wanted.left and not touched.left and x == 0 and y == cell.height / 2
          or wanted.right and not touched.right and x == cell.width - 1 and y == cell.height / 2
          or wanted.top and not touched.top and x == cell.width / 2 and y == 0
          or wanted.bottom and not touched.bottom and x == cell.width / 2 and y == cell.height - 1)
    }
  }
}

// Rule 12. The pattern is shifted only if it would leave an edge when it starts at the corner.
pub spec fn is_repeated(picture: Picture, grid: Picture, cell: Cell) -> Bool {
  opaque
  if pattern_edges(grid, cell, 0, 0).includes(grid.edges()) {
    return is_repeated_from(picture, grid, cell, 0, 0)
  }

  any top in 0..grid.height {
    any left in 0..grid.width { is_repeated_from(picture, grid, cell, left, top) }
  }
}
