// Resizes a shade by repeating its pattern. Scaling would fold its dots together, and darken it.
import ./cell { Cell }
import ./picture { Edges, Picture }

// Whether there's ink at (x, y) when the grid is repeated without end.
spec fn pattern_has(grid: Picture, x: Int, y: Int) -> Bool {
  grid.width > 0 and grid.height > 0 and grid.is_inked(x % grid.width, y % grid.height)
}

// The edges that the pattern touches in a cell whose corner is at (left, top) of it.
spec fn pattern_edges(grid: Picture, cell: Cell, left: Int, top: Int) -> Edges {
  Edges {
    left: any y in 0..cell.height { pattern_has(grid, left, top + y) },
    right: any y in 0..cell.height { pattern_has(grid, left + cell.width - 1, top + y) },
    top: any x in 0..cell.width { pattern_has(grid, left + x, top) },
    bottom: any x in 0..cell.width { pattern_has(grid, left + x, top + cell.height - 1) },
  }
}

// Whether (x, y) is the middle pixel of an edge that's wanted and isn't touched.
spec fn is_added(x: Int, y: Int, wanted: Edges, touched: Edges, width: Int, height: Int) -> Bool {
  wanted.left and not touched.left and x == 0 and y == height / 2
    or wanted.right and not touched.right and x == width - 1 and y == height / 2
    or wanted.top and not touched.top and x == width / 2 and y == 0
    or wanted.bottom and not touched.bottom and x == width / 2 and y == height - 1
}

// Whether the picture is the pattern from (left, top), with no other ink but a pixel for each edge
// that the grid touches and the pattern would leave.
spec fn is_repeated_from(picture: Picture, grid: Picture, cell: Cell, left: Int, top: Int) -> Bool {
  touched = pattern_edges(grid, cell, left, top)
  every y in 0..cell.height {
    every x in 0..cell.width {
      picture.has_ink(x, y)
        == (pattern_has(grid, left + x, top + y)
          or is_added(x, y, grid.edges(), touched, cell.width, cell.height))
    }
  }
}

// Rule 12. The pattern is shifted only if it would leave an edge when it starts at the corner.
pub spec fn is_repeated(picture: Picture, grid: Picture, cell: Cell) -> Bool {
  opaque
  if pattern_edges(grid, cell, 0, 0).includes(grid.edges()) {
    return is_repeated_from(picture, grid, cell, 0, 0)
  }

  any top in 0..grid.height {
    any left in 0..grid.width { is_repeated_from(picture, grid, cell, left, top) }
  }
}

// Where in the pattern the cell's top left corner is.
data Shift { left: Size, top: Size }

pub fn repeat(grid: Picture, cell: Cell) -> Picture {
  claim result.width == cell.width and result.height == cell.height
  claim result.edges().includes(grid.edges())
  claim is_repeated(result, grid, cell)

  from_corner = tiled(grid, cell, Shift { left: 0, top: 0 })
  if from_corner.edges().includes(grid.edges()) { return from_corner }

  // A sparse pattern can be cut where it's blank.
  shift = best_shift(grid, cell)
  picture = touching(tiled(grid, cell, shift), grid.edges())
  prove is_repeated_from(picture, grid, cell, shift.left, shift.top)
  picture
}

fn tiled(grid: Picture, cell: Cell, shift: Shift) -> Picture {
  claim result.width == cell.width and result.height == cell.height
  claim result.edges() == pattern_edges(grid, cell, shift.left, shift.top)
  claim every y in 0..cell.height {
    every x in 0..cell.width {
      result.has_ink(x, y) == pattern_has(grid, shift.left + x, shift.top + y)
    }
  }

  if grid.width == 0 or grid.height == 0 { return Picture.blank(cell.width, cell.height) }
  Picture.traced(cell.width, cell.height, (x, y) => {
    grid.has_ink((shift.left + x) % grid.width, (shift.top + y) % grid.height)
  })
}

// Adds a pixel in the middle of each wanted edge that the picture doesn't touch.
fn touching(take picture: Picture, wanted: Edges) -> Picture {
  require picture.width > 0, picture.height > 0
  claim result.width == old picture.width and result.height == old picture.height
  claim result.edges().includes(wanted)
  claim every y in 0..result.height {
    every x in 0..result.width {
      result.has_ink(x, y)
        == ((old picture).has_ink(x, y)
          or is_added(x, y, wanted, (old picture).edges(), result.width, result.height))
    }
  }

  missing = wanted.without(picture.edges())
  if missing.left { picture.add_ink(0, picture.height / 2) }
  if missing.right { picture.add_ink(picture.width - 1, picture.height / 2) }
  if missing.top { picture.add_ink(picture.width / 2, 0) }
  if missing.bottom { picture.add_ink(picture.width / 2, picture.height - 1) }
  picture
}

// Prefers a shift that isn't solid, then one that leaves fewer edges, and then the one whose share
// of ink is closest to the grid's.
fn best_shift(grid: Picture, cell: Cell) -> Shift {
  require grid.width > 0, grid.height > 0
  claim result.left < grid.width and result.top < grid.height

  tally = Tally(grid)
  wanted = grid.edges()
  grid_ink = grid.ink_count()
  grid_area = grid.width * grid.height
  cell_area = cell.width * cell.height
  shifts = List.filled_by(grid_area, at => Shift { left: at % grid.width, top: at / grid.width })
  shifts.min_by(shift => {
    Shift { left, top } = shift
    touched = Edges {
      left: tally.ink_in(left, top, 1, cell.height) > 0,
      right: tally.ink_in(left + cell.width - 1, top, 1, cell.height) > 0,
      top: tally.ink_in(left, top, cell.width, 1) > 0,
      bottom: tally.ink_in(left, top + cell.height - 1, cell.width, 1) > 0,
    }

    ink = tally.ink_in(left, top, cell.width, cell.height)
    (
      ink == cell_area,
      wanted.without(touched).count(),
      (ink * grid_area - grid_ink * cell_area).abs(),
    )
  }) else panic("the grid has a pixel")
}

// A summed-area table, which counts the ink in any part of the pattern without drawing it. There's
// a shift for each of the grid's pixels, so drawing them all would be slow for a large grid.
// `sums[y][x]` is the ink in the grid's first y rows and x columns.
type Tally { width: Size, height: Size, sums: List<List<Int>> }

fn Tally.new(grid: Picture) -> Tally {
  var sums = List.filled(grid.height + 1, List.filled(grid.width + 1, 0))
  for y in 0..grid.height {
    var in_row = 0
    for x in 0..grid.width {
      if grid.has_ink(x, y) { in_row += 1 }
      sums[y + 1][x + 1] = sums[y][x + 1] + in_row
    }
  }

  Tally { width: grid.width, height: grid.height, sums }
}

// The ink that's above y and to the left of x, which may be many grids away.
fn Tally.ink_before(self, x: Int, y: Int) -> Int {
  (across, columns) = (x / @width, x % @width)
  (down, rows) = (y / @height, y % @height)
  down * (across * @sums[@height][@width] + @sums[@height][columns])
    + across * @sums[rows][@width]
    + @sums[rows][columns]
}

fn Tally.ink_in(self, left: Int, top: Int, width: Int, height: Int) -> Int {
  @ink_before(left + width, top + height)
    - @ink_before(left, top + height)
    - @ink_before(left + width, top)
    + @ink_before(left, top)
}
