// What a font is, in any format. formats.stet reads one from a file.
import ./picture { Bounds, Picture, Span }
import ./source { Mistake }

// Room around a grid, for ink that overhangs it. The left and the right get the same, so that
// centering the whole picture centers the grid.
pub data Margins { sides: Size = 0, top: Size = 0, bottom: Size = 0 }

// A character as its font draws it. The picture is its grid and the margins around that, and the
// picture's last `descent` rows are below the baseline.
pub data Drawing { picture: Picture, descent: Int, margins: Margins = Margins {} }
  where 2 * margins.sides <= picture.width and margins.top + margins.bottom <= picture.height

// Makes a grid of this size and descent, and puts the bitmap's corner at (left, top) of it. The
// margins are just enough for the ink that's outside the grid.
pub fn Drawing.boxed(
  bitmap: Picture,
  left: Int,
  top: Int,
  width: Size,
  height: Size,
  descent: Int,
) -> Drawing {
  claim result.picture.width == width + 2 * result.margins.sides
  claim result.picture.height == result.margins.top + height + result.margins.bottom
  claim result.descent == descent + result.margins.bottom

  // Rule 5: the picture has all of the bitmap's ink, and no other.
  claim every y: Int {
    every x: Int {
      bitmap.is_inked(x, y)
        == result.picture.is_inked(x + left + result.margins.sides, y + top + result.margins.top)
    }
  }

  ink = bitmap.ink_bounds() else return Drawing { picture: Picture.blank(width, height), descent }
  margins = Margins {
    sides: max(0, max(-(left + ink.columns.start), left + ink.columns.end - width)),
    top: max(0, -(top + ink.rows.start)),
    bottom: max(0, top + ink.rows.end - height),
  }

  rows = margins.top + height + margins.bottom
  picture = Picture.traced(width + 2 * margins.sides, rows, (x, y) => {
    bitmap.has_ink(x - margins.sides - left, y - margins.top - top)
  })

  Drawing { picture, descent: descent + margins.bottom, margins }
}

pub fn Drawing.ascent(self) -> Int { @picture.height - @descent }

// Where the grid is in the picture.
pub fn Drawing.box(self) -> Bounds {
  Bounds {
    columns: Span { start: @margins.sides, end: @picture.width - @margins.sides },
    rows: Span { start: @margins.top, end: @picture.height - @margins.bottom },
  }
}

pub fn Drawing.grid(self) -> Picture {
  claim result.width == @picture.width - 2 * @margins.sides
  claim result.height == @picture.height - @margins.top - @margins.bottom
  claim every y in 0..result.height {
    every x in 0..result.width {
      result.has_ink(x, y) == @picture.is_inked(x + @margins.sides, y + @margins.top)
    }
  }

  @picture.crop(@box())
}

// The picture with only the ink that's outside the grid.
pub fn Drawing.ink_outside_grid(self) -> Picture {
  // Rule 5: each pixel is in the grid or else in this.
  claim result.width == @picture.width and result.height == @picture.height
  claim every y in 0..result.height {
    every x in 0..result.width {
      result.has_ink(x, y)
        == (@picture.has_ink(x, y) and not @grid().is_inked(x - @margins.sides, y - @margins.top))
    }
  }

  Bounds { columns, rows } = @box()
  Picture.traced(@picture.width, @picture.height, (x, y) => {
    @picture.has_ink(x, y) and not (columns.has(x) and rows.has(y))
  })
}

pub type Font = Map<Char, Drawing>

pub fn add(edit font: Font, char: Char, take drawing: Drawing, line: Int) {
  if font.has(char) {
    fail Mistake { line, message: "{source.label(char)} is drawn twice" }
  }

  font[char] = drawing
}
