import ./helpers { Sketch, Small, grid }

// The cell is 4 by 4, with one row below the baseline.
fn aligned(rows: Str, descent: Int = 0) -> Aligned {
  align(Drawing { picture: grid(rows), descent }, Cell { width: 4, height: 4, ascent: 3 })
}

test "a drawing is centered, and stands on the baseline" {
  expect aligned("## #.").picture == grid(".... .##. .#.. ....")
  expect aligned("# #", descent: 1).picture == grid(".... .... .#.. .#..")
  expect aligned("#", descent: -2).picture == grid(".#.. .... .... ....")
  expect aligned("## #.").nudge == Offset { right: 0, down: 0 }
}

test "ink that would overhang is nudged in" {
  result = aligned("#..... #..... ##....", descent: 2)
  expect result.picture == grid(".... #... #... ##..")
  expect result.nudge == Offset { right: 1, down: -1 } and result.clipped.ink_count() == 0
}

test "ink that can't fit is clipped" {
  result = aligned("###### #....#")
  expect result.picture == grid(".... #### .... ....")
  expect result.clipped == grid("#....# #....#")
}

test "every pixel is kept or clipped, and none is clipped if the ink can fit" (
  sketch: Sketch,
  descent: i32,
  width: Small,
  height: Small,
) {
  picture = sketch.picture()
  cell = Cell { width, height, ascent: height - 1 }
  result = align(Drawing { picture, descent }, cell)
  expect can_fit(Drawing { picture, descent }, cell) == (result.clipped.ink_count() == 0)
  expect result.picture.ink_count() + result.clipped.ink_count() == picture.ink_count()

  ink = picture.ink_bounds() else return
  fits = ink.columns.end - ink.columns.start <= width and ink.rows.end - ink.rows.start <= height
  expect fits == (result.clipped.ink_count() == 0)
}
