import ./helpers { Sketch, Small, grid }

fn repeated(rows: Str, width: Small, height: Small) -> Picture {
  repeat(grid(rows), Cell { width, height, ascent: 0 })
}

test "a pattern starts at the corner, unless that would take it off an edge" {
  expect repeated("#... ..#.", 7, 2) == grid("#...#.. ..#...#")
  expect repeated("...# .#..", 5, 4) == grid("..#.. #...# ..#.. #...#")
}

test "a pattern that leaves an edge however it's shifted gains a pixel there" {
  expect repeated("#... .... .... #...", 3, 3) == grid("#.. ... .#.")
  expect repeated("#... .... .... ...#", 3, 3) == grid("#.. ..# .#.")
}

test "a pattern with large dots isn't shifted to where it's solid" {
  expect repeated("#..# .... .... #..#", 2, 2) == grid("## .#")
}

test "of the shifts that touch its edges, a pattern takes the one that's closest in darkness" {
  expect repeated(".##.#......#", 4, 1) == grid("...#")
  expect repeated(".#..######", 4, 1) == grid(".###")
}

// The pattern as the cell would show it from each of the grid's pixels, with the corner first.
fn every_shift(pattern: Picture, width: Small, height: Small) -> List<Picture> {
  List.filled_by(pattern.width * pattern.height, at => Picture.traced(width, height, (x, y) => {
    pattern.has_ink((at + x) % pattern.width, (at / pattern.width + y) % pattern.height)
  }))
}

test "a shade gains no more pixels than it has to, and is solid only if it has to be" (
  sketch: Sketch,
  thinning: u64,
  width: Small,
  height: Small,
) {
  pattern = Sketch { ..sketch, bits: sketch.bits & thinning }.picture()
  shade = repeat(pattern, Cell { width, height, ascent: 0 })
  shifts = every_shift(pattern, width, height)
  if shifts[0].edges().includes(pattern.edges()) {
    expect shade == shifts[0]
    return
  }

  if width > 1 and height > 1 { expect shade.ink_count() < width * height }
  gained = shifts.map(shifted => shade.difference(shifted)).min() else panic("a grid has a pixel")
  for shifted in shifts.filter(shifted => shifted.ink_count() < width * height) {
    expect gained <= pattern.edges().without(shifted.edges()).count()
  }
}
