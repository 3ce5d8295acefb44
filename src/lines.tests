import ./helpers { Sketch, Small, grid }

fn resized(char: Char, rows: Str, width: Side, height: Side) -> Picture {
  kind = kind_of(char) else panic("the test names a line-drawing character")
  resize(kind, grid(rows), Cell { width, height, ascent: 0 })
}

expect kind_of(each('-', '|', '+', '_', '■', '\u{24ff}')) is none

test "every box and block character is for drawing lines" {
  for code in u32(0x2500)..=0x259f { expect Char.of(code) is some(c) and kind_of(c) is not none }
}

test "a stroke is extended or shortened, and keeps its thickness" {
  expect resized('┌', "... .## .#.", 6, 5) == grid("...... ...... ..#### ..#... ..#...")
  expect resized('┌', "..... ..... ..### ..#.. ..#..", 3, 3) == grid("... .## .#.")
}

test "a block keeps its share of the cell, and a thin one doesn't vanish" {
  expect resized('▗', ".. .#", 4, 4) == grid(".... .... ..## ..##")
  expect resized('▕', ".......#", 2, 2) == grid(".# .#")
}

test "a shade is repeated, and is shifted if that would take it off an edge" {
  expect resized('▒', "#. .#", 5, 3) == grid("#.#.# .#.#. #.#.#")
  expect resized('░', "#... ...#", 2, 2) == grid(".# #.")
}

test "a grid of the cell's own size is left alone" (kind: Kind, sketch: Sketch) {
  cell = Cell { width: sketch.width, height: sketch.height, ascent: 0 }
  expect resize(kind, sketch.picture(), cell) == sketch.picture()
}

fn last_column(picture: Picture) -> List<Bool> {
  List.filled_by(picture.height, y => picture.has_ink(picture.width - 1, y))
}

test "two characters that joined still join" (
  kind: Kind,
  sketch: Sketch,
  width: Small,
  height: Small,
) {
  // A shade is a texture, and a narrower cell folds more than the last column into the edge.
  if kind is :shade or width < sketch.width { return }

  left = sketch.picture()
  right = Picture.traced(left.width, left.height, (_, y) => left.has_ink(left.width - 1, y))
  cell = Cell { width, height, ascent: 0 }
  neighbor = resize(kind, right, cell)
  expect last_column(resize(kind, left, cell))
    == List.filled_by(height, y => neighbor.has_ink(0, y))
}
