// A rectangle of pixels, each inked or blank. x runs to the right and y runs down, both from 0.

// The positions start..end along one axis.
pub data Span { start: Int, end: Int }

pub fn Span.size(self) -> Int { @end - @start }

pub fn Span.has(self, at: Int) -> Bool { @start <= at < @end }

pub data Bounds { columns: Span, rows: Span }

// Which edges of a picture its ink touches.
pub data Edges { left: Bool = false, right: Bool = false, top: Bool = false, bottom: Bool = false }

pub fn Edges.includes(self, other: Edges) -> Bool {
  (@left or not other.left)
    and (@right or not other.right)
    and (@top or not other.top)
    and (@bottom or not other.bottom)
}

pub fn Edges.without(self, other: Edges) -> Edges {
  Edges {
    left: @left and not other.left,
    right: @right and not other.right,
    top: @top and not other.top,
    bottom: @bottom and not other.bottom,
  }
}

pub fn Edges.count(self) -> Int {
  [@left, @right, @top, @bottom].count(is_touched => is_touched)
}

pub type Picture { pub readonly width: Size, pub readonly height: Size, pixels: List<Bool> }
  claim @pixels.size == @width * @height

pub fn Picture.blank(width: Size, height: Size) -> Picture {
  claim result.width == width and result.height == height and result.is_blank()

  Picture { width, height, pixels: List.filled(width * height, false) }
}

// This is `has_ink` for a claim's numbers, which have no limit.
pub spec fn Picture.is_inked(self, x: Int, y: Int) -> Bool {
  0 <= x < @width and 0 <= y < @height and @has_ink(x, y)
}

// Everything outside the picture is blank.
pub fn Picture.has_ink(self, x: Int, y: Int) -> Bool {
  0 <= x < @width and 0 <= y < @height and @pixels[y * @width + x]
}

// Makes a picture by asking whether each (x, y) is inked.
pub fn Picture.traced(width: Size, height: Size, has_ink: fn(Int, Int) -> Bool) -> Picture {
  claim result.width == width and result.height == height
  claim every y in 0..height {
    every x in 0..width { result.has_ink(x, y) == has_ink(x, y) }
  }

  pixels = List.filled_by(width * height, at => has_ink(at % width, at / width))
  Picture { width, height, pixels }
}

// Reads rows of `#` and `.`, which are all as long as the first.
pub fn Picture.of_rows(rows: [Str]) -> Picture {
  Picture.traced(rows.first()?.size else 0, rows.size, (x, y) => rows[y][x] == '#')
}

pub fn Picture.add_ink(edit self, x: Int, y: Int) {
  require 0 <= x < @width, 0 <= y < @height
  claim @width == old @width and @height == old @height and @has_ink(x, y)
  claim every row in 0..@height {
    every column in 0..@width {
      @has_ink(column, row) == ((old self).has_ink(column, row) or column == x and row == y)
    }
  }

  @pixels[y * @width + x] = true
}

pub fn Picture.ink_count(self) -> Int {
  claim (result == 0) == @is_blank()

  prove every at in 0..@pixels.size {
    if @pixels[at] { not @is_blank() }
  } by {
    inked_is_not_blank(self, at % @width, at / @width)
  }

  @pixels.count(is_inked => is_inked)
}

proof fn inked_is_not_blank(picture: Picture, x: Int, y: Int) {
  require picture.is_inked(x, y)
  claim not picture.is_blank()
}

// The number of pixels in which two pictures of the same size differ.
pub fn Picture.difference(self, other: Picture) -> Int {
  require @width == other.width, @height == other.height

  var count = 0
  for at, is_inked in @pixels {
    if is_inked != other.pixels[at] { count += 1 }
  }

  count
}

pub fn Picture.row_has_ink(self, y: Int) -> Bool {
  claim result == any x in 0..@width { @has_ink(x, y) }

  for x in 0..@width {
    if @has_ink(x, y) { return true }
  }

  false
}

pub fn Picture.column_has_ink(self, x: Int) -> Bool {
  claim result == any y in 0..@height { @has_ink(x, y) }

  for y in 0..@height {
    invariant every above in 0..y { not @has_ink(x, above) }

    if @has_ink(x, y) { return true }
  }

  false
}

pub fn Picture.edges(self) -> Edges {
  Edges {
    left: @column_has_ink(0),
    right: @column_has_ink(@width - 1),
    top: @row_has_ink(0),
    bottom: @row_has_ink(@height - 1),
  }
}

// The claims elsewhere speak of `edges` and `includes`. This says what those mean in pixels.
pub proof fn edges_are_ink(after: Picture, before: Picture) {
  require after.edges().includes(before.edges())
  claim every y in 0..before.height {
    if before.has_ink(0, y) {
      any row in 0..after.height { after.has_ink(0, row) }
    }
  }

  claim every y in 0..before.height {
    if before.has_ink(before.width - 1, y) {
      any row in 0..after.height { after.has_ink(after.width - 1, row) }
    }
  }

  claim every x in 0..before.width {
    if before.has_ink(x, 0) {
      any column in 0..after.width { after.has_ink(column, 0) }
    }
  }

  claim every x in 0..before.width {
    if before.has_ink(x, before.height - 1) {
      any column in 0..after.width { after.has_ink(column, after.height - 1) }
    }
  }
}

// Whether the bounds hold all the ink, and have some on each of their sides.
pub spec fn Picture.is_bounded_by(self, ink: Bounds) -> Bool {
  0 <= ink.columns.start < ink.columns.end <= @width
    and 0 <= ink.rows.start < ink.rows.end <= @height
    and (any y in 0..@height { @has_ink(ink.columns.start, y) })
    and (any y in 0..@height { @has_ink(ink.columns.end - 1, y) })
    and (any x in 0..@width { @has_ink(x, ink.rows.start) })
    and (any x in 0..@width { @has_ink(x, ink.rows.end - 1) })
    and every y in 0..@height {
      every x in 0..@width { not @has_ink(x, y) or ink.columns.has(x) and ink.rows.has(y) }
    }
}

pub spec fn Picture.is_blank(self) -> Bool {
  every y in 0..@height {
    every x in 0..@width { not @has_ink(x, y) }
  }
}

// The smallest rectangle that holds all the ink, or none if there isn't any.
pub fn Picture.ink_bounds(self) -> Bounds? {
  claim if result is some(ink) { @is_bounded_by(ink) } else { @is_blank() }

  columns = try span_where(@width, x => @column_has_ink(x))
  rows = try span_where(@height, y => @row_has_ink(y))
  Bounds { columns, rows }
}

// The shortest span that has every position in 0..size that's wanted.
fn span_where(size: Size, is_wanted: fn(Int) -> Bool) -> Span? {
  claim if result is some(span) {
    0 <= span.start < span.end <= size and is_wanted(span.start) and is_wanted(span.end - 1)
  }

  claim every at in 0..size {
    if is_wanted(at) { result is some(span) and span.has(at) }
  }

  var start = 0, end: Int = size
  while start < end and not is_wanted(start) { start += 1 }
  while start < end and not is_wanted(end - 1) { end -= 1 }
  if start < end { Span { start, end } } else { none }
}

pub fn Picture.crop(self, bounds: Bounds) -> Picture {
  Picture.traced(bounds.columns.size(), bounds.rows.size(), (x, y) => {
    @has_ink(bounds.columns.start + x, bounds.rows.start + y)
  })
}

pub fn Picture.row_text(self, y: Int) -> Text {
  var text = ""
  for x in 0..@width {
    text.push(if @has_ink(x, y) { '#' } else { '.' })
  }

  text
}

// Gives the rows with a space between them, as in "#. .#".
pub Picture is Shown {
  fn text(self) -> Text { List.filled_by(@height, y => @row_text(y)).join(" ") }
}

expect "{Picture.of_rows(["#..", ".##"])}" == "#.. .##"
expect "{Picture.blank(2, 1)}" == ".."
expect not Picture.of_rows(["##", "##"]).has_ink(2, 0)
expect Picture.blank(2, 2).ink_bounds() is none

expect Picture.of_rows(["...", ".#.", "..#", "..."]).ink_bounds()
  == Bounds { columns: Span { start: 1, end: 3 }, rows: Span { start: 1, end: 3 } }
