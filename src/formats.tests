import ./helpers { Sketch, mistake_of, row_digits }
import ./picture { Picture }

const hex_line = "0041:0000000018242442427E424242420000"

test "a format is told by how the file begins, after any blank lines" {
  start = each("", "\n \r\n", "\u{feff}")
  expect parse("{start}{hex_line}\r\n") == hex.parse(hex_line)
  expect parse("{start}STARTFONT 2.1\r\nENDFONT").is_empty()
  expect parse("{start}chars A\r\n#") == grids.parse("chars A\n#")
}

test "any other file is read as grids" {
  expect mistake_of(() => parse(each("0041", ":00", "0041 :00", "x41:00", "COMMENT\nSTARTFONT")))
    == "1: expected `chars`, `descent` or rows of `#` and `.`"
  expect parse(each("", "// {hex_line}")).is_empty()
}

// Rule 8. Nothing after `parse` knows the format, so equal fonts give equal files.
test "the same drawing reads the same in every format" (
  char: Char,
  sketch: Sketch,
  left: u8,
  top: u8,
  is_wide: Bool,
) {
  ink = sketch.picture()
  width = if is_wide { 16 } else { 8 }
  (x0, y0) = (Int(left) % (width - ink.width + 1), Int(top) % (16 - ink.height + 1))
  grid = Picture.traced(width, 16, (x, y) => ink.has_ink(x - x0, y - y0))

  code = Int(char)
  as_grids = "descent 2\nchars U+{code.hex(4)}\n{"{grid}".replace(" ", "\n")}"
  as_hex = "{code.hex(4)}:{List.filled_by(16, y => row_digits(grid, y)).join("")}"
  as_bdf = """
    STARTFONT 2.1
    FONTBOUNDINGBOX 16 16 0 -2
    STARTCHAR any
    ENCODING {code}
    DWIDTH {width} 0
    BBX {ink.width} {ink.height} {x0} {14 - y0 - ink.height}
    BITMAP
    {List.filled_by(ink.height, y => row_digits(ink, y)).join("\n")}
    ENDCHAR
    ENDFONT
    """
  expect parse(as_hex) == parse(as_grids) and parse(as_bdf) == parse(as_grids)
  expect parse(as_grids)[char].picture == grid
}
