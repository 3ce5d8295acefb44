import ./helpers { mistake_of }

const hex_line = "0041:0000000018242442427E424242420000"

test "a format is told by how the file begins, after any blank lines" {
  start = each("", "\n \r\n", "\u{feff}")
  expect parse("{start}{hex_line}\r\n") == hex.parse(hex_line)
  expect parse("{start}STARTFONT 2.1\r\nENDFONT").is_empty()
  expect parse("{start}chars A\r\n#") == font.parse("chars A\n#")
}

test "any other file is read as grids" {
  expect mistake_of(() => parse(each("0041", ":00", "0041 :00", "x41:00", "COMMENT\nSTARTFONT")))
    == "1: expected `chars`, `descent` or rows of `#` and `.`"
  expect parse(each("", "// {hex_line}")).is_empty()
}
