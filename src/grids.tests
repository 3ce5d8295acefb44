import ./helpers { damaged, mistake_of }

fn mistake_in(file: [u8]) -> Text { mistake_of(() => parse(file)) }

test "grids stand side by side, and a descent lasts until the next one" {
  drawings =
    parse("// A font\nchars a U+0020\n  #.#  .\n  .#.  .\n\ndescent 1\nchars #\n#\nchars /\n.")
  expect drawings.keys() == ['a', ' ', '#', '/']
  expect "{drawings['a'].picture}" == "#.# .#." and "{drawings[' '].picture}" == ". ."
  expect drawings.values().map(drawing => drawing.descent) == [0, 0, 1, 1]
}

test "a file from Windows reads the same" {
  expect parse("\u{feff}chars a\r\n#.\r\n") == parse("chars a\n#.")
}

test "a mistake is reported with its line" {
  expect mistake_in("##") == "1: expected `chars` before a grid"
  expect mistake_in("chars a\n#\ndescent 1\n#") == "4: expected `chars` before a grid"
  expect mistake_in("chars") == "1: `chars` names no characters"
  expect mistake_in("chars ab") == "1: expected one character or U+XXXX, but found `ab`"
  expect mistake_in("chars a\nchars b\n#") == "1: no grid follows `chars`"
  expect mistake_in("chars a b\n#") == "2: expected a row of 2 grids, but found 1"
  expect mistake_in("chars a\n##\n\n#") == "4: U+0061 a is 2 wide, but this row is 1"
  expect mistake_in("chars a\n#x") == "2: expected `chars`, `descent` or rows of `#` and `.`"
  expect mistake_in("chars a\n#\nchars U+61\n#") == "3: U+0061 a is drawn twice"
  expect mistake_in(each("descent", "descent x", "descent 1 2", "descent 9999999999"))
    == "1: `descent` takes one whole number, which fits in 32 bits"
  expect mistake_in([10, 255]) == "2: the line isn't UTF-8"
}

test "a damaged font is read or refused, without a panic" (position: u8, new_byte: u8?) {
  file = "// c\ndescent -1\nchars é U+41\n#. #\n.# .\nchars b\n#\n"
  _ = mistake_in(damaged(file, position, new_byte))
}
