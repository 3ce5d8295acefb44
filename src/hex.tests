import ./helpers { mistake_of }

const blank = "00000000000000000000000000000000"

fn mistake_in(file: [u8]) -> Text { mistake_of(() => parse(file)) }

test "a character has 16 rows with a descent of 2, and 8 columns for every 32 digits" {
  drawings = parse("41:81{blank[4..]}3c\n4E00:8001{blank}{blank[8..]}fFf0\n42:{blank.repeat(3)}")
  expect drawings.keys() == ['A', '一', 'B']
  expect drawings.values().map(each => (each.picture.width, each.picture.height, each.descent))
    == [(8, 16, 2), (16, 16, 2), (24, 16, 2)]
  expect drawings['A'].picture.row_text(0) == "#......#"
  expect drawings['A'].picture.row_text(15) == "..####.."
  expect drawings['一'].picture.row_text(0) == "#..............#"
  expect drawings['一'].picture.row_text(15) == "############...."
  expect drawings.values().map(each => each.picture.ink_count()) == [6, 14, 0]
}

test "surrogates are skipped, even if they're repeated" {
  codes = ["D7FF", "D800", "d800", "DFFF", "E000", "0010ffff"]
  expect parse(codes.map(code => "{code}:{blank}\n").join("")).keys()
    == ['\u{d7ff}', '\u{e000}', '\u{10ffff}']
}

test "a mistake is reported with its line" {
  expect mistake_in("41:{blank}\n\n{each("42", ":{blank}", "4G:{blank}", "-1:{blank}")}")
    == "3: expected a code in hex digits, and then a colon"
  expect mistake_in("41:{blank[1..]}{each("g", "é", " 0")}")
    == "1: expected only hex digits after the colon"
  size = each(0, 16, 31, 33, 48)
  expect mistake_in("41:{"0".repeat(size)}")
    == "1: expected 32 digits for every 8 columns, but found {size}"
  expect mistake_in("{each("110000", "100000041", "10000000000000041")}:{blank}")
    == "1: the code is above U+10FFFF"
  expect mistake_in("4a:{blank}\r\n004A:{blank}") == "2: U+004A J is drawn twice"
}
