import ./helpers { damaged, mistake_of }

fn mistake_in(file: [u8]) -> Text { mistake_of(() => parse(file)) }

test "characters and ranges fill the slots in order" {
  expect parse("// Letters\n0x41 A..C é\n\n0 U+0020\n65 U+41")
    == Map.of_pairs([('A', Size(65)), ('B', 66), ('C', 67), ('é', 68), (' ', 0)])
  expect parse("1 .../ é..ê").keys() == ['.', '/', 'é', 'ê']
  expect parse("1 -...").keys() == ['-', '.']
}

test "a mistake is reported with its line" {
  expect mistake_in("-1 a") == "1: expected a slot such as 65 or 0x41, but found `-1`"
  expect mistake_in("7") == "1: expected characters after the slot"
  expect mistake_in("7 a..") == "1: expected one character or U+XXXX, but found ``"
  expect mistake_in("7 b..a") == "1: the range `b..a` runs backward"
  expect mistake_in("7 U+D7FF..U+E000") == "1: the range `U+D7FF..U+E000` includes surrogates"
  expect mistake_in("7 a\n8 a") == "2: U+0061 a already has slot 7"
  expect mistake_in("0x100000000000000 a b") == "1: the slot is too large"
}

test "a damaged list is read or refused, without a panic" (position: u8, new_byte: u8?) {
  file = "// c\n0x41 A..C é..ê\n9 U+0020 .\n"
  _ = mistake_in(damaged(file, position, new_byte))
}
