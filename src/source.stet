// What the input files have in common: numbered lines, comments and the names of characters.
import unicode

// Something that's wrong in an input file.
pub data Mistake { line: Int, message: Text }

// Leaves out the byte-order mark, if there is one.
pub fn without_mark(file: [u8]) -> [u8] { file.strip_prefix("\u{feff}") else file }

// Calls `read_line` with the number and the trimmed bytes of each line that isn't blank.
pub fn each_line<E>(file: [u8], read_line: fn(Int, [u8]) fails E) {
  var number = 0
  for bytes in without_mark(file).split('\n') {
    number += 1
    text = bytes.trim()
    if not text.is_empty() { read_line(number, text) }
  }
}

// Calls `read_line` with the number and the words of each line that isn't blank or a comment.
pub fn each_statement<E>(file: [u8], read_line: fn(Int, [Str]) fails E) {
  each_line(file, (number, bytes) => {
    words = decode_line(bytes, number).words().list()
    if words.first() is some(first) and not first.starts_with("//") { read_line(number, words) }
  })
}

pub fn decode_line(bytes: [u8], line: Int) -> Str {
  bytes.utf8() else fail Mistake { line, message: "the line isn't UTF-8" }
}

// A character is named by itself, or by its code point, as in U+00E9.
pub fn parse_char(name: Str) -> Char? {
  if name.char_list() is [char] { return char }
  digits = try name.strip_prefix("U+")
  Char.of(try u32.of(try digits.parse_digits(16)))
}

pub fn read_char(name: Str, line: Int) -> Char {
  parse_char(name)
    else fail Mistake { line, message: "expected one character or U+XXXX, but found `{name}`" }
}

// Reads digits that have been checked, and returns none for a surrogate.
pub fn read_code(digits: [u8], radix: Int, line: Int) -> Char? {
  code = digits.parse_digits_max(radix, 0x10ffff)
    else fail Mistake { line, message: "the code is above U+10FFFF" }
  Char.of(u32(code))
}

pub fn code_point(char: Char) -> Text { "U+{Int(char).hex(4).upper_ascii()}" }

// Returns whether a character makes a mark of its own, so that it's safe and useful to print.
pub fn is_visible(char: Char) -> Bool {
  char != ' '
    and unicode.is_printable(char)
    and unicode.char_width(char) > 0
    and not unicode.is_default_ignorable(char)
}

// Names a character for a person, as in "U+00E9 é".
pub fn label(char: Char) -> Text {
  if is_visible(char) { "{code_point(char)} {char}" } else { code_point(char) }
}

expect parse_char("é") == 'é' and parse_char("U+e9") == 'é' and parse_char("U") == 'U'
expect parse_char(each("", "ab", "U+", "U+D800", "U+110000", "U+100000041", "U+-1")) is none
expect label('é') == "U+00E9 é" and label('\u{1b}') == "U+001B" and label('\u{301}') == "U+0301"
