// Reads a font in Unifont's .hex format, which has a line of CODE:DIGITS for each character.
import ./font { Drawing, Font }
import ./picture { Picture }
import ./source { Mistake }

const height = 16
const descent = 2
const hex_digits = ascii_set("0123456789ABCDEFabcdef")

pub fn is_digits(text: [u8]) -> Bool { text.skip(0, hex_digits) == text.size }

// Whether the digits have ink at this position. Each is four pixels, starting with its highest bit.
pub fn has_ink(digits: [u8], at: Int) -> Bool {
  value = digits[at / 4].to_digit(16) else panic("the digits have been checked")
  (value >> (3 - at % 4)) & 1 == 1
}

pub fn starts_with_code(text: [u8]) -> Bool {
  end = text.skip(0, hex_digits)
  end > 0 and text.get(end) == ':'
}

fn read_drawing(digits: [u8], line: Int) -> Drawing {
  if not is_digits(digits) {
    fail Mistake { line, message: "expected only hex digits after the colon" }
  }

  if digits.is_empty() or digits.size % 32 != 0 {
    fail Mistake {
      line,
      message: "expected 32 digits for every 8 columns, but found {digits.size}",
    }
  }

  width = digits.size / 32 * 8
  picture = Picture.traced(width, height, (x, y) => has_ink(digits, y * width + x))
  Drawing { picture, descent }
}

pub fn parse(file: [u8]) -> Font {
  var drawings = Map<Char, Drawing>()
  source.each_line(file, (line, text) => {
    if not starts_with_code(text) {
      fail Mistake { line, message: "expected a code in hex digits, and then a colon" }
    }

    colon = text.find_or_end(':')
    char = source.read_code(text[..colon], 16, line)
    drawing = read_drawing(text[colon + 1..], line)
    if char is some(drawn) { font.add(edit drawings, drawn, drawing, line) }
  })

  drawings
}
