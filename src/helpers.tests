// Short ways to write pictures and mistakes in tests.
import ./font { Font }
import ./picture { Picture }
import ./source { Mistake }

pub fn mistake_of(parse: fn() -> Font fails Mistake) -> Text {
  _ = parse() catch e { return "{e.line}: {e.message}" }
  "none"
}

// Reads rows with a space between them, as in "#. .#".
pub fn grid(rows: Str) -> Picture { Picture.of_rows(rows.words().list()) }

pub type Small = Int where 1 <= it <= 8

// Any picture of up to 8 by 8 pixels, for generated tests.
pub data Sketch { width: Small, height: Small, bits: u64 }

pub fn Sketch.picture(self) -> Picture {
  Picture.traced(@width, @height, (x, y) => (@bits >> (y * @width + x)) & 1 == 1)
}

// A row in hex digits, padded to whole bytes.
pub fn row_digits(picture: Picture, y: Int) -> Text {
  var bytes = List.filled(picture.width.ceil_div(8), 0)
  for x in 0..picture.width {
    if picture.has_ink(x, y) { bytes[x / 8] += 128 >> (x % 8) }
  }

  bytes.map(byte => byte.hex(2)).join("")
}
