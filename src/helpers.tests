// Short ways to write pictures and mistakes in tests.
import ./picture { Picture }
import ./source { Mistake }

pub fn mistake_of<T>(parse: fn() -> T fails Mistake) -> Text {
  _ = parse() catch e { return "{e.line}: {e.message}" }
  "none"
}

// The file with one byte changed, or cut short there if there's no new byte.
pub fn damaged(file: [u8], position: u8, new_byte: u8?) -> List<u8> {
  var bytes = copy file
  at = Int(position) % bytes.size
  if new_byte is some(byte) { bytes[at] = byte } else { bytes.truncate(at) }
  bytes
}

// Reads rows with a space between them, as in "#. .#".
pub fn grid(rows: Str) -> Picture { Picture.of_rows(rows.words().list()) }

pub type Small = Int where 1 <= it <= 8

// Any picture of up to 8 by 8 pixels, for generated tests.
pub data Sketch { width: Small, height: Small, bits: u64 }

pub fn Sketch.picture(self) -> Picture {
  Picture.traced(@width, @height, (x, y) => (@bits >> (y * @width + x)) & 1 == 1)
}

// A BDF font whose boxes are 6 rows high, with a descent of 1. Each character is its ENCODING, its
// DWIDTH, its BBX and its rows.
pub fn bdf_font(bounding_box: Str, chars: [(Int, Int, Str, Str)]) -> Text {
  var text = """
    STARTFONT 2.1
    COMMENT a test
    FONT test
    SIZE 6 75 75
    FONTBOUNDINGBOX {bounding_box}
    STARTPROPERTIES 4
    FONT_ASCENT 5
    FONT_DESCENT 1
    CHARSET_REGISTRY "ISO10646"
    CHARSET_ENCODING "1"
    ENDPROPERTIES
    CHARS {chars.size}

    """
  for (code, width, bbx, rows) in chars {
    text.add(
      "STARTCHAR c{code}\nENCODING {code}\nSWIDTH 500 0\nDWIDTH {width} 0\nBBX {bbx}\nBITMAP\n"
    )
    for row in rows.words() { text.add("{row}\n") }
    text.add("ENDCHAR\n")
  }

  text + "ENDFONT\n"
}

// A row in hex digits, padded to whole bytes.
pub fn row_digits(picture: Picture, y: Int) -> Text {
  var bytes = List.filled(picture.width.ceil_div(8), 0)
  for x in 0..picture.width {
    if picture.has_ink(x, y) { bytes[x / 8] += 128 >> (x % 8) }
  }

  bytes.map(byte => byte.hex(2)).join("")
}
