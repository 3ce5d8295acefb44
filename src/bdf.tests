import ./font { Margins }
import ./helpers { Sketch, Small, damaged, grid, mistake_of }

// The tests write a semicolon for each line break.
fn parsed(text: Str) -> Font { parse(text.replace(";", "\n")) }

fn mistake_in(text: Str) -> Text { mistake_of(() => parsed(text)) }

// The box is 3 by 3, with one row below the baseline.
const start = "STARTFONT 2.1;FONTBOUNDINGBOX 3 3 0 -1"

// A font whose one character is A. Its `body` starts on line 5 if there's no other `header`.
fn font_with(body: Str, header: Str = "") -> Text {
  "{start}{header};STARTCHAR A;ENCODING 65;{body};ENDCHAR;ENDFONT"
}

fn drawn(body: Str, header: Str = "") -> Drawing { parsed(font_with(body, header))['A'] }

test "BBX places the ink in the box, and padding isn't ink" {
  expect drawn("BBX 2 2 1 0;BITMAP;{each("80;C0", "bF;ff", "80FF;C0000000")}")
    == Drawing { picture: grid(".#. .## ..."), descent: 1 }
  expect drawn("DWIDTH 9 0;BBX 9 1 0 -1;BITMAP;41FF").picture.row_text(2) == ".#.....##"
}

test "a BBX may be empty, wherever it is" {
  body = each(
    "0 0 0 0;BITMAP",
    "0 0 900 -900",
    "2 0 0 0;BITMAP",
    "0 2 0 0;BITMAP;;",
    "0 1 0 0;BITMAP;00",
  )
  expect drawn("BBX {body}") == Drawing { picture: grid("... ... ..."), descent: 1 }
}

test "DWIDTH and the properties give the box, and FONTBOUNDINGBOX gives what they don't" {
  (width, properties, rows, descent) = each(
    ("DWIDTH 2 0", "FONT_ASCENT 1;FONT_DESCENT 0", "#.", 0),
    ("DWIDTH 0 0", "FONT_ASCENT 1", "# .", 1),
    ("DWIDTH -5 0", "FONT_DESCENT 2", ". # . .", 2),
    ("SWIDTH 2000 0", "", "... #.. ...", 1),
  )

  expect drawn("{width};BBX 1 1 0 0;BITMAP;80", ";STARTPROPERTIES 2;{properties};ENDPROPERTIES")
    == Drawing { picture: grid(rows), descent }
}

test "ink outside the box gets a margin, and a blank part of the BBX doesn't" {
  expect drawn("BBX 2 5 -1 -2;BITMAP;40;00;00;00;80") == Drawing {
    picture: grid(".#... ..... ..... ..... #...."),
    descent: 2,
    margins: Margins { sides: 1, top: 1, bottom: 1 },
  }

  expect drawn("BBX 8 3 -2 1;BITMAP;00;00;20") == drawn("BBX 1 1 0 1;BITMAP;80")
}

type Near = Int where -12 <= it <= 12

test "wherever the BBX and the box are, each pixel is in its place and no other is inked" (
  sketch: Sketch,
  left: Near,
  bottom: Near,
  width: Small,
  ascent: Near,
  descent: Near,
) {
  bitmap = sketch.picture()
  rows = List.filled_by(bitmap.height, y => helpers.row_digits(bitmap, y)).join(";")
  drawing = drawn(
    "DWIDTH {width} 0;BBX {bitmap.width} {bitmap.height} {left} {bottom};BITMAP;{rows}",
    ";FONT_ASCENT {ascent};FONT_DESCENT {descent}",
  )

  expect drawing.grid().width == width and drawing.grid().height == max(ascent + descent, 0)
  expect drawing.descent - drawing.margins.bottom == descent
  expect drawing.picture.ink_count() == bitmap.ink_count()
  expect drawing.grid().ink_count() + drawing.ink_outside_grid().ink_count() == bitmap.ink_count()
  corner = (drawing.margins.sides + left, drawing.ascent() - bottom - bitmap.height)
  expect bitmap == Picture.traced(bitmap.width, bitmap.height, (x, y) => {
    drawing.picture.has_ink(corner.0 + x, corner.1 + y)
  })
}

test "surrogates and negative ENCODINGs are skipped, even if they're repeated" {
  chars = ["-1", "-1 66", "55296", "55296", "57343", "0", "1114111"].map(
    code => "STARTCHAR x;ENCODING {code};BBX 0 0 0 0;ENDCHAR"
  )
  expect parsed("{start};{chars.join(";")};ENDFONT").keys() == ['\u{0}', '\u{10ffff}']
}

test "comments, other properties and what follows the font are ignored, whatever their bytes" {
  header = ";COMMENT ~;STARTPROPERTIES 3;NOTICE \"~\";~ ~;ENCODING x;ENDFONT 1;ENDPROPERTIES"
  text = font_with("COMMENT ENDCHAR;;BBX\t1 2 0 0 ;BITMAP;80;COMMENT~;;80", header) + ";~"
  expect parse(text.replace(";", "\r\n").bytes.replace("~", [0xff, 0, 0xa9]))['A']
    == drawn("BBX 1 2 0 0;BITMAP;80;80")
}

fn with_charset(registry: Str, encoding: Str) -> Text {
  properties = "CHARSET_REGISTRY \"{registry}\";CHARSET_ENCODING \"{encoding}\""
  font_with("BBX 0 0 0 0", ";STARTPROPERTIES 2;{properties};ENDPROPERTIES")
}

test "a font may name Unicode, Latin-1 or no character set" {
  (registry, encoding) = each(
    ("ISO10646", "1"),
    ("iso10646", ""),
    ("ISO8859", "1"),
    ("iso8859", "1"),
    ("ISO8859-1", ""),
    ("", ""),
  )

  expect mistake_in(with_charset(registry, encoding)) == "none"
}

test "any other character set is refused by name" {
  (registry, encoding) =
    each(("KOI8", "R"), ("ISO8859", "2"), ("iso8859", "15"), ("ISO106460", "1"))
  expect mistake_in(with_charset(registry, encoding))
    == "4: the character set is {registry}-{encoding}, not ISO10646 or ISO8859-1"
}

test "an X11 font name gives the character set, if the properties don't" {
  name = ";FONT -misc-fixed-medium-r-normal--13-120-75-75-C-70"
  expect mistake_in(font_with("BBX 0 0 0 0", "{name}-KOI8-R"))
    == "3: the character set is KOI8-R, not ISO10646 or ISO8859-1"
  header =
    each("{name}-iso10646-1", "{name}--", "{name}-KOI8-R;CHARSET_REGISTRY ISO10646", ";FONT a-b")
  expect mistake_in(font_with("BBX 0 0 0 0", header)) == "none"
}

test "a mistake in a character is reported with its line" {
  (body, mistake) = each(
    ("BBX 1 1 0 0;BITMAP;8G", "7: expected a row of hex digits, or ENDCHAR"),
    ("BBX 1 1 0 0;BITMAP;80 00", "7: expected a row of hex digits, or ENDCHAR"),
    ("BBX 1 1 0 0;BITMAP;80zz", "7: expected a row of hex digits, or ENDCHAR"),
    ("BBX 9 1 0 0;BITMAP;80", "7: expected 4 digits, but found 2"),
    ("BBX 1 1 0 0;BITMAP;8", "7: expected 2 digits, but found 1"),
    ("BBX 1 2 0 0;BITMAP;80", "8: expected 2 rows, but found 1"),
    ("BBX 1 1 0 0;BITMAP;80;80", "9: expected 1 row, but found 2"),
    ("BBX 1 1 0 0;80", "7: expected 1 row, but found 0"),
    ("BBX 0 0 0 0;BITMAP;00", "8: expected 0 rows, but found 1"),
    ("BITMAP", "3: the character has no BBX"),
    ("BITMAP;80", "3: the character has no BBX"),
    ("BBX -1 0 0 0", "5: BBX has a negative size"),
    ("BBX 1 1 0 0;BITMAP;80;STARTCHAR B", "3: the character has no ENDCHAR"),
    ("BBX 0 0 0 0;ENDCHAR;ENCODING 66", "7: expected STARTCHAR or ENDFONT"),
    ("BBX 0 0 0 0;ENDCHAR;STARTCHAR B;BBX 0 0 0 0", "7: the character has no ENCODING"),
    ("BBX 0 0 0 0;ENDCHAR;STARTCHAR B;ENCODING 65;BBX 0 0 0 0", "7: U+0041 A is drawn twice"),
    ("ENCODING 1114112", "5: the code is above U+10FFFF"),
    ("ENCODING", "5: ENCODING takes a whole number"),
    ("ENCODING -x", "5: ENCODING takes a whole number"),
  )

  expect mistake_in(font_with(body)) == mistake
}

test "a font that lacks a part is refused" {
  expect mistake_in("{start};STARTCHAR A;ENCODING 65;") == "4: the file ends with no ENDFONT"
  expect mistake_in("{start};STARTPROPERTIES 0;ENDFONT") == "4: the file ends with no ENDPROPERTIES"
  expect mistake_in("{start};ENCODING 65") == "3: expected STARTCHAR or ENDFONT"

  whole = "STARTFONT;FONT_ASCENT 1;FONT_DESCENT 0;STARTCHAR;ENCODING 0;DWIDTH 1 0;BBX 0 0 0 0;"
    + "ENDCHAR;ENDFONT"
  keyword = each("FONT_ASCENT", "FONT_DESCENT", "DWIDTH")
  expect mistake_in(whole) == "none"
  expect mistake_in(whole.replace(keyword, "COMMENT"))
    == "4: the character has no {keyword} or FONTBOUNDINGBOX"
}

test "a size or an offset is a whole number, up to 1,000 either way" {
  (keyword, count) =
    each(("FONTBOUNDINGBOX", 4), ("FONT_ASCENT", 1), ("FONT_DESCENT", 1), ("DWIDTH", 2), ("BBX", 4))
  var numbers = List.filled(count, "0")
  numbers[each(0..count)] = each("1001", "-1001", "99999999999999999999", "1.5", "", "0 0")
  context = if keyword is "DWIDTH" | "BBX" { "STARTCHAR A" } else { "" }
  expect mistake_in("STARTFONT;{context};{keyword} {numbers.join(" ")}")
    == "3: {keyword} takes {count.with_noun("whole number", "whole numbers")} from -1000 to 1000"
}

expect drawn("DWIDTH 1000 0;BBX 1 1 -1000 0;BITMAP;80").margins == Margins { sides: 1000 }

test "a damaged font is read or refused, without a panic" (position: u8, new_byte: u8?) {
  file = font_with("DWIDTH 2 0;BBX 9 2 -1 1;BITMAP;8080;C000", ";FONT_ASCENT 1").replace(";", "\n")
  _ = mistake_of(() => parse(damaged(file, position, new_byte)))
}
