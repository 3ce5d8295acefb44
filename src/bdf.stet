// Reads a font in BDF. It works on bytes, since comments and properties needn't be UTF-8.
import ./font { Drawing, Font }
import ./hex
import ./picture { Picture }
import ./source { Mistake }

// A size or an offset.
type Length = Int where -1000 <= it <= 1000

// `left` and `bottom` are measured from the left end of the baseline, rightward and upward.
data Rectangle { width: Length, height: Length, left: Length, bottom: Length }

data Statement { line: Int, keyword: [u8], value: [u8] }

fn Statement.new(line: Int, text: [u8]) -> Statement {
  keyword = text.words().first() else panic("blank lines are skipped")
  Statement { line, keyword, value: text[keyword.size..].trim_start() }
}

fn Statement.mistake(self, problem: Str) -> Mistake {
  Mistake { line: @line, message: "{@keyword.utf8_lossy()} {problem}" }
}

fn Statement.lengths(self, count: Int) -> List<Length> {
  words = @value.words().list()
  lengths = words.filter_map(word => Length.of(try word.to_int()))
  if words.size == count and lengths.size == count { return lengths }
  fail @mistake("takes {count.with_noun("whole number", "whole numbers")} from -1000 to 1000")
}

fn Statement.rectangle(self) -> Rectangle {
  lengths = @lengths(4)
  Rectangle { width: lengths[0], height: lengths[1], left: lengths[2], bottom: lengths[3] }
}

// The text is empty if the font doesn't give it.
data Name { line: Int = 0, text: Text = "" }

fn Statement.name(self) -> Name {
  Name { line: @line, text: @value.trim_chars("\"").trim().utf8_lossy() }
}

// What's said of the whole font.
data Header {
  bounding_box: Rectangle? = none,
  ascent: Int? = none,
  descent: Int? = none,
  font_name: Name = Name {},
  registry: Name = Name {},
  encoding: Name = Name {},
}

fn Header.read_property(edit self, property: Statement) {
  match property.keyword {
    "FONT_ASCENT" => @ascent = property.lengths(1)[0]
    "FONT_DESCENT" => @descent = property.lengths(1)[0]
    "CHARSET_REGISTRY" => @registry = property.name()
    "CHARSET_ENCODING" => @encoding = property.name()
    else => {}
  }
}

// The set that the properties name, or else the one in the last two fields of an X11 font name.
fn Header.charset(self) -> Name? {
  var line = @registry.line, parts: List<Text> = [@registry.text, @encoding.text]
  fields = @font_name.text.split('-').list()
  if @registry.text.is_empty() and fields.size == 15 and fields[0].is_empty() {
    line = @font_name.line
    parts = [fields[13], fields[14]]
  }

  if parts[0].is_empty() { return none }
  Name { line, text: parts.filter(part => not part.is_empty()).join("-") }
}

// In any other set, an ENCODING isn't a code point.
fn Header.check_charset(self) {
  Name { line, text } = @charset() else return
  upper = text.upper_ascii()
  if upper.cut('-').0 == "ISO10646" or upper == "ISO8859-1" { return }
  fail Mistake { line, message: "the character set is {text}, not ISO10646 or ISO8859-1" }
}

type Encoding = missing | skipped | code(Char)

fn Statement.encoding(self) -> Encoding {
  number = @value.words().first() else fail @mistake("takes a whole number")
  digits = number.strip_prefix("-") else number
  if digits.is_empty() or not digits.all(byte => byte.is_digit()) {
    fail @mistake("takes a whole number")
  }

  if number.starts_with("-") { return :skipped }
  if source.read_code(digits, 10, @line) is some(char) { :code(char) } else { :skipped }
}

// What has been read since a STARTCHAR.
data Character {
  line: Int,
  encoding: Encoding = :missing,
  width: Int? = none,
  bbx: Rectangle? = none,
  is_in_bitmap: Bool = false,
  row_count: Int = 0,
  digits: List<u8> = [],  // each row's, cut to the width of the BBX in whole bytes
}

fn Rectangle.row_digits(self) -> Int { 2 * @width.ceil_div(8) }

fn Character.lacks(self, keyword: Str) -> Mistake {
  Mistake { line: @line, message: "the character has no {keyword}" }
}

fn Character.read(edit self, statement: Statement) {
  if statement.keyword is "STARTCHAR" | "ENDFONT" { fail @lacks("ENDCHAR") }
  if @is_in_bitmap { return @add_row(statement) }
  match statement.keyword {
    "ENCODING" => @encoding = statement.encoding()
    "DWIDTH" => @width = statement.lengths(2)[0]
    "BBX" => {
      bbx = statement.rectangle()
      if bbx.width < 0 or bbx.height < 0 { fail statement.mistake("has a negative size") }
      @bbx = bbx
    }
    "BITMAP" => @is_in_bitmap = true
    else => {}
  }
}

fn Character.add_row(edit self, statement: Statement) {
  Statement { line, keyword: row, value } = statement
  size = (@bbx else fail @lacks("BBX")).row_digits()
  if not hex.is_digits(row) or not value.is_empty() {
    fail Mistake { line, message: "expected a row of hex digits, or ENDCHAR" }
  }

  if row.size < size {
    fail Mistake { line, message: "expected {size} digits, but found {row.size}" }
  }

  @digits.extend(row[..size])
  @row_count += 1
}

// Draws the character's box, with margins that are just enough for the ink outside it.
fn Character.drawing(self, header: Header, last_line: Int) -> Drawing {
  bbx = @bbx else fail @lacks("BBX")

  // Rows of no width may be blank lines, which aren't counted.
  if @row_count != bbx.height and (bbx.width > 0 or @row_count > 0) {
    expected = bbx.height.with_noun("row", "rows")
    fail Mistake { line: last_line, message: "expected {expected}, but found {@row_count}" }
  }

  outer = header.bounding_box
  width = max(@width else outer?.width else fail @lacks("DWIDTH or FONTBOUNDINGBOX"), 1)
  ascent = header.ascent
    else outer.map(box => box.height + box.bottom)
    else fail @lacks("FONT_ASCENT or FONTBOUNDINGBOX")
  descent = header.descent
    else outer.map(box => -box.bottom)
    else fail @lacks("FONT_DESCENT or FONTBOUNDINGBOX")
  height = max(ascent + descent, 0)

  stride = 4 * bbx.row_digits()
  bitmap = Picture.traced(bbx.width, bbx.height, (x, y) => hex.has_ink(@digits, y * stride + x))
  top = height - descent - bbx.bottom - bbx.height
  Drawing.boxed(bitmap, bbx.left, top, width, height, descent)
}

type Section = header | properties | character(Character) | between_characters | ended

type Reader { header: Header = Header {}, section: Section = :header, drawings: Font = Map() }

fn Reader.read(edit self, statement: Statement) {
  Statement { line, keyword, value: _ } = statement
  if edit @section is :character(character) {
    if keyword != "ENDCHAR" { return character.read(statement) }
    if character.encoding is :missing { fail character.lacks("ENCODING") }
    drawing = character.drawing(@header, line)
    if character.encoding is :code(char) { font.add(edit @drawings, char, drawing, character.line) }
    @section = :between_characters
    return
  }

  if @section is :header and keyword is "STARTCHAR" | "ENDFONT" { @header.check_charset() }
  match (@section, keyword) {
    (:ended, _) => {}
    (:properties, "ENDPROPERTIES") => @section = :header
    (:properties, _) => @header.read_property(statement)
    (_, "STARTCHAR") => @section = :character(Character { line })
    (_, "ENDFONT") => @section = :ended
    (:between_characters, _) | (_, "ENCODING" | "BBX" | "BITMAP" | "ENDCHAR") => {
      fail Mistake { line, message: "expected STARTCHAR or ENDFONT" }
    }
    (_, "STARTPROPERTIES") => @section = :properties
    (_, "FONT") => @header.font_name = statement.name()
    (_, "FONTBOUNDINGBOX") => @header.bounding_box = statement.rectangle()
    else => @header.read_property(statement)
  }
}

pub fn parse(file: [u8]) -> Font {
  var reader = Reader {}, last_line = 0
  source.each_line(file, (line, text) => {
    last_line = line
    if not text.starts_with("COMMENT") { reader.read(Statement(line, text)) }
  })

  if reader.section is :ended { return reader.drawings }
  missing = if reader.section is :properties { "ENDPROPERTIES" } else { "ENDFONT" }
  fail Mistake { line: last_line, message: "the file ends with no {missing}" }
}
