// Reads a font that's drawn as text grids. README.md describes the format.
import ./font { Drawing, Font }
import ./picture { Picture }
import ./source { Mistake }

// The characters of one `chars` line, each with the rows that have been read for it.
type Strip { line: Int, descent: Int, chars: List<Char>, grids: List<List<Text>> }

fn Strip.new(names: [Str], descent: Int, line: Int) -> Strip {
  if names.is_empty() {
    fail Mistake { line, message: "`chars` names no characters" }
  }

  chars = names.map(name => source.read_char(name, line))
  Strip { line, descent, chars, grids: List.filled(names.size, List<Text>()) }
}

fn Strip.add_row(edit self, rows: [Str], line: Int) {
  if rows.size != @chars.size {
    expected = @chars.size.with_noun("grid", "grids")
    fail Mistake { line, message: "expected a row of {expected}, but found {rows.size}" }
  }

  for at, row in rows {
    if @grids[at].first() is some(first) and first.size != row.size {
      name = source.label(@chars[at])
      fail Mistake { line, message: "{name} is {first.size} wide, but this row is {row.size}" }
    }

    @grids[at].push(row)
  }
}

fn Strip.add_to(self, edit drawings: Font) {
  for at, char in @chars {
    rows = @grids[at].map(row => row[..])
    if rows.is_empty() {
      fail Mistake { line: @line, message: "no grid follows `chars`" }
    }

    font.add(
      edit drawings,
      char,
      Drawing { picture: Picture.of_rows(rows), descent: @descent },
      @line,
    )
  }
}

fn is_row(word: Str) -> Bool { word.bytes.all(byte => byte is '#' | '.') }

fn read_descent(words: [Str], line: Int) -> Int {
  if words is [word] and word.to_int() is some(rows) and i32.of(rows) is not none { return rows }
  fail Mistake { line, message: "`descent` takes one whole number, which fits in 32 bits" }
}

pub fn parse(file: [u8]) -> Font {
  var drawings = Map<Char, Drawing>(), descent = 0
  var open_strip: Strip? = none
  source.each_statement(file, (line, words) => {
    if words.all(word => is_row(word)) {
      edit strip = open_strip else fail Mistake { line, message: "expected `chars` before a grid" }
      strip.add_row(words, line)
      return
    }

    if words[0] is not "chars" | "descent" {
      fail Mistake { line, message: "expected `chars`, `descent` or rows of `#` and `.`" }
    }

    if open_strip.take() is some(strip) { strip.add_to(edit drawings) }
    if words[0] == "chars" {
      open_strip = Strip(words[1..], descent, line)
    } else {
      descent = read_descent(words[1..], line)
    }
  })

  if open_strip is some(strip) { strip.add_to(edit drawings) }
  drawings
}
