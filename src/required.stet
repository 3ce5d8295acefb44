// Reads the list of characters that have to be in particular slots.
import ./slots
import ./source { Mistake }

// The slot of each required character.
pub type Required = Map<Char, Size>

fn read_slot(word: Str, line: Int) -> Size {
  slots.parse_slot(word)
    else fail Mistake { line, message: "expected a slot such as 65 or 0x41, but found `{word}`" }
}

// Reads one character, or a range such as a..z.
fn read_chars(word: Str, line: Int) -> List<Char> {
  // The search skips a byte, since the first character may itself be a dot.
  dots = word.bytes[1..].find_bytes("..") else return [source.read_char(word, line)]
  first = source.read_char(word[..dots + 1], line)
  last = source.read_char(word[dots + 3..], line)
  if last < first {
    fail Mistake { line, message: "the range `{word}` runs backward" }
  }

  var chars = List<Char>()
  for code in Int(first)..=Int(last) {
    chars.push(Char.of(u32(code))
      else fail Mistake { line, message: "the range `{word}` includes surrogates" })
  }

  chars
}

// Each line has a slot, and then the characters that go in it and in the slots after it.
// The result also has the characters of the `earlier` lists.
pub fn parse(file: [u8], earlier: Required = Map()) -> Required {
  var required = earlier
  source.each_statement(file, (line, words) => {
    first_slot = read_slot(words[0], line)
    if words.size == 1 {
      fail Mistake { line, message: "expected characters after the slot" }
    }

    for at, char in words[1..].flat_map(word => read_chars(word, line)) {
      slot = Size.of(first_slot + at) else fail Mistake { line, message: "the slot is too large" }
      if required.get(char) is some(given) and given != slot {
        fail Mistake { line, message: "{source.label(char)} already has slot {given}" }
      }

      required[char] = slot
    }
  })

  required
}
