// Which characters a reader would accept in place of another.
import unicode

// Each row has a character, and then those that it can stand in for. Likenesses that Unicode
// records itself, such as é to e or ² to 2, aren't repeated here. A character that's in two rows
// prefers the earlier one.
const families: List<(Char, Text)> = [
  // Punctuation and symbols
  ('\'', "\u{2018}\u{2019}\u{201b}\u{2032}\u{b4}\u{2b9}\u{2bb}\u{2bc}"),
  ('"', "\u{201c}\u{201d}\u{201e}\u{201f}\u{2033}«»"),
  (',', "\u{201a}¸"),
  ('.', "·…"),
  ('·', "∙⋅"),
  ('*', "•∗★☆"),
  ('•', "●◦‣"),
  ('-', "\u{ad}\u{2010}\u{2012}\u{2013}\u{2014}\u{2015}\u{2212}─"),
  ('/', "\u{2044}\u{2215}\u{2571}"),
  ('\\', "\u{2216}\u{2572}"),
  ('|', "¦∣│"),
  ('~', "˜∼≈"),
  ('<', "‹⟨←◀◄"),
  ('>', "›⟩→▶►❯"),
  ('^', "ˆ↑▲"),
  ('v', "↓▼✓✔ν"),
  ('!', "¡"),
  ('?', "¿"),

  // Latin, Greek and Cyrillic letters
  ('A', "ΑА"),
  ('B', "ΒВв"),
  ('C', "С©"),
  ('D', "ÐĐ"),
  ('E', "ΕЕ€"),
  ('H', "ĦΗНн"),
  ('I', "ΙІ"),
  ('J', "Ј"),
  ('K', "ΚК"),
  ('L', "Ł£"),
  ('M', "ΜМм"),
  ('N', "Ν"),
  ('O', "ØΟО"),
  ('P', "ΡР"),
  ('R', "®"),
  ('S', "Ѕ"),
  ('T', "ŦΤТт"),
  ('X', "ΧХ╳"),
  ('Y', "Υ¥"),
  ('Z', "Ζ"),
  ('a', "αа"),
  ('c', "с¢"),
  ('d', "ðđ"),
  ('e', "е"),
  ('h', "ħ"),
  ('i', "ıιі"),
  ('j', "ȷј"),
  ('k', "κк"),
  ('l', "ł"),
  ('o', "øοо○"),
  ('p', "ρр"),
  ('s', "ѕ"),
  ('t', "ŧ"),
  ('µ', "μ"),
  ('u', "μ"),
  ('x', "×✗✘χх"),
  ('y', "у"),
  ('ß', "β"),

  // Heavy, double, dashed and rounded lines have a light form, and that has one in ASCII.
  ('─', "━┄┅┈┉╌╍═╴╶╸╺╼╾"),
  ('│', "┃┆┇┊┋╎╏║╵╷╹╻╽╿"),
  ('┌', "┍┎┏╒╓╔╭"),
  ('┐', "┑┒┓╕╖╗╮"),
  ('└', "┕┖┗╘╙╚╰"),
  ('┘', "┙┚┛╛╜╝╯"),
  ('├', "┝┞┟┠┡┢┣╞╟╠"),
  ('┤', "┥┦┧┨┩┪┫╡╢╣"),
  ('┬', "┭┮┯┰┱┲┳╤╥╦"),
  ('┴', "┵┶┷┸┹┺┻╧╨╩"),
  ('┼', "┽┾┿╀╁╂╃╄╅╆╇╈╉╊╋╪╫╬"),
  ('+', "┌┐└┘├┤┬┴┼"),
  ('▒', "░▓"),
  ('#', "█▒■"),
]

const listed: Map<Char, List<Char>> = index_families()

fn index_families() -> Map<Char, List<Char>> {
  var index = Map<Char, List<Char>>()
  for (stand_in, members) in families {
    for member in members.chars { index.get_or_insert(member, []).push(stand_in) }
  }

  index
}

// Lists what could be shown for a character, best first. The other case of a letter comes last.
pub fn of(char: Char) -> List<Char> {
  var found: List<Char> = [char]
  var at = 0
  while at < found.size {
    for next in one_step_from(found[at]) { found.push_unique(next) }
    at += 1
  }

  for similar in copy found {
    found.push_unique(unicode.upper_char(similar))
    found.push_unique(unicode.lower_char(similar))
  }

  found.split_off(1)
}

fn one_step_from(char: Char) -> List<Char> {
  var steps = List<Char>()
  if unicode.nfkc("{char}").char_list() is [plain] { steps.push(plain) }
  if without_last_accent(char) is some(bare) { steps.push(bare) }
  if listed.get(char) is some(stand_ins) { steps.extend(stand_ins) }
  if unicode.is_default_ignorable(char) { steps.push(' ') }
  steps
}

// This is only for letters, since ≠ without its stroke would say the opposite.
fn without_last_accent(char: Char) -> Char? {
  if not unicode.is_letter(char) { return none }
  var parts = unicode.nfd("{char}")
  if parts.pop() is not some('\u{300}'..='\u{36f}') { return none }
  if unicode.nfc(parts).char_list() is [bare] { bare } else { none }
}

expect of('ế') == ['ê', 'e', 'Ế', 'Ê', 'E']
expect of('╔') == ['┌', '+'] and of('²') == ['2'] and of('\u{201c}') == ['"']
expect of('ё').first_items(2) == ['е', 'e']
expect of(each('\u{a0}', '\u{200b}', '\u{feff}')) == [' ']
expect of(each('≠', '½', '한', '☃')).is_empty()

test "another form of the same character always comes before one that only looks like it" {
  for code in u32(0)..0x20000 {
    char = Char.of(code) else continue
    plain = unicode.nfkc("{char}")
    expect of(char) == of(char).sorted_by(similar => unicode.nfkc("{similar}") != plain)
  }
}
