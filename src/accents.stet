// The accents that can be put on a letter, and where each one goes.

pub type Place =
  | above
  | below
  | hanging        // joined to the middle of the letter's foot
  | hanging_right  // joined to the right of its foot
  | shoulder       // joined to its top right corner

// A font that lacks the combining `mark` may have one of the `spares`, which are best first.
pub table Accent   | mark: Char | spares: Str               | place: Place {
  grave            | '\u{300}'  | "\u{2cb}`"                | :above
  acute            | '\u{301}'  | "\u{b4}\u{2ca}'"          | :above
  circumflex       | '\u{302}'  | "\u{2c6}^"                | :above
  tilde            | '\u{303}'  | "\u{2dc}~"                | :above
  macron           | '\u{304}'  | "¯\u{2c9}-"               | :above
  breve            | '\u{306}'  | "˘"                       | :above
  dot              | '\u{307}'  | "˙."                      | :above
  diaeresis        | '\u{308}'  | "¨"                       | :above
  hook             | '\u{309}'  | ""                        | :above
  ring             | '\u{30a}'  | "˚°"                      | :above
  double_acute     | '\u{30b}'  | "\u{2dd}"                 | :above
  caron            | '\u{30c}'  | "ˇ"                       | :above
  double_grave     | '\u{30f}'  | ""                        | :above
  inverted_breve   | '\u{311}'  | ""                        | :above
  turned_comma     | '\u{312}'  | "\u{2bb}\u{2018}'"        | :above
  smooth_breathing | '\u{313}'  | "\u{1fbf}\u{2bc}\u{2019}" | :above
  rough_breathing  | '\u{314}'  | "\u{1ffe}\u{2bd}\u{2018}" | :above
  horn             | '\u{31b}'  | ""                        | :shoulder
  dot_below        | '\u{323}'  | "˙."                      | :below
  diaeresis_below  | '\u{324}'  | "¨"                       | :below
  ring_below       | '\u{325}'  | "˚°"                      | :below
  comma_below      | '\u{326}'  | ","                       | :below
  cedilla          | '\u{327}'  | "¸,"                      | :hanging
  ogonek           | '\u{328}'  | "˛"                       | :hanging_right
  circumflex_below | '\u{32d}'  | "\u{2c6}^"                | :below
  breve_below      | '\u{32e}'  | "˘"                       | :below
  tilde_below      | '\u{330}'  | "\u{2dc}~"                | :below
  macron_below     | '\u{331}'  | "¯\u{2c9}-"               | :below
  perispomeni      | '\u{342}'  | "\u{1fc0}\u{303}\u{2dc}~" | :above
  iota_subscript   | '\u{345}'  | "\u{37a}"                 | :below
}

pub fn accent_on(letter: Char, mark: Char) -> Accent? {
  // There's no room under a g, so Latvian writes its cedilla as a comma on top.
  if letter == 'g' and mark == Accent.cedilla.mark { return :turned_comma }
  Accent.all.first_where(accent => accent.mark == mark)
}

// For a letter that loses its dot under an accent, returns its form without one.
pub table dotless(letter: Char) -> Char? {
  'i' or '\u{456}' => 'ı'
  'j' or '\u{458}' => 'ȷ'
  else             => none
}
