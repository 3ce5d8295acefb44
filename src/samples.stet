// Counts the characters in samples of what the console will print.
import unicode
import ./source

// How many times each character is printed.
pub type Usage = Map<Char, Int>

// How much of a terminal escape sequence has been read.
type State =
  | text
  | after_escape
  | escape
  | control_sequence
  | command             // after ESC ]
  | string              // a title, a picture or other data, up to its terminator
  | color(digits: Int)  // after ESC ] P, with this many hex digits to come

// Returns none if the character isn't part of an escape sequence, or else the state after it.
// The Linux console's ESC ] R and ESC ] P have no terminator, unlike other commands.
table skip_escape(state: State, char: Char) -> State? {
  _                        | '\u{1b}'                 => :after_escape
  _                        | '\u{18}' or '\u{1a}'     => :text  // These cancel any sequence.
  :after_escape            | '['                      => :control_sequence
  :after_escape            | ']'                      => :command
  :after_escape            | 'P' or 'X' or '^' or '_' => :string
  :after_escape or :escape | ' '..='/'                => :escape
  :after_escape or :escape | '0'..='~'                => :text
  :control_sequence        | ' '..='?'                => :control_sequence
  :control_sequence        | '@'..='~'                => :text
  :command                 | 'R'                      => :text
  :command                 | 'P'                      => :color(7)
  :color(1)                | _                        => :text
  :color(digits)           | _                        => :color(digits - 1)
  :command or :string      | '\u{7}' or '\u{9c}'      => :text
  :command or :string      | _                        => :string
  _                        | _                        => none
}

// Control characters and escape sequences aren't counted, since a console obeys them and doesn't
// draw them. A sequence that isn't finished ends with its line.
pub fn count_line(edit usage: Usage, bytes: [u8], line: Int) {
  var state = State.text
  for char in source.decode_line(bytes, line).chars {
    if skip_escape(state, char) is some(next) {
      state = next
      continue
    }

    state = :text
    if unicode.category(char) is not :control { usage.increment(char) }
  }
}

fn counted(line: Str) -> Text {
  var usage = Map<Char, Int>()
  count_line(edit usage, line, 1)
  usage.map((char, count) => "{char}{count}").join("")
}

expect counted("aé a\t\r\u{7f}\u{85}") == "a2é1 1"
expect counted("\u{1b}[1;32mok\u{1b}[0m[") == "o1k1[1"
expect counted("\u{1b}(Ba\u{1b}cb\u{1b}]0;title\u{7}c\u{1b}]0;x\u{1b}\\d") == "a1b1c1d1"
expect counted("\u{1b}[1éa") == "é1a1"
expect counted("\u{1b}c\u{1b}]Ré") == "é1"  // This is how `reset` starts on the Linux console.
expect counted("\u{1b}]P0282828aé") == "a1é1"  // This sets one of that console's colors.
expect counted("\u{1b}Pq#1~~@@\u{1b}\\é") == "é1"  // This is a sixel picture.
