// What a program can send to a terminal, by ECMA-48 and the Linux console's manual.
type Output =
  | print(Printed)
  | escape(List<Intermediate>, Final)
  | control_sequence(List<Parameter>, List<Intermediate>, ControlFinal)
  | command(number: u8, List<Printed>, Ending)
  | string(Opener, List<Printed>, Ending)
  | set_color(u32)
  | reset_colors

type Printed = Char where it is ' '..='~' | 'é'
type Intermediate = Char where it is ' '..='/'
type Parameter = Char where it is '0'..='?'
type Final = Char where it is '0'..='~'
type ControlFinal = Char where it is '@'..='~'

table Opener | char: Char {
  device     | 'P'
  start      | 'X'
  private    | '^'
  program    | '_'
}

table Ending | chars: Str {
  terminator | "\u{1b}\\"
  eight_bit  | "\u{9c}"
  bell       | "\u{7}"
  cancel     | "\u{18}"
  substitute | "\u{1a}"
}

fn joined(chars: [Char]) -> Text { chars.map(char => "{char}").join("") }

fn Output.sent(self) -> Text {
  match self {
    :print(char) => "{char}"
    // By themselves, these finals open the longer sequences below.
    :escape([], '[' | ']' | 'P' | 'X' | '^' | '_') => ""
    :escape(middle, last) => "\u{1b}{joined(middle)}{last}"
    :control_sequence(numbers, middle, last) => "\u{1b}[{joined(numbers)}{joined(middle)}{last}"
    :command(number, body, ending) => "\u{1b}]{number};{joined(body)}{ending.chars}"
    :string(opener, body, ending) => "\u{1b}{opener.char}{joined(body)}{ending.chars}"
    :set_color(bits) => "\u{1b}]P{Int(bits >> 4).hex(7)}"
    :reset_colors => "\u{1b}]R"
  }
}

test "just what's printed is counted, whatever sequences come between" (outputs: List<Output>) {
  var printed = Map<Char, Int>(), usage = Map<Char, Int>()
  for output in outputs {
    if output is :print(char) { printed.increment(char) }
  }

  count_line(edit usage, outputs.map(output => output.sent()).join(""), 1)
  expect usage == printed
}
