// These tests run the real main on a simulated machine.
import server/scenarios {
  CommandResult, check_concurrent, read_file, read_file_bytes, run_command, write_file,
}
import ./helpers { bdf_font }

// The fonts and options that several tests use.

const question_mark = "chars ?\n##.\n..#\n.#.\n...\n.#.\n"

const c_and_cedilla =
  "chars C\n.###.\n#...#\n#....\n#....\n#....\n#...#\n.###.\n\n" + "chars U+0327\n..#\n##.\n"

const vga_start = "003F:000000003C4242020408080008080000\n2588:{"FF".repeat(16)}\n"

const five_chars = """
  chars ? a b c U+0020
  ##. .#. #.. .## ...
  .#. #.# ##. #.. ...
  .#. ### ##. .## ...

  """

const small = "font log -o out --cell 2x1 --slots 3"
const square = "font log --cell 3x3 -o out"
const low_cell = "--cell 6x8 --descent 1 --slots 8 -o out"

// The machines that a test's commands run on, by the files that they start with.

fn with_files(files: [(Str, [u8])], scene: fn()) {
  scenarios.run(main, autostart: false, files: files, scene)
}

fn with_no_files(scene: fn()) { with_files([], scene) }

fn with_four_chars(scene: fn()) {
  files: [(Str, [u8])] = [
    ("font", "chars ? a b c\n#. .# ## .."),
    ("log", "bb\nc\n"),
    ("more", "\u{1b}[1mcc"),
    ("pins", "2 a"),
    ("bad", "#\n"),
    ("binary", [10, 255]),
  ]

  with_files(files, scene)
}

fn with_five_chars(sample: Str, scene: fn()) {
  with_files([("font", five_chars), ("log", sample)], scene)
}

// Running a command, and reading what it wrote.

const output_names: [Str] = ["glyphs.bin", "lookup.bin", "font.h", "report.txt"]

fn failure(exit_code: Int, message: Str) -> CommandResult {
  CommandResult { exit_code, stderr: "bigfont: {message}\n" }
}

// Runs a command that has to succeed, and returns what it prints.
fn summary_of(arguments: Str) -> Text {
  result = run_command(arguments)
  expect result.exit_code == 0 and result.stderr == ""
  result.stdout
}

fn table_of(arguments: Str) -> List<u8> {
  _ = summary_of(arguments)
  written_table()
}

fn outputs() -> List<List<u8>?> { output_names.map(name => read_file_bytes("out/{name}")) }

fn written_table() -> List<u8> {
  read_file_bytes("out/glyphs.bin") else panic("a run that succeeds writes the table")
}

// The slot that lookup.bin lists for a character.
fn listed_slot(char: Char) -> Int? {
  lookup = try read_file_bytes("out/lookup.bin")
  row = try lookup[8..].chunks(8).first_where(row => row.le32(0) == u32(Int(char)))
  Int(try row.le32(4))
}

// The rows of the glyph that a character is looked up to, in a cell that's at most 8 wide.
fn shown_rows(char: Char, height: Int) -> List<u8> {
  slot = listed_slot(char) else panic("the test names a character that the lookup lists")
  copy written_table()[slot * height..(slot + 1) * height]
}

fn shown_ink(char: Char, height: Int) -> Int {
  shown_rows(char, height).sum(row => Int(row.count_ones()))
}

// The report has to have these as whole lines, one after another.
fn expect_in_report(lines: Str) {
  expect read_file("out/report.txt") is some(text) and text.contains("\n{lines}\n")
}

// A whole run, and its options.

test "a run writes its four files, and prints a summary" with scenarios {
  with_four_chars(() => {
    summary = "Slots: 3 of 3 filled\nCharacters: 3 shown (0 composed, 0 clipped), 1 substituted\n"
      + "Samples: 3 printed, 0 substituted\n"
    expect run_command(small) == CommandResult { stdout: summary }
    expect outputs().all(file => file is not none)
    expect_in_report("U+0061 a -> U+003F ?")
  })
}

test "each option changes the table" with scenarios {
  with_four_chars(() => {
    expect table_of(small) == [0x80, 0xc0, 0]
    expect table_of("{small} more") == [0x80, 0, 0xc0]
    expect table_of("{small} --require pins") == [0x80, 0xc0, 0x40]
    expect table_of("{small} --replacement U+61") == [0x40, 0xc0, 0]
    expect table_of("font -o out --slots 1 --cell 4x3") == [0, 0x40, 0]
    expect table_of("font -o out --slots 1 --cell 4x3 --descent 0") == [0, 0, 0x40]
    expect table_of("font -o out").size == 256 * 16
  })
}

// Reading each format.

test "a font may be in Unifont's .hex" with scenarios {
  with_no_files(() => {
    write_file(
      "uni.hex",
      [
        "003F:000000003C4242020408080008080000",
        "0041:0000000018242442427E424242420000",
        "",
        "0391:0000000018242442427e424242420000",
        "4e00:0000000000000000000000000000FFFE00000000000000000000000000000000",
        "D800:0000000018242442427E424242420000\r\n",
      ].join("\r\n"),
    )
    write_file("log", "AΑ一z\n")
    expect summary_of("uni.hex log -o out") == """
      Slots: 3 of 256 filled
      Characters: 4 shown (0 composed, 1 clipped), 1 substituted
      Samples: 4 printed, 1 substituted

      """
  })
}

test "a font may be in BDF, whatever its name" with scenarios {
  with_no_files(() => {
    write_file("small.txt", bdf_font("4 6 0 -1", [
      (32, 4, "0 0 0 0", ""),
      (63, 4, "3 5 0 0", "C0 20 40 00 40"),
      (111, 4, "3 3 0 0", "ef bf ef"),
      (186, 4, "3 3 0 2", "E0 A0 E0"),
      (1086, 4, "4 6 0 -1", "00 00 E0 A0 E0 00"),
      (-1, 4, "4 1 0 0", "F0"),
    ]))
    write_file("log", "oо ºx\n")
    expect summary_of("small.txt log --cell 4x6 --slots 8 -o out") == """
      Slots: 4 of 8 filled
      Characters: 5 shown (0 composed, 0 clipped), 1 substituted
      Samples: 5 printed, 1 substituted

      """
  })
}

test "ink outside a BDF box is nudged in or reported as clipped" with scenarios {
  with_no_files(() => {
    write_file("over.bdf", bdf_font("6 6 -1 -1", [
      (63, 4, "3 5 0 0", "C0 20 40 00 40"),
      (87, 4, "5 3 0 0", "88 A8 50"),
      (106, 4, "3 5 -1 -1", "20 00 20 20 C0"),
      (9472, 4, "6 1 -1 2", "FC"),
      (9473, 4, "4 1 0 2", "F0"),
    ]))
    write_file("log", "j─W━\n")
    expect summary_of("over.bdf log --cell 4x6 --slots 8 -o out") == """
      Slots: 4 of 8 filled
      Characters: 5 shown (0 composed, 2 clipped), 0 substituted
      Samples: 4 printed, 0 substituted

      """
    expect_in_report("U+0057 W lost 2 pixels")
    expect_in_report("U+2500 ─ lost 2 pixels")
    expect_in_report("  x####x")
    expect_in_report("U+006A j moved 1 right")
  })
}

test "a BDF font in another character set is refused" with scenarios {
  with_no_files(() => {
    text =
      bdf_font("4 6 0 -1", [(63, 4, "3 5 0 0", "C0 20 40 00 40"), (207, 4, "3 3 0 0", "E0 A0 E0")])
    write_file("russian.bdf", text.replace("ISO10646", "KOI8").replace("\"1\"", "\"R\""))
    expect run_command("russian.bdf --cell 4x6 -o out")
      == failure(1, "russian.bdf:9: the character set is KOI8-R, not ISO10646 or ISO8859-1")
  })
}

// Resizing shades.

test "VGA's light shade stays light in a small cell" with scenarios {
  with_no_files(() => {
    write_file("vga.hex", "{vga_start}2591:{"1144".repeat(8)}\n2593:{"DD77".repeat(8)}\n")
    write_file("log", "██▓░░\n")
    expect summary_of("vga.hex log --cell 3x5 --slots 8 -o out") == """
      Slots: 4 of 8 filled
      Characters: 4 shown (0 composed, 1 clipped), 0 substituted
      Samples: 5 printed, 0 substituted

      """
    expect shown_ink('░', 5) == 5 and shown_ink('▓', 5) == 10

    _ = summary_of("vga.hex log --cell 5x8 --slots 8 -o out")
    expect shown_ink('░', 8) == 12 and shown_ink('▓', 8) == 28
  })
}

test "the inverse medium shade is repeated like any other" with scenarios {
  with_no_files(() => {
    write_file("vga.hex", "{vga_start}2592:{"55AA".repeat(8)}\n1FB90:{"AA55".repeat(8)}\n")
    expect summary_of("vga.hex --cell 8x8 --slots 8 -o out") == """
      Slots: 4 of 8 filled
      Characters: 4 shown (0 composed, 1 clipped), 0 substituted
      Samples: 0 printed, 0 substituted

      """
    expect shown_rows('\u{1fb90}', 8) == [0xaa, 0x55, 0xaa, 0x55, 0xaa, 0x55, 0xaa, 0x55]
  })
}

// Composing letters.

test "an i loses its dot to an accent, and may then share another letter's slot" with scenarios {
  with_no_files(() => {
    write_file(
      "font",
      "chars ? ^\n#.. ###\n\nchars i x\n.#. ###\n... ...\n" + ".#. .#.\n".repeat(3),
    )
    expect summary_of("font --cell 3x5 --descent 0 --slots 8 -o out") == """
      Slots: 4 of 8 filled
      Characters: 5 shown (1 composed, 0 clipped), 0 substituted
      Samples: 0 printed, 0 substituted

      """
    expect listed_slot('î') == 3 and listed_slot('x') == 3
  })
}

test "a letter with blank rows under it loses only a quarter of its own" with scenarios {
  with_no_files(() => {
    write_file(
      "font",
      "chars ? ^\n## #\n\nchars o x\n### .#.\n#.# ###\n#.# #.#\n#.# #.#\n### ###\n"
        + "... ...\n".repeat(3),
    )
    expect summary_of("font --cell 3x8 --descent 0 --slots 8 -o out") == """
      Slots: 4 of 8 filled
      Characters: 5 shown (1 composed, 0 clipped), 0 substituted
      Samples: 0 printed, 0 substituted

      """
    expect listed_slot('ô') == listed_slot('x')
    expect_in_report("U+00F4 ô = U+006F o + U+005E ^, shortened by 1 row")
  })
}

test "a letter is shortened so that its cedilla can be nudged in" with scenarios {
  with_no_files(() => {
    write_file("font", "{question_mark}\n{c_and_cedilla}")
    write_file("log", "Ç\n")
    expect summary_of("font log {low_cell}") == """
      Slots: 4 of 8 filled
      Characters: 4 shown (1 composed, 0 clipped), 0 substituted
      Samples: 1 printed, 0 substituted

      """
    expect shown_rows('Ç', 8) == [0x70, 0x88, 0x80, 0x80, 0x88, 0x70, 0x10, 0x60]
    expect_in_report("U+00C7 Ç = U+0043 C + U+0327, shortened by 1 row")
    expect_in_report("U+00C7 Ç moved 1 up")
  })
}

test "a K that's too tall is clipped, and the kelvin sign is shortened" with scenarios {
  with_no_files(() => {
    write_file("font", "chars ?\n#..\n\nchars K\n#.#\n##.\n##.\n#.#\n#.#\n")
    expect summary_of("font --cell 3x4 --descent 0 --slots 8 -o out") == """
      Slots: 3 of 8 filled
      Characters: 3 shown (1 composed, 1 clipped), 0 substituted
      Samples: 0 printed, 0 substituted

      """
    expect_in_report("U+004B K lost 2 pixels")
    expect_in_report("U+212A \u{212a} = U+004B K, shortened by 1 row")
  })
}

// Fill fonts.

test "a fill font supplies what the main font can't draw or compose, if it fits" with scenarios {
  with_no_files(() => {
    write_file(
      "main.txt",
      "chars ? e U+0301\n##. ... ...\n..# .#. ...\n.#. ### ...\n... #.. ..#\n.#. .## .#.\n",
    )
    write_file("more.bdf", bdf_font("8 6 0 -1", [
      (101, 4, "3 3 0 0", "E0 C0 E0"),
      (120, 4, "3 3 0 0", "A0 40 A0"),
      (233, 4, "3 5 0 0", "20 00 E0 C0 E0"),
      (19968, 8, "7 1 0 2", "FE"),
    ]))
    write_file("log", "éx一\n")
    expect summary_of("main.txt log --fill more.bdf --cell 4x8 --descent 1 --slots 8 -o out") == """
      Slots: 5 of 8 filled
      Characters: 5 shown (1 composed, 0 clipped), 1 substituted
      Samples: 3 printed, 1 substituted
      From fill fonts: 1 shown

      """
    expect_in_report("== From fill fonts ==\nU+0078 x from more.bdf\n")
  })
}

test "fill fonts are tried in order, and the report names each character's" with scenarios {
  with_no_files(() => {
    write_file("main.txt", "chars ? z\n##. ...\n..# ...\n.#. ##.\n... .#.\n.#. .##\n")
    write_file("one.txt", "chars a\n.##\n#.#\n.##\nchars b\n#.....\n######\n######\n")
    write_file(
      "two.txt",
      "chars a b c\n### #.. ...\n#.# #.. ...\n### ##. .##\n#.# #.# #..\n#.# ##. .##\n",
    )
    write_file("log", "b\n")
    arguments = "main.txt log --fill one.txt --fill two.txt --cell 4x6 -o out"
    expect summary_of("{arguments} --slots 3") == """
      Slots: 3 of 3 filled
      Characters: 3 shown (0 composed, 0 clipped), 2 substituted
      Samples: 1 printed, 0 substituted
      From fill fonts: 1 shown

      """
    expect_in_report("== From fill fonts ==\nU+0062 b from two.txt\n")
    expect summary_of("{arguments} --slots 4").ends_with("From fill fonts: 2 shown\n")
    expect_in_report("== From fill fonts ==\nU+0061 a from one.txt\nU+0062 b from two.txt\n")
  })
}

test "a fill font that supplies nothing adds only its count and an empty section" with scenarios {
  with_four_chars(() => {
    plain = summary_of(small)
    before = outputs()
    expect summary_of("{small} --fill font") == "{plain}From fill fonts: 0 shown\n"
    expect outputs()[..3] == before[..3]
    expect_in_report("== From fill fonts ==\nNone.")
  })
}

test "the main font alone sets the baseline, and a fill font sits on it" with scenarios {
  with_four_chars(() => {
    write_file("deep", "descent 2\nchars x\n#\n#\n#\n#")
    expect table_of("font --fill deep -o out --cell 2x5 --slots 2 --replacement x")
      == [0, 0x80, 0x80, 0x80, 0x80, 0, 0, 0x80, 0, 0]
  })
}

test "a fill font's letter is shortened, and not passed over" with scenarios {
  with_no_files(() => {
    write_file("font", question_mark)
    write_file("fill", c_and_cedilla)
    write_file("pins", "0 Ç\n")
    write_file("log", "Ç\n")
    expect summary_of("font log --fill fill --require pins {low_cell}") == """
      Slots: 4 of 8 filled
      Characters: 4 shown (1 composed, 0 clipped), 0 substituted
      Samples: 1 printed, 0 substituted
      From fill fonts: 3 shown

      """
    expect listed_slot('Ç') == 0
  })
}

test "a fill font composes nothing from a letter that's itself too tall" with scenarios {
  with_no_files(() => {
    write_file("font", "chars ?\n#..\n")
    write_file("fill", "chars ^\n.#.\n\nchars O\n###\n{"#.#\n".repeat(6)}###\n")
    write_file("log", "Ô\n")
    expect summary_of("font log --fill fill --cell 3x7 --descent 0 --slots 8 -o out") == """
      Slots: 2 of 8 filled
      Characters: 2 shown (0 composed, 0 clipped), 1 substituted
      Samples: 1 printed, 1 substituted
      From fill fonts: 1 shown

      """
    expect_in_report("U+00D4 Ô -> U+003F ? (not in the font, printed 1 time)")
  })
}

test "a mistake in a fill font is refused with that font's name" with scenarios {
  with_no_files(() => {
    write_file("main.txt", question_mark)
    whole = bdf_font("4 6 0 -1", [(111, 4, "3 3 0 0", "E0 A0 E0")])
    write_file("cut.bdf", whole.trim_suffix("ENDFONT\n"))
    expect run_command("main.txt --fill cut.bdf --cell 4x6 -o out")
      == failure(1, "cut.bdf:22: the file ends with no ENDFONT")
    expect outputs().all(file => file is none)
  })
}

// Required characters.

test "a second list of required characters adds to the first" with scenarios {
  with_four_chars(() => {
    write_file("more_pins", "0 b")
    expect table_of("{small} --require pins --require more_pins") == [0xc0, 0x80, 0x40]
  })
}

test "a second list can't give a character another slot" with scenarios {
  with_no_files(() => {
    write_file("font", "chars ? a\n#.. ##.\n")
    write_file("one.txt", "2 a\n")
    write_file("two.txt", "// the same letter again\n3 a\n")
    expect run_command("font --require one.txt --require two.txt --cell 3x1 --slots 8 -o out")
      == failure(1, "two.txt:2: U+0061 a already has slot 2")
    expect outputs().all(file => file is none)
  })
}

type Drawn = Char where it is 'a'..='c'
type FewSlots = Int where 0 <= it <= 5
type ListNumber = Int where 0 <= it <= 2

// One line of one of the required lists.
data Pin { list: ListNumber, slot: FewSlots, char: Drawn }

test "however the required characters are listed, each gets its slot or the run is refused" (
  pins: [Pin; 3],
) with scenarios {
  with_four_chars(() => {
    var arguments = "font log -o out --cell 2x1 --slots 6"
    for list in Set.of(pins.map(pin => pin.list)) {
      listed = pins.filter(pin => pin.list == list)
      write_file("list{list}", listed.map(pin => "{pin.slot} {pin.char}\n").join(""))
      arguments.add(" --require list{list}")
    }

    agree = pins.all(a => pins.all(b => (a.char == b.char) == (a.slot == b.slot)))
    expect run_command(arguments).exit_code == if agree { 0 } else { 1 }
    for pin in pins {
      expect listed_slot(pin.char) == if agree { pin.slot } else { none }
    }
  })
}

test "a filled character may be required in the slot of one with the same pixels" with scenarios {
  with_no_files(() => {
    write_file("main.txt", "{question_mark}chars o\n..####..\n{".#....#.\n".repeat(6)}..####..\n")
    write_file(
      "uni.hex",
      "003F:000000003C4242020408080008080000\n043E:0000000000003C4242424242423C0000\n",
    )
    write_file("slots.txt", "3 o\n3 U+043E\n")
    write_file("log", "oо?\n")
    expect summary_of("main.txt log --fill uni.hex --require slots.txt --slots 4 -o out") == """
      Slots: 2 of 4 filled
      Characters: 3 shown (0 composed, 0 clipped), 0 substituted
      Samples: 3 printed, 0 substituted
      From fill fonts: 1 shown

      """
  })
}

// Reserved slots.

test "a reserved slot is blank, and not even a space is looked up to it" with scenarios {
  with_five_chars("a b c\n", () => {
    expect summary_of("{square} --slots 8 --reserve 0") == """
      Slots: 5 of 8 filled, 1 reserved
      Characters: 5 shown (0 composed, 0 clipped), 0 substituted
      Samples: 5 printed, 0 substituted

      """
    expect read_file_bytes("out/glyphs.bin") is some(table)
      and table.size == 8 * 3
      and table[..6] == [0, 0, 0, 0xc0, 0x40, 0x40]
    expect read_file_bytes("out/lookup.bin") is some(lookup) and lookup.le32(4) == 1
    expect "? abc".char_list().map(char => listed_slot(char) else -1) == [1, 2, 3, 4, 5]
    expect read_file("out/font.h") is some(text) and text.contains("\{0x00,0x00,0x00}, /* 0: ")
    expect_in_report("== Reserved slots ==\n0x00\n")
  })
}

test "the slots that aren't reserved go by usage" with scenarios {
  with_five_chars("cccc bbb a\n", () => {
    expect summary_of("{square} --slots 6 --reserve 0..2") == """
      Slots: 3 of 6 filled, 3 reserved
      Characters: 3 shown (0 composed, 0 clipped), 2 substituted
      Samples: 10 printed, 3 substituted

      """
    expect listed_slot('c') == 4 and listed_slot('b') == 5
  })
}

test "--reserve may be repeated, and a slot that's named twice counts once" with scenarios {
  with_five_chars("aab\n", () => {
    ranges = "--reserve 0x0..0x9 --reserve 8..0xC --reserve 15 --reserve 15"
    expect summary_of("{square} --slots 16 {ranges}") == """
      Slots: 2 of 16 filled, 14 reserved
      Characters: 2 shown (0 composed, 0 clipped), 3 substituted
      Samples: 3 printed, 1 substituted

      """
    expect_in_report("== Reserved slots ==\n0x00..0x0C\n0x0F\n")
  })
}

test "required characters and the cross go around reserved slots" with scenarios {
  with_no_files(() => {
    write_file("font", "{five_chars}\nchars ─ │ ┼\n... .#. .#.\n### .#. ###\n... .#. .#.\n")
    write_file("log", "──│aaa\n")
    write_file("pins", "3 b\n")
    expect summary_of("{square} --slots 6 --require pins --reserve 0 --reserve 5") == """
      Slots: 4 of 6 filled, 2 reserved
      Characters: 4 shown (0 composed, 0 clipped), 4 substituted
      Samples: 6 printed, 3 substituted

      """
    expect "┼?ba".char_list().map(char => listed_slot(char) else -1) == [1, 2, 3, 4]
  })
}

test "filled characters go around reserved slots" with scenarios {
  with_five_chars("xxxaay\n", () => {
    write_file("fill", "chars x y\n#.# #.#\n.#. .#.\n#.# #..\n")
    expect summary_of("{square} --slots 5 --fill fill --reserve 1 --reserve 3") == """
      Slots: 3 of 5 filled, 2 reserved
      Characters: 3 shown (0 composed, 0 clipped), 4 substituted
      Samples: 6 printed, 1 substituted
      From fill fonts: 1 shown

      """
  })
}

test "reserving every slot, or a required one, is refused" with scenarios {
  with_five_chars("", () => {
    expect run_command("font --cell 3x3 --slots 4 --reserve 0..3 -o out") == failure(
      1,
      "the font lacks the replacement character (U+FFFD \u{fffd} or U+003F ?), "
        + "or no slot is left for it; name another with --replacement",
    )
    write_file("pins", "2 a")
    expect run_command("{square} --require pins --reserve 1..3")
      == failure(1, "U+0061 a is required in slot 2, which is reserved")
    expect outputs().all(file => file is none)
  })
}

test "the replacement can't be required in a reserved slot either" with scenarios {
  with_no_files(() => {
    write_file("font", question_mark)
    write_file("pins", "1 ?\n")
    expect run_command("font --cell 6x8 --slots 8 --reserve 0..1 --require pins -o out")
      == failure(1, "U+003F ? is required in slot 1, which is reserved")
  })
}

test "a --reserve that's malformed, backward or outside the table is a wrong option"
    with scenarios {
  wrong = each("6..8", "8", "0x10000", "99999999999999999999", "3..1", "-1", "1..", "1,2", "")
  with_five_chars("", () => {
    result = run_command("font --cell 3x3 --slots 8 --reserve 0 --reserve {wrong} -o out")
    expect result.exit_code == 2 and result.stdout == "" and result.stderr.contains("--reserve")
    expect outputs().all(file => file is none)
  })
}

// Sharing slots, and standing in.

test "characters that look alike pool their uses across samples, without the escapes"
    with scenarios {
  with_no_files(() => {
    write_file("font", "chars ? A U+0410 B\n#.. .#. .#. ##.\n")
    write_file("one.log", "\u{1b}[1;32mAA\u{1b}[0m\tBBB\n")
    write_file("two.log", "\u{1b}]0;BBB\u{7}\u{410}\u{410}\r\n")
    expect summary_of("font one.log two.log --cell 3x1 --slots 2 -o out") == """
      Slots: 2 of 2 filled
      Characters: 3 shown (0 composed, 0 clipped), 1 substituted
      Samples: 7 printed, 3 substituted

      """
    expect listed_slot('A') == 1 and listed_slot('\u{410}') == 1 and listed_slot('B') is none
  })
}

test "Greek mu counts for the micro sign, and is shown as it" with scenarios {
  with_no_files(() => {
    write_file("font", "chars ? u U+00B5\n## #.# #.#\n.# ### ###\n.. ... #..\n")
    write_file("log", "\u{3bc}\u{3bc}\u{b5}uu\n")
    expect summary_of("font log --cell 3x3 --slots 2 -o out") == """
      Slots: 2 of 2 filled
      Characters: 2 shown (0 composed, 0 clipped), 2 substituted
      Samples: 5 printed, 4 substituted

      """
    expect shown_rows('\u{3bc}', 3) == [0xa0, 0xe0, 0x80]
    expect_in_report("U+03BC \u{3bc} -> U+00B5 \u{b5} (not in the font, printed 2 times)")

    _ = summary_of("font log --cell 3x3 --slots 3 -o out")
    expect listed_slot('\u{3bc}') == listed_slot('\u{b5}')
  })
}

test "a block with no slot shows the block or shade that's most like it" with scenarios {
  with_no_files(() => {
    write_file(
      "font",
      "chars ? █ ░ ▉ ▏\n..###... ######## #...#... #######. #.......\n"
        + "...#.... ######## ..#...#. #######. #.......\n",
    )
    write_file("log", "██▉░░░▏\n")
    expect summary_of("font log --cell 8x2 --slots 3 -o out") == """
      Slots: 3 of 3 filled
      Characters: 3 shown (0 composed, 0 clipped), 2 substituted
      Samples: 7 printed, 2 substituted

      """
    expect shown_rows('▉', 2) == [0xff, 0xff] and shown_rows('▏', 2) == [0x88, 0x22]
    expect_in_report("U+2589 ▉ -> U+2588 █ (no slot, printed 1 time)")
    expect_in_report("U+258F ▏ -> U+2591 ░ (no slot, printed 1 time)")
  })
}

test "the replacement that's named comes before U+FFFD and the question mark" with scenarios {
  with_no_files(() => {
    write_file("font", "chars ? U+FFFD * a\n#.. ### .#. ##.\n")
    write_file("log", "aa*☃\n")
    expect summary_of("font log --cell 3x1 --slots 2 --replacement * -o out") == """
      Slots: 2 of 2 filled
      Characters: 2 shown (0 composed, 0 clipped), 3 substituted
      Samples: 4 printed, 1 substituted

      """
    expect_in_report("U+2603 ☃ -> U+002A * (not in the font, printed 1 time)")
  })
}

test "a table with no room for a line is refused" with scenarios {
  with_no_files(() => {
    write_file("font", "chars ? ─ │\n... ... .#.\n... ### .#.\n#.. ... .#.\n")
    write_file("pins", "0 ? ─\n")
    expect run_command("font --require pins --cell 3x3 --slots 2 -o out") == failure(
      1,
      "no slot is left for U+2502 │, or for a line that touches the same edges of the cell",
    )
    expect outputs().all(file => file is none)
  })
}

// Keeping files safe.

test "a run that's refused says why, and changes no file" with scenarios {
  with_four_chars(() => {
    _ = summary_of(small)
    before = outputs()
    expect run_command("bad -o out") == failure(1, "bad:1: expected `chars` before a grid")
    expect run_command("font binary -o out") == failure(1, "binary:2: the line isn't UTF-8")
    expect run_command("font -o out --require bad")
      == failure(1, "bad:1: expected a slot such as 65 or 0x41, but found `#`")
    expect run_command("font -o out --require pins --slots 2")
      == failure(1, "U+0061 a is required in slot 2, which is past the last")
    expect run_command(
      each("x -o out", "font x -o out", "font -o out --require x", "font -o out --fill x")
    ) == failure(2, "\"x\": no such file or folder")
    expect run_command("font -o out --replacement ab")
      == failure(2, "--replacement must be a character or U+XXXX")
    for option in ["--slots 0", "--slots 65537", "--cell 8", "--cell 0x8", "--descent 17"] {
      expect run_command("font -o out {option}").exit_code == 2
    }

    expect outputs() == before
  })
}

test "an input is never overwritten" with scenarios {
  name = each(output_names)
  (inputs, contents) = each(
    ("{name}", "chars ?\n#"),
    ("font --fill {name} --fill font", "chars x\n#"),
    ("font {name}", "abc"),
    ("font log {name}", "abc"),
    ("font --require {name}", "2 a"),
    ("font --require {name} --require pins", "0 b"),
  )

  with_four_chars(() => {
    write_file(name, contents)
    expect run_command("{inputs} -o .")
      == failure(2, "{name} is an input, and would be overwritten")
    for output in output_names {
      expect read_file(output) == if output == name { "{contents}" } else { none }
    }
  })
}

test "an old report can't be a sample for the run that would replace it" with scenarios {
  with_no_files(() => {
    write_file("font", "chars ? a\n#.. ##.\n")
    write_file("out/report.txt", "aaa\n")
    before = outputs()
    expect run_command("font out/report.txt --cell 3x1 --slots 8 -o out")
      == failure(2, "out/report.txt is an input, and would be overwritten")
    expect outputs() == before
  })
}

test "output that can't be written has an exit code of its own" with scenarios {
  with_four_chars(() => { expect run_command("font -o log").exit_code == 3 })
}

test "if the last file can't be written, the others aren't replaced" with scenarios {
  with_four_chars(() => {
    write_file("out/glyphs.bin", "old")
    write_file("out/report.txt/inside", "This makes report.txt a folder.")
    expect run_command(small).exit_code == 3
    expect read_file("out/glyphs.bin") == "old" and read_file("out/lookup.bin") is none
  })
}

test "two runs into one folder don't mix their files" with scenarios {
  with_four_chars(() => check_concurrent(small, "{small} --require pins"))
}
