import random
import ./cell { Cell }
import ./filling { Fill }
import ./font { Drawing }
import ./glyphs as glyph_set
import ./grids
import ./required as required_list
import ./samples

// The Latin A and the Cyrillic А are drawn alike, and the W is too wide for the cell.
const letters = """
  chars ?   A   U+0410 B   C   D   W     U+0001
        #.. .#. .#.    ##. ..# #.# ##### .##
  """

fn packed(
  slot_count: SlotCount,
  sample: Str,
  pins: Str = "",
  font_text: Str = letters,
  fills: [Str] = [],
  reserved: [(Size, Size)] = [],
) -> Packing {
  var usage = Map<Char, Int>()
  samples.count_line(edit usage, sample, 1)
  drawings = grids.parse(font_text)
  height = cell.Side.of(drawings.value_at(0).picture.height) else panic("test fonts are small")
  request = Request {
    slot_count,
    reserved: reserved.map(((first, last)) => SlotRange { first, last }),
    required: required_list.parse(pins),
    usage,
    replacements: ['\u{fffd}', '?'],
  }

  fill_fonts = fills.map(text => Fill { name: "", font: grids.parse(text) })
  pack(filling.collect(drawings, fill_fonts, Cell { width: 3, height, ascent: height }), request)
}

// The characters that show their own pictures in each slot, with a space after each slot.
fn Packing.layout(self) -> Text {
  @owners().map(owners => owners.map(char => "{char}").join("")).join(" ")
}

test "slots go to the pictures that are printed most, after the replacement" {
  packing = packed(3, "BDDDCC")
  expect packing.layout() == "? D C"
  expect packing.entries['B'] == Entry { slot: 0, stand_in: '?' }
}

test "characters that look alike share a slot, and pool their uses" {
  expect packed(2, "AAААBBB").layout() == "? AА"
}

test "spare slots go in order of code point, with clipped and unprintable characters last" {
  expect packed(8, "").layout() == "? AА B C D \u{1} W "
}

test "a spare slot goes to a drawn character before a composed one" {
  drawn = "chars ? n ~ Ж\n... ... ... #.#\n... ... ... .#.\n#.. ### .#. #.#"
  expect packed(5, "", font_text: drawn).layout() == "? n ~ Ж ñ"
}

test "a character that the font lacks shows the replacement" {
  expect packed(8, "☃").entries['☃'] == Entry { slot: 0, stand_in: '?' }
}

test "a character with no slot shows the best lookalike that has one" {
  accented = "chars ? e ê ế\n#.. .#. ##. ..#"
  expect packed(3, "eê", font_text: accented).entries['ế'].stand_in == 'ê'
  expect packed(2, "e", font_text: accented).entries['ế'].stand_in == 'e'
  expect packed(1, "e", font_text: accented).entries['ế'].stand_in == '?'
}

test "the uses of a character that the font lacks count for its lookalike" {
  packing = packed(2, "ĐĐB")
  expect packing.layout() == "? D" and packing.entries['Đ'] == Entry { slot: 1, stand_in: 'D' }
}

test "required characters keep their slots, whatever is printed" {
  expect packed(3, "DDDCC", "0 B").layout() == "B ? D"
  expect packed(3, "", "2 A\n0 U+0410").layout() == "А ? A"
  expect packed(2, "", "0 A\n0 U+0410").layout() == "AА ?"
}

test "an unknown character shows the replacement, wherever that was put" {
  expect packed(4, "", "3 ?").replacement_slot == 3
  expect packed(4, "", "0 A B").replacement_slot == 2
}

test "the second choice of replacement serves when the first has no room" {
  with_both = "{letters}\nchars U+FFFD\n..."
  expect packed(2, "", "0 ?", with_both).replacement == '\u{fffd}'
  expect packed(2, "", "0 ? A", with_both).replacement == '?'
}

test "what can't be done is refused" {
  expect packed(4, "", "0 Z") fails Refusal.not_drawn('Z')
  expect packed(4, "", "4 A") fails Refusal.outside_table('A', 4)
  expect packed(4, "", "1 A\n1 B") fails Refusal.slot_taken('B', 1)
  expect packed(1, "", "0 A") fails Refusal.no_replacement(_)
  expect packed(4, "", "", "chars A\n#") fails Refusal.no_replacement(_)
}

const boxes = """
  chars ?   +   ─   │   ┌   ╔   ├   ┼   █   ▀
        ... ... ... .#. ... ... .#. .#. ### ###
        ... .#. ### .#. .## .## .## ### ### ###
        #.. ... ... .#. .#. .## .#. .#. ### ...
  """

fn stand_in_for(char: Char, slot_count: SlotCount, sample: Str) -> Char? {
  packed(slot_count, sample, font_text: boxes).entries[char].stand_in
}

test "one slot is kept for a cross, unless a required line will do" {
  expect packed(3, "+++──", font_text: boxes).layout() == "┼ ? +"
  expect packed(3, "+++──", "2 █", boxes).layout() == "? + █"
}

test "a font with no cross keeps a slot for each line that nothing else can stand in for" {
  plain = "chars ? ─ │ ╴ a\n... ... .#. ... ...\n... ### .#. ##. .#.\n#.. ... .#. ... ..."
  expect packed(4, "a", font_text: plain).layout() == "─ │ ? a"
}

test "a line with no slot shows the closest line that touches its edges" {
  expect stand_in_for('╔', 4, "┌├") == '┌'
  expect stand_in_for('╔', 4, "─├") == '├'
  expect stand_in_for('╔', 4, "─+") == '┼'  // The plus doesn't reach the edges.
  expect stand_in_for('▀', 3, "█") == '█'
}

test "a line that the font lacks may be shown in ASCII" { expect stand_in_for('╝', 3, "╝") == '+' }

test "a table with no room for a line is refused" {
  expect packed(2, "", "0 ? ─", boxes) fails Refusal.no_room_for_line('│')
}

test "a line is kept back even if the replacement touches its edges" {
  framed = "chars ? ┼\n### .#.\n#.# ###\n### .#."
  expect packed(2, "", font_text: framed).layout() == "┼ ?"
  expect packed(1, "", font_text: framed) fails Refusal.no_replacement(_)
}

const main_font = "chars ? z U+0001 W\n#.. .#. ..# ####"
const first_fill = "chars y U+0002\n##. #.#"
const second_fill = "chars a Z\n.## .#."

fn filled(slot_count: SlotCount, sample: Str, pins: Str = "") -> Packing {
  packed(slot_count, sample, pins, main_font, [first_fill, second_fill])
}

test "ties and spare slots go to the main font, and then to each fill font in turn" {
  expect filled(7, "").layout() == "? Zz \u{1} W y \u{2} a"
  expect filled(4, "aWy").layout() == "? W y a"
}

test "filled characters compete by usage, share slots, are required and stand in" {
  expect filled(2, "aaW").layout() == "? a"
  expect filled(2, "zZW").layout() == "? Zz"
  expect filled(3, "W", "0 a").layout() == "a ? W"
  expect filled(2, "á").entries['á'].stand_in == 'a'
}

test "a fill font may have the replacement" {
  expect packed(2, "", fills: ["chars U+FFFD\n###"]).replacement == '\u{fffd}'
}

test "between equal lines, the main font's is kept back, or stands in" {
  heavy = "chars ? ╋\n... ##.\n... ###\n#.. .#."
  light = "chars ┼ ╴\n.## ...\n### ##.\n.#. ..."
  expect packed(2, "", font_text: heavy, fills: [light]).layout() == "╋ ?"
  expect packed(3, "┼", "0 ╋", heavy, [light]).entries['╴'].stand_in == '╋'
}

test "a fill font's line keeps its edges too" {
  expect packed(2, "AA", fills: ["chars ─\n###"]).layout() == "W─ ?"  // W is clipped to ###.
}

test "slots are given out in the usual order, skipping the reserved ones" {
  expect packed(6, "BDDDCC", reserved: [(0, 0), (2, 3)]).layout() == " ?   D C"
  expect packed(5, "BDDDCC", "1 B", reserved: [(4, 4), (0, 0)]).layout() == " B ? D "
  expect packed(4, "+", font_text: boxes, reserved: [(0, 0)]).layout() == " ┼ ? +"
}

test "a space has a slot of its own or shows the replacement, although a reserved slot is blank" {
  spaced = "chars ? U+0020\n#.. ..."
  expect packed(3, " ", font_text: spaced, reserved: [(0, 0)]).entries[' '] == Entry { slot: 2 }
  expect packed(2, " ", font_text: spaced, reserved: [(0, 0)]).entries[' ']
    == Entry { slot: 1, stand_in: '?' }
  expect packed(3, " ", "0 U+0020", spaced, reserved: [(0, 0)]) fails Refusal.slot_reserved(' ', 0)
}

test "a table with too few slots left is refused" {
  expect packed(2, "", reserved: [(0, 1)]) fails Refusal.no_replacement(_)
  expect packed(3, "", "0 ? ─", boxes, reserved: [(2, 2)]) fails Refusal.no_room_for_line('│')
}

table Letter | char: Char | shape: Int {
  latin_a    | 'A'        | 0
  cyrillic_a | 'А'        | 0
  b          | 'B'        | 1
  c          | 'C'        | 2
  d          | 'D'        | 3
}

type FewSlots = Int where 1 <= it <= 5

test "no slot is wasted, and no picture loses to one that's printed less" (
  sample: List<Letter>,
  slot_count: FewSlots,
) {
  packing = packed(slot_count, sample.map(letter => "{letter.char}").join(""))
  winners = Letter.all.filter(letter => packing.entries[letter.char].stand_in is none)
  expect Set.of(winners.map(letter => letter.shape)).size >= min(slot_count - 1, 4)

  for winner in winners {
    for loser in Letter.all.filter(letter => not winners.has(letter)) {
      expect sample.count(used => used.shape == winner.shape)
        >= sample.count(used => used.shape == loser.shape)
    }
  }
}

const mixed_font = """
  chars ?   A   U+0410 B   D   e   ê   ─   │   ┌   ┼
        ... ... ...    ... ... ... .#. ... .#. ... .#.
        ... .#. .#.    ##. ..# ... ... ### .#. .## ###
        #.. ... ...    ... ... .#. .#. ... .#. .#. .#.
  """

// Collecting takes far longer than packing, so it's done once.
const mixed = glyph_set.collect(grids.parse(mixed_font), Cell { width: 3, height: 3, ascent: 3 })

// `counts_for` is the first character of `mixed` with the picture that a use of this one calls for.
table Printed | char: Char | counts_for: Char {
  latin_a     | 'A'        | 'A'
  cyrillic_a  | 'А'        | 'A'
  greek_a     | 'Α'        | 'A'
  b           | 'B'        | 'B'
  small_b     | 'b'        | 'B'
  d           | 'D'        | 'D'
  barred_d    | 'Đ'        | 'D'
  e           | 'e'        | 'e'
  e_hat       | 'ê'        | 'ê'
  e_hat_acute | 'ế'        | 'ê'
  across      | '─'        | '─'
  upright     | '│'        | '│'
  corner      | '┌'        | '┌'
  double      | '╔'        | '┌'
  cross       | '┼'        | '┼'
  snowman     | '☃'        | '?'
}

type Pinnable = Char where it is '?' | 'A' | 'B' | 'ê' | '─' | '┼'
type MixedSlot = Int where 0 <= it <= 10

// Fills the table as NOTES.md says, or returns none if the cross and the replacement don't both
// fit.
fn modeled_table(
  slot_count: Int,
  pins: Map<Char, Size>,
  sample: [Printed],
  reserved: [Int],
) -> List<Char?>? {
  var table: List<Char?> = List.filled_by(slot_count, _ => none)
  for char, slot in pins { table[slot] = char }

  open_slots = List.filled_by(slot_count, slot => slot).filter(slot => not reserved.has(slot))
  by_uses = "ABDeê─│┌".char_list().sorted_by(char => -sample.count(use => use.counts_for == char))
  for char in ['┼', '?'] + by_uses {
    if table.has(char) { continue }
    if open_slots.first_where(slot => table[slot] is none) is some(free) {
      table[free] = char
    } else if char is '┼' | '?' {
      return none
    }
  }

  table
}

// Grants the wishes that don't clash with earlier ones.
fn pins_for(wishes: [(Pinnable, MixedSlot)], last_slot: MixedSlot) -> Map<Char, Size> {
  var pins = Map<Char, Size>()
  for (char, wish) in wishes {
    slot = wish % (last_slot + 1)
    if not pins.has(char) and not pins.values().has(slot) { pins[char] = slot }
  }

  pins
}

// Packing `mixed` has to give the model's table, or be refused for the right reason.
fn expect_modeled_table(
  slot_count: SlotCount,
  pins: Map<Char, Size>,
  sample: [Printed],
  ranges: [SlotRange],
) {
  reserved =
    ranges.flat_map(range => List.filled_by(range.last + 1 - range.first, at => range.first + at))
  var usage = Map<Char, Int>()
  for use in sample { usage.increment(use.char) }
  request = Request { slot_count, reserved: ranges, required: pins, usage, replacements: ['?'] }

  if pins.any((_, slot) => reserved.has(slot)) {
    expect pack(mixed, request) fails Refusal.slot_reserved(_, _)
  } else if modeled_table(slot_count, pins, sample, reserved) is some(expected) {
    packing = pack(mixed, request)
    expect packing.owners().map(owners => owners.first()) == expected
    expect not reserved.has(packing.replacement_slot)
    expect packing.entries.all((_, entry) => not reserved.has(entry.slot))
  } else if pins.has('?') {
    expect pack(mixed, request) fails Refusal.no_room_for_line(_)
  } else {
    expect pack(mixed, request) fails Refusal.no_replacement(_)
  }
}

test "with required slots, lines and lookalikes, the table is the one that the notes describe" (
  sample: List<Printed>,
  wishes: List<(Pinnable, MixedSlot)>,
  last_slot: MixedSlot,
) {
  expect_modeled_table(last_slot + 1, pins_for(wishes, last_slot), sample, [])
}

type Extra = Int where 0 <= it <= 2

test "with reserved slots too, the table is the one that the notes describe" (
  sample: List<Printed>,
  wishes: [(Pinnable, MixedSlot); 2],
  pin_count: Extra,
  spans: [(MixedSlot, Extra); 2],
  last_slot: MixedSlot,
) {
  ranges = spans.map(((start, extra)) => {
    first = start % (last_slot + 1)
    SlotRange { first, last: min(first + extra, last_slot) }
  })

  expect_modeled_table(last_slot + 1, pins_for(wishes[..pin_count], last_slot), sample, ranges)
}

type Family = stroke | diagonal | block | shade

// In order of code point. None of these has a lookalike among the others.
table Line | char: Char  | family: Family {
  across   | '─'         | :stroke
  cross    | '┼'         | :stroke
  slant    | '\u{2571}'  | :diagonal
  lower    | '▄'         | :block
  left     | '▌'         | :block
  light    | '░'         | :shade
  quadrant | '▛'         | :block
  sextant  | '\u{1fb00}' | :block
  inverse  | '\u{1fb90}' | :shade
  diamond  | '\u{1fbae}' | :diagonal
}

// Chooses among the lines in the table as NOTES.md says, or returns none for the replacement.
fn modeled_stand_in(lacking: Line, pictures: [Picture]) -> Line? {
  own = pictures[Int(lacking)]
  differences = pictures.map(picture => picture.difference(own))
  touching =
    Line.all.filter(line => line != lacking and pictures[Int(line)].edges().includes(own.edges()))
  usual_order = touching.sorted_by(
    line => (
      (line.family == :stroke) != (lacking.family == :stroke),
      pictures[Int(line)].edges().count(),
      differences[Int(line)],
    )
  )

  if lacking.family is :block {
    areas = usual_order.filter(line => line.family is :block | :shade)
    if areas.min_by(line => differences[Int(line)]) is some(closest) { return closest }
  }

  if own.edges().count() == 0 { none } else { usual_order.first() }
}

test "a block takes the closest block or shade, and other lines the fewest edges" (seed: u64) {
  var rng = random.new(seed)
  var pictures = List<Picture>()
  for line in Line.all {
    darkness = if line is :cross { 8 } else { rng.below(8) }
    var picture = Picture.blank(4, 4)
    for at in 0..16 {
      if rng.below(8) < darkness { picture.add_ink(at % 4, at / 4) }
    }

    pictures.push(picture)
  }

  var drawings = grids.parse("chars ?\n#####")
  for line in Line.all {
    drawings[line.char] = Drawing { picture: pictures[Int(line)], descent: 0 }
  }

  glyphs = glyph_set.collect(drawings, Cell { width: 4, height: 4, ascent: 4 })

  // Each line goes without in turn, apart from the cross, which touches every edge.
  for lacking in Line.all.filter(line => line is not :cross) {
    var required = Map<Char, Size>()
    for char in glyphs.keys().filter(char => char != lacking.char) {
      required[char] = required.size
    }

    if required.any((char, _) => glyphs[char].picture == pictures[Int(lacking)]) { continue }

    request = Request { slot_count: 10, required, usage: Map(), replacements: ['?'] }
    expect pack(glyphs, request).entries[lacking.char].stand_in
      == (modeled_stand_in(lacking, pictures)?.char else '?')
  }
}
