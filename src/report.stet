// Tells the user what was changed to make the font fit.
import printf
import ./align { Offset }
import ./cell { Cell }
import ./filling { Fill }
import ./glyphs { Glyph, Glyphs }
import ./packing { Packing }
import ./picture { Picture }
import ./samples { Usage }
import ./slots { slot_name }
import ./source { code_point, label }

const sheet_columns = 96

pub fn summary(packing: Packing, glyphs: Glyphs, usage: Usage, fills: [Fill]) -> Text {
  pictures = packing.slots.pictures
  reserved = packing.slots.is_reserved.count(is_reserved => is_reserved)
  shown = shown_chars(packing)
  clipped = shown.count(char => glyphs[char].clipped_count() > 0)
  composed = shown.count(char => glyphs[char].is_composed())
  filled = shown.count(char => glyphs[char].origin is :fill(_))
  printed = usage.values().sum()
  missed = usage.filter((char, _) => packing.entries[char].stand_in is not none).values().sum()
  [
    "Slots: {pictures.count(held => held is not none)} of {pictures.size} filled",
    if reserved == 0 { "\n" } else { ", {reserved} reserved\n" },
    "Characters: {shown.size} shown ({composed} composed, {clipped} clipped), ",
    "{packing.entries.size - shown.size} substituted\n",
    "Samples: {printed} printed, {missed} substituted\n",
    if fills.is_empty() { "" } else { "From fill fonts: {filled} shown\n" },
  ].join("")
}

// Whether the text has this as a whole line, or as several, somewhere after its first.
spec fn has_line(text: [u8], line: [u8]) -> Bool {
  opaque
  text.contains("\n".bytes + line + "\n".bytes)
}

spec fn has_lines(text: [u8], lines: [Text]) -> Bool {
  every line in lines { has_line(text, line) }
}

// Whether the report has a line for this substitution, which for a character that isn't in the
// samples may be about a run of them.
pub spec fn tells_stand_in(
  report: [u8],
  char: Char,
  stand_in: Char,
  packing: Packing,
  glyphs: Glyphs,
  usage: Usage,
) -> Bool {
  opaque
  if usage.has(char) {
    printed_line(char, stand_in, glyphs.has(char), usage[char]) returns _
      and has_line(report, printed_line(char, stand_in, glyphs.has(char), usage[char]))
  } else {
    any run: Run {
      run.covers(char, stand_in)
        and run.is_true(packing)
        and run.line() returns _
        and has_line(report, run.line())
    }
  }
}

// Whether the report names the character and marks each pixel that it lost, if it lost any.
pub spec fn tells_clipping(report: [u8], char: Char, glyph: Glyph) -> Bool {
  opaque
  glyph.clipped.is_blank() or any lines: List<Text> {
    marks_clipped(lines, char, glyph.clipped) and has_line(report, lines.join("\n"))
  }
}

pub fn write(
  packing: Packing,
  glyphs: Glyphs,
  usage: Usage,
  cell: Cell,
  fills: [Fill] = [],
) -> Text {
  claim every char, entry in packing.entries {
    if entry.stand_in is some(stand_in) {
      tells_stand_in(result, char, stand_in, packing, glyphs, usage)
    }
  }

  claim every char, entry in packing.entries {
    if entry.stand_in is none and glyphs.has(char) { tells_clipping(result, char, glyphs[char]) }
  }

  shown = shown_chars(packing)
  printed = printed_substitutions(packing, glyphs, usage)
  unprinted = other_substitutions(packing, usage)
  clipped = clippings(shown, glyphs)

  var text = summary(packing, glyphs, usage, fills)
  text.add("Cell: {cell.width}x{cell.height}, with a descent of {cell.height - cell.ascent}\n")
  text.add("Replacement: {label(packing.replacement)}, which any unknown character also shows\n")
  add_section(edit text, "Substituted, and in the samples", printed)
  add_section(edit text, "Clipped pixels, marked x", clipped)
  add_section(
    edit text,
    "Nudged into the cell",
    shown.filter_map(char => nudging(char, glyphs[char])),
  )
  add_section(
    edit text,
    "Lines resized",
    shown.filter_map(char => resizing(char, glyphs[char], cell)),
  )
  add_section(edit text, "Composed", shown.filter_map(char => composition(char, glyphs[char])))
  if not fills.is_empty() {
    filled = shown.filter_map(char => filling_of(char, glyphs[char], fills))
    add_section(edit text, "From fill fonts", filled)
  }

  add_section(edit text, "Shared slots", sharing(packing))
  reserved = packing.slots.reserved_ranges().map(range => "{range}")
  if not reserved.is_empty() { add_section(edit text, "Reserved slots", reserved) }
  add_section(edit text, "Substituted, and not in the samples", unprinted)
  add_section(edit text, "The table", sheet(packing, cell))

  prove has_lines(text, printed) and has_lines(text, clipped) and has_lines(text, unprinted)
  text
}

// The characters that show their own pictures.
fn shown_chars(packing: Packing) -> List<Char> {
  claim every char, entry in packing.entries { entry.stand_in is not none or result.has(char) }

  packing.entries
    .filter_map((char, entry) => if entry.stand_in is none { char } else { none })
    .sorted()
}

fn add_section(edit text: Text, title: Str, lines: [Text]) {
  claim every line in lines { has_line(text, line) }
  claim every line: Text {
    if has_line(old text, line) { has_line(text, line) }
  }

  text.add("\n== {title} ==\n")
  if lines.is_empty() { text.add("None.\n") }
  for line in lines { text.add("{line}\n") }
}

proof fn line_stays(text: [u8], longer: [u8], line: [u8]) {
  about has_line(text, line), has_line(longer, line)

  require has_line(text, line), text.is_prefix_of(longer)

  claim has_line(longer, line)
}

fn printed_line(char: Char, stand_in: Char, is_drawn: Bool, uses: Int) -> Text {
  reason = if is_drawn { "no slot" } else { "not in the font" }
  "{label(char)} -> {label(stand_in)} ({reason}, printed {uses.with_noun("time", "times")})"
}

// The most used come first, since those are the ones worth drawing or making room for.
fn printed_substitutions(packing: Packing, glyphs: Glyphs, usage: Usage) -> List<Text> {
  claim every report: Text {
    every char, entry in packing.entries {
      if has_lines(report, result) and entry.stand_in is some(stand_in) and usage.has(char) {
        tells_stand_in(report, char, stand_in, packing, glyphs, usage)
      }
    }
  }

  usage.keys().sorted_by(char => (-usage[char], char)).filter_map(char => {
    printed_line(char, try packing.entries[char].stand_in, glyphs.has(char), usage[char])
  })
}

// Consecutive characters that show the same stand-in.
data Run { first: Char, last: Char, stand_in: Char }

spec fn Run.covers(self, char: Char, stand_in: Char) -> Bool {
  @first <= char <= @last and @stand_in == stand_in
}

fn Run.line(self) -> Text {
  if @first == @last { return "{label(@first)} -> {label(@stand_in)}" }
  "{code_point(@first)}..{code_point(@last)} -> {label(@stand_in)}"
}

// Whether the run takes in no character that has its own slot, or another stand-in.
spec fn Run.is_true(self, packing: Packing) -> Bool {
  @first <= @last and every char: Char {
    not (@first <= char <= @last)
      or (packing.entries.has(char) and packing.entries[char].stand_in == @stand_in)
  }
}

fn unprinted_runs(packing: Packing, usage: Usage) -> List<Run> {
  claim every char, entry in packing.entries {
    if entry.stand_in is some(stand_in) and not usage.has(char) {
      any run in result { run.covers(char, stand_in) }
    }
  }

  claim every run in result { run.is_true(packing) }

  var runs = List<Run>()
  chars = packing.entries.keys().filter(char => not usage.has(char)).sorted()
  for at, char in chars {
    invariant every done in 0..at {
      if packing.entries[chars[done]].stand_in is some(shown) {
        any run in runs { run.covers(chars[done], shown) }
      }
    }

    invariant every run in runs { run.is_true(packing) }

    stand_in = packing.entries[char].stand_in else continue
    if runs.last() is some(run) and run.stand_in == stand_in and Int(run.last) + 1 == Int(char) {
      runs[runs.size - 1].last = char
    } else {
      runs.push(Run { first: char, last: char, stand_in })
    }
  }

  runs
}

fn other_substitutions(packing: Packing, usage: Usage) -> List<Text> {
  claim every char, entry in packing.entries {
    if entry.stand_in is some(stand_in) and not usage.has(char) {
      any run: Run {
        run.covers(char, stand_in)
          and run.is_true(packing)
          and run.line() returns _
          and result.has(run.line())
      }
    }
  }

  unprinted_runs(packing, usage).map(run => run.line())
}

// One row of a drawing, with an x for each pixel that was clipped.
fn marked_row(drawing: Picture, clipped: Picture, y: Int) -> Text {
  claim result.size == 2 + clipped.width
  claim every x in 0..clipped.width { (result[2 + x] == 'x') == clipped.has_ink(x, y) }

  var row = "  "
  for x in 0..clipped.width {
    row.push(if clipped.has_ink(x, y) { 'x' } else if drawing.has_ink(x, y) { '#' } else { '.' })
  }

  row
}

fn clipping_heading(char: Char, clipped: Picture) -> Text {
  "{label(char)} lost {clipped.ink_count().with_noun("pixel", "pixels")}"
}

// Whether the lines are a heading, and then each row of the drawing with its clipped pixels marked.
spec fn marks_clipped(lines: [Text], char: Char, clipped: Picture) -> Bool {
  opaque
  lines.size == 1 + clipped.height
    and clipping_heading(char, clipped) returns _
    and lines[0] == clipping_heading(char, clipped)
    and every y in 0..clipped.height {
      lines[1 + y].size == 2 + clipped.width
        and every x in 0..clipped.width { (lines[1 + y][2 + x] == 'x') == clipped.has_ink(x, y) }
    }
}

fn clipping(char: Char, glyph: Glyph) -> Text? {
  claim if not glyph.clipped.is_blank() {
    result is some(account) and any lines: List<Text> {
      account == lines.join("\n") and marks_clipped(lines, char, glyph.clipped)
    }
  }

  clipped = glyph.clipped
  if clipped.ink_count() == 0 { return none }
  lines = [clipping_heading(char, clipped)]
    + List.filled_by(clipped.height, y => marked_row(glyph.drawing.picture, clipped, y))
  prove marks_clipped(lines, char, clipped)
  lines.join("\n")
}

fn clippings(shown: [Char], glyphs: Glyphs) -> List<Text> {
  claim every report: Text {
    every char in shown {
      if has_lines(report, result) and glyphs.has(char) {
        tells_clipping(report, char, glyphs[char])
      }
    }
  }

  shown.filter_map(char => clipping(char, glyphs[char]))
}

fn nudging(char: Char, glyph: Glyph) -> Text? {
  :aligned(Offset { right, down }) = glyph.fit else return none
  moves = [(-right, "left"), (right, "right"), (-down, "up"), (down, "down")]
    .filter(move => move.0 > 0)
    .map(((distance, direction)) => "{distance} {direction}")
  if moves.is_empty() { none } else { "{label(char)} moved {moves.join(" and ")}" }
}

fn resizing(char: Char, glyph: Glyph, cell: Cell) -> Text? {
  if glyph.line_kind() is none { return none }
  grid = glyph.drawing.grid()
  if (grid.width, grid.height) == (cell.width, cell.height) { return none }
  "{label(char)} was {grid.width}x{grid.height}"
}

fn composition(char: Char, glyph: Glyph) -> Text? {
  recipe = try glyph.recipe
  sum = "{label(char)} = {recipe.parts.map(part => label(part)).join(" + ")}"
  if recipe.lost_rows == 0 { return sum }
  "{sum}, shortened by {recipe.lost_rows.with_noun("row", "rows")}"
}

fn filling_of(char: Char, glyph: Glyph, fills: [Fill]) -> Text? {
  :fill(at) = glyph.origin else return none
  "{label(char)} from {printf.replace_control_chars(fills[at].name)}"
}

fn sharing(packing: Packing) -> List<Text> {
  var lines = List<Text>()
  for slot, owners in packing.owners() {
    if owners.size > 1 {
      lines.push("{slot_name(slot)}: {owners.map(char => label(char)).join(", ")}")
    }
  }

  lines
}

// Draws the filled slots side by side, each under its number and its first character.
fn sheet(packing: Packing, cell: Cell) -> List<Text> {
  owners = packing.owners()
  var tiles = List<List<Text>>()
  for slot, held in packing.slots.pictures {
    picture = held else continue
    heading = [slot_name(slot), code_point(owners[slot][0])]
    tiles.push(heading + List.filled_by(cell.height, y => picture.row_text(y)))
  }

  tile_width = max(cell.width, "U+10FFFF".size) + 1
  var lines = List<Text>()
  for strip in tiles.chunks(max(sheet_columns / tile_width, 1)) {
    if not lines.is_empty() { lines.push("") }
    for y in 0..strip[0].size {
      lines.push(strip.map(tile => tile[y].pad_end(tile_width)).join("").trim_end())
    }
  }

  lines
}
