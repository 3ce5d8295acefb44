// Tells the user what was changed to make the font fit.
import ./align { Offset }
import ./cell { Cell }
import ./glyphs { Glyph, Glyphs }
import ./packing { Packing }
import ./samples { Usage }
import ./source { code_point, label }

const sheet_columns = 96

pub fn summary(packing: Packing, glyphs: Glyphs, usage: Usage) -> Text {
  pictures = packing.slots.pictures
  shown = shown_chars(packing)
  clipped = shown.count(char => glyphs[char].clipped_count() > 0)
  composed = shown.count(char => not glyphs[char].parts.is_empty())
  printed = usage.values().sum()
  missed = usage.filter((char, _) => packing.entries[char].stand_in is not none).values().sum()
  [
    "Slots: {pictures.count(held => held is not none)} of {pictures.size} filled\n",
    "Characters: {shown.size} shown ({composed} composed, {clipped} clipped), ",
    "{packing.entries.size - shown.size} substituted\n",
    "Samples: {printed} printed, {missed} substituted\n",
  ].join("")
}

pub fn write(packing: Packing, glyphs: Glyphs, usage: Usage, cell: Cell) -> Text {
  shown = shown_chars(packing)
  [
    summary(packing, glyphs, usage),
    "Cell: {cell.width}x{cell.height}, with a descent of {cell.height - cell.ascent}\n",
    "Replacement: {label(packing.replacement)}, which any unknown character also shows\n",
    section("Substituted, and in the samples", printed_substitutions(packing, glyphs, usage)),
    section("Clipped pixels, marked x", shown.flat_map(char => clipping(char, glyphs[char]))),
    section("Nudged into the cell", shown.filter_map(char => nudging(char, glyphs[char]))),
    section("Lines resized", shown.filter_map(char => resizing(char, glyphs[char], cell))),
    section("Composed", shown.filter_map(char => composition(char, glyphs[char]))),
    section("Shared slots", sharing(packing)),
    section("Substituted, and not in the samples", other_substitutions(packing, usage)),
    section("The table", sheet(packing, cell)),
  ].join("")
}

// The characters that show their own pictures.
fn shown_chars(packing: Packing) -> List<Char> { packing.owners().join([]).sorted() }

fn section(title: Str, lines: [Text]) -> Text {
  var text = "\n== {title} ==\n"
  if lines.is_empty() { text.add("None.\n") }
  for line in lines { text.add("{line}\n") }
  text
}

// The most used come first, since those are the ones worth drawing or making room for.
fn printed_substitutions(packing: Packing, glyphs: Glyphs, usage: Usage) -> List<Text> {
  usage.keys().sorted_by(char => (-usage[char], char)).filter_map(char => {
    stand_in = try packing.entries[char].stand_in
    reason = if glyphs.has(char) { "no slot" } else { "not in the font" }
    "{label(char)} -> {label(stand_in)} ({reason}, printed {usage[char].with_noun("time", "times")})"
  })
}

// Consecutive characters that show the same stand-in.
data Run { first: Char, last: Char, stand_in: Char }

fn other_substitutions(packing: Packing, usage: Usage) -> List<Text> {
  var runs = List<Run>()
  for char in packing.entries.keys().filter(char => not usage.has(char)).sorted() {
    stand_in = packing.entries[char].stand_in else continue
    if runs.last() is some(run) and run.stand_in == stand_in and Int(run.last) + 1 == Int(char) {
      runs[runs.size - 1].last = char
    } else {
      runs.push(Run { first: char, last: char, stand_in })
    }
  }

  runs.map(run => {
    if run.first == run.last { return "{label(run.first)} -> {label(run.stand_in)}" }
    "{code_point(run.first)}..{code_point(run.last)} -> {label(run.stand_in)}"
  })
}

fn clipping(char: Char, glyph: Glyph) -> List<Text> {
  :aligned(_, clipped) = glyph.fit else return []
  if clipped.ink_count() == 0 { return [] }

  var lines: List<Text> = ["{label(char)} lost {clipped.ink_count().with_noun("pixel", "pixels")}"]
  for y in 0..clipped.height {
    var row = "  "
    for x in 0..clipped.width {
      row.push(
        if clipped.has_ink(x, y) { 'x' } else if glyph.drawing.has_ink(x, y) { '#' } else { '.' }
      )
    }

    lines.push(row)
  }

  lines
}

fn nudging(char: Char, glyph: Glyph) -> Text? {
  :aligned(Offset { right, down }, _) = glyph.fit else return none
  moves = [(-right, "left"), (right, "right"), (-down, "up"), (down, "down")]
    .filter(move => move.0 > 0)
    .map(((distance, direction)) => "{distance} {direction}")
  if moves.is_empty() { none } else { "{label(char)} moved {moves.join(" and ")}" }
}

fn resizing(char: Char, glyph: Glyph, cell: Cell) -> Text? {
  grid = glyph.drawing
  if glyph.line_kind() is none or (grid.width, grid.height) == (cell.width, cell.height) {
    return none
  }

  "{label(char)} was {grid.width}x{grid.height}"
}

fn composition(char: Char, glyph: Glyph) -> Text? {
  if glyph.parts.is_empty() { return none }
  "{label(char)} = {glyph.parts.map(part => label(part)).join(" + ")}"
}

fn sharing(packing: Packing) -> List<Text> {
  var lines = List<Text>()
  for slot, owners in packing.owners() {
    if owners.size > 1 {
      lines.push("{slot_name(slot)}: {owners.map(char => label(char)).join(", ")}")
    }
  }

  lines
}

fn slot_name(slot: Int) -> Text { "0x{slot.hex(2).upper_ascii()}" }

// Draws the filled slots side by side, each under its number and its first character.
fn sheet(packing: Packing, cell: Cell) -> List<Text> {
  owners = packing.owners()
  var tiles = List<List<Text>>()
  for slot, held in packing.slots.pictures {
    picture = held else continue
    heading = [slot_name(slot), code_point(owners[slot][0])]
    tiles.push(heading + List.filled_by(cell.height, y => picture.row_text(y)))
  }

  tile_width = max(cell.width, "U+10FFFF".size) + 1
  var lines = List<Text>()
  for strip in tiles.chunks(max(sheet_columns / tile_width, 1)) {
    if not lines.is_empty() { lines.push("") }
    for y in 0..strip[0].size {
      lines.push(strip.map(tile => tile[y].pad_end(tile_width)).join("").trim_end())
    }
  }

  lines
}
