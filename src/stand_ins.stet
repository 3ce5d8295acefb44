// Chooses what to show for a character whose own picture isn't in the table.
import ./glyphs { Glyph, Glyphs }
import ./lookalikes
import ./picture { Edges }
import ./slots { Slots }

// A character whose own picture is in the table.
pub data Resident { char: Char, slot: Size }

// The line-drawing characters whose own pictures are in the table, in order of code point.
pub fn resident_lines(slots: Slots, glyphs: Glyphs) -> List<Char> {
  glyphs
    .filter_map((char, glyph) => {
      if glyph.line_kind() is none or slots.find(glyph.picture) is none { return none }
      char
    })
    .sorted()
}

// Tries the character's lookalikes, then the closest of the resident `lines`, and last the
// replacement. Returns the first that's in the table and touches the character's edges.
pub fn choose(
  char: Char,
  slots: Slots,
  glyphs: Glyphs,
  lines: [Char],
  replacement: Char,
) -> Resident? {
  claim if result is some(chosen) {
    glyphs.get(chosen.char) is some(shown)
      and slots.holds(chosen.slot, shown.picture)
      and (not glyphs.has(char) or shown.picture.edges().includes(glyphs[char].joins))
  }

  var joins = Edges {}, choices = lookalikes.of(char)
  if glyphs.get(char) is some(own) {
    joins = own.joins
    if own.line_kind() is not none { choices += closest_lines(own, lines, glyphs) }
  }

  for choice in choices + [replacement] {
    glyph = glyphs.get(choice) else continue
    slot = slots.find(glyph.picture) else continue
    if glyph.picture.edges().includes(joins) { return Resident { char: choice, slot } }
  }

  none
}

// The lines that may stand in for this one, best first.
fn closest_lines(own: Glyph, lines: [Char], glyphs: Glyphs) -> List<Char> {
  lines.filter_map(char => rank_line(char, glyphs[char], own)).sorted().map(rank => rank.char)
}

// How well one line stands in for another. The fields count in this order, and less is better.
data LineRank {
  is_second_choice: Bool,        // a block's first choices are the blocks and shades
  first_choice_difference: Int,  // and among those, closer pixels count before all that follows
  is_other_kind: Bool,           // one of the two is a stroke, and the other isn't
  edge_count: Int,
  difference: Int,  // in pixels
  font_place: Int,
  char: Char,
}

LineRank is Ordered

// Returns none if the line is no better than the replacement, since it isn't a first choice and
// there's no edge for it to keep.
fn rank_line(char: Char, line: Glyph, own: Glyph) -> LineRank? {
  is_first_choice = own.line_kind() == :block and line.line_kind() is some(:block | :shade)
  if not is_first_choice and own.joins.count() == 0 { return none }

  difference = line.picture.difference(own.picture)
  LineRank {
    is_second_choice: not is_first_choice,
    first_choice_difference: if is_first_choice { difference } else { 0 },
    is_other_kind: (line.line_kind() == :stroke) != (own.line_kind() == :stroke),
    edge_count: line.picture.edges().count(),
    difference,
    font_place: line.origin.place(),
    char,
  }
}
