# Notes

## Open questions
- **Should a shade or a diagonal with no slot also take the closest block or shade?** That was asked only
  for blocks, so these two still prefer the line that touches the fewest edges.
- **Should a fill font compose from a letter that's too tall, if shortening would make it fit?** It
  doesn't, since a letter that's passed over is treated as if its font lacked it. The main font does.

## Rules that must always hold
1. A character that I require is in the slot that I gave it, with its own picture.
2. The table has just as many slots as I asked for, and no lookup points outside it.
3. A character shows its own pixels, unless the report says what it shows instead.
4. A line-drawing character that touched an edge of its cell still touches that edge.
5. No pixel is cut off a character in the table without the report saying so, even one outside its box.
6. Apart from the slots that are kept back, a picture that my samples print more often never loses
   its slot to one that they print less often.
7. A run that's refused changes no file, and no run overwrites one of its inputs.
8. The same drawings give the same table and lookup, whichever format they come in.
9. Adding a fill font never changes the own picture of a character that the fonts before it supply.
10. A reserved slot is blank, and no code point is ever looked up to it, even one that's left to the
    replacement.
11. No slot that I didn't reserve is left empty while a character that the fonts supply goes without one.
12. A resized shade is its own pattern repeated, with at most one pixel added for each edge, and still
    touches every edge that it touched.
13. A composed letter never loses more than its quarter: a quarter of the rows that its ink spans above
    the baseline, rounded down. It's never clipped or passed over when a shortening within that would fit.

## Other rules that a user would notice
- An ordinary character is never scaled. Its grid is centered and put on the baseline. Ink that
  overhangs is nudged in, even off the baseline, and is clipped only if it's larger than the cell.
- Pictures are compared after alignment, so two that differ only in clipped pixels share a slot.
- The report shows clipping only for characters whose own pictures are in the table.
- The line-drawing characters are U+2500 to U+259F, U+2320, U+2321, U+239B to U+23BD and U+1FB00 to
  U+1FBAF. Strokes are extended or shortened, blocks and diagonals are scaled, and shades repeat.
  The diagonals are U+2571 to U+2573 and U+1FBA0 to U+1FBAF. Side lines and scan lines count as blocks.
- A shade's pattern starts at the cell's top left corner, unless it would then leave an edge. If so, it
  takes the shift that isn't solid, leaves the fewest edges and is closest to its grid in darkness, in that
  order. It gains the middle pixel of each edge that it still leaves.
- Latin, Greek and Cyrillic letters are composed, if Unicode splits them into a letter and accents
  (so not ø or ł). An accent is the font's combining mark, or else a spacing one such as `^`.
- In a low cell, a composed letter loses repeated rows above the baseline, up to its quarter, and then the
  gap beside its accent. It may come to look like another letter, as Ö like ö.
- A composed letter is first shortened to overhang as little as it can. If it would still be clipped, it
  keeps the gap and loses the fewest rows that let it be nudged in whole, or else loses the gap and the
  fewest rows. If neither fits, it's clipped with the least overhang.
- A letter that Unicode gives as another with no accent, such as the kelvin sign, counts as composed. It's
  shortened only if that saves it from being clipped.
- An i or a j loses its dot to an accent above it, and its quarter is measured without the dot.
- Accents are stacked, and only a horn goes beside its letter. So ď, ť, Ά and ἄ have theirs on top.
- Samples are counted a code point at a time, as a kernel would look them up, with no normalizing.
  Control characters and terminal escape sequences aren't counted. Bytes that aren't UTF-8 are refused.
- An escape sequence starts with ESC, and ends with its line at the latest. It may be any of ECMA-48's,
  or one that sets the Linux console's palette. Text after ESC ( 0 still counts as letters, not lines.
- Characters with the same picture pool their uses. The uses of a character that the font lacks count
  for its best lookalike.
- After the required slots, the lowest empty ones that aren't reserved go to the lines that are kept
  back, the replacement, and then the rest by usage. Ties and spare slots go to the main font, and then
  to each fill font in turn. Within a font they go to drawn characters, then composed ones, then clipped
  or unprintable ones, each in order of code point.
- A space needs a slot like any other character, although the reserved ones are blank. Requiring it or
  any other character in a reserved slot is refused with exit 1.
- With `--reserve`, the report lists the reserved slots in order and in hex, with neighbors joined into
  a range. In font.h's comments they're "empty", like any slot with no picture.
- A character with no slot shows the first of these that has one: a lookalike (ế as ê and then e, μ as
  µ and then u, ╔ as ┌), the other case, for a line the closest line that touches its edges, and last the
  replacement.
- For a block, the closest line is the block or shade that differs in the fewest pixels. Ties, other lines
  and a block that none of those serves go by kind (a stroke for a stroke, and any other line for the
  rest), then fewer edges, and then fewer pixels. A line that touches no edge has no closest line, unless
  it's a block and a block or shade is in the table.
- Rule 4 covers a line with no slot too, even a fill font's. So a slot is kept back for a line that can
  stand in for the others (usually just `┼`), and a table with no room for that is refused.
- No slot is kept back for a line if a required line touches its edges. One is kept even if the
  replacement touches them, as `--replacement █` does.
- The replacement always has a slot. `?` serves if no font has U+FFFD, or it has no room.
- A required character that can't be drawn or composed is refused. Two may have one slot only if
  their pixels match, and one character can't have two slots.
- Several `--require` lists count as one. If another option but `--fill` or `--reserve` is repeated,
  the last counts.
- A cell's side is at most 65,535. That and the most slots are what 16 bits can hold.
- The four files needn't change together if the run is killed.

### Formats
- A font that begins with STARTFONT is BDF, one that begins with hex digits and a colon is .hex, and any
  other is grids. Blank lines and a byte-order mark may come first.
- Surrogates and negative ENCODINGs are skipped, but a mistake in one is still refused.
- A BDF character's box counts as its grid, for centering, for the default baseline and for edges. If
  FONT_ASCENT and FONT_DESCENT leave it no rows, all the ink overhangs.
- An ordinary character keeps the ink that overhangs its box. A line-drawing character's is cut off
  before resizing, and counts as clipped.
- A BDF row needs its width in whole bytes, and may have more. A BBX with no width needs no rows.
- The limit of 1,000 is on DWIDTH, BBX, FONTBOUNDINGBOX, FONT_ASCENT and FONT_DESCENT. A BBX of negative
  size is refused, and so is a box that needs a FONTBOUNDINGBOX that isn't there.
- A BDF font with no CHARSET_REGISTRY names a character set if its FONT line is a full X11 name, such
  as `-misc-fixed-…-KOI8-R`.
- A BDF font that names no character set is taken as Unicode. CHARS, a DWIDTH outside a character and
  whatever follows ENDFONT are ignored.

### Filling
- A character comes from the first font that draws it or can compose it. A letter and its accents come
  from one font.
- A fill font's ordinary character that would be clipped is passed over, whether it's drawn or composed.
  One that's only nudged or shortened isn't, and nor is a line that overhangs its box.
- No letter is composed from a character that was passed over. If it's an accented letter, its font may
  compose one that fits in its place.
- The main font also wins ties between lines that could be kept back, and between lines that are equally
  close to one with no slot.
- The main font alone sets the default baseline, and all fonts sit on it.
- A font's name, in a message or the report, is its file's name as the command line gave it.
