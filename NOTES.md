# Notes

## Rules that must always hold
1. A character that I require is in the slot that I gave it, with its own picture.
2. The table has just as many slots as I asked for, and no lookup points outside it.
3. A character shows its own pixels, unless the report says what it shows instead.
4. Whatever is shown for a line-drawing character touches every edge of its cell that the character
   touched. That covers a resized shade, and a line with no slot, even a fill font's.
5. No pixel is cut off a character in the table without the report saying so, even one outside its box.
6. Apart from the slots that are kept back, a picture that my samples print more often never loses
   its slot to one that they print less often.
7. A run that's refused changes no file, and no run overwrites one of its inputs.
8. The same drawings give the same table and lookup, whichever format they come in.
9. Adding a fill font never changes the own picture of a character that the fonts before it supply.
10. A reserved slot is blank, and no code point is ever looked up to it, even one that's left to the
    replacement.
11. No slot that I didn't reserve is left empty while a character that the fonts supply goes without one.
12. A resized shade is its own pattern repeated, with at most one pixel added for each edge.
13. A composed letter is shortened only by repeated rows above the baseline, and never by more than its
    quarter: a quarter of the rows that its ink spans there, rounded down. It's never clipped or passed
    over when such a shortening would fit, with or without the gap beside its accent. The exception is
    that a fill font composes nothing from a letter that's itself too tall for the cell.

## Other rules that a user would notice

### Fitting
- A character's *own picture* is its drawing, fitted to the cell.
- The line-drawing characters, or *lines*, are U+2500 to U+259F, U+2320, U+2321, U+239B to U+23BD and
  U+1FB00 to U+1FBAF. Strokes are extended or shortened, and blocks and diagonals are scaled. The
  diagonals are U+2571 to U+2573 and U+1FBA0 to U+1FBAF. Side lines and scan lines count as blocks.
- Any other character is *ordinary*, and is never scaled. Its grid is centered and put on the baseline.
  Ink that's outside the cell is nudged in, even off the baseline, and is clipped only if it's larger than
  the cell.
- A shade's pattern starts at the cell's top left corner, unless it would then leave an edge. If so, it
  takes the shift that isn't solid, leaves the fewest edges and is closest to its grid in darkness, in that
  order. It gains the middle pixel of each edge that it still leaves.

### Composing
- Latin, Greek and Cyrillic letters are composed, if Unicode splits them into a letter and accents
  (so not ø or ł). An accent is the font's combining mark, or else a spacing one such as `^`.
- Within rule 13, a letter takes the layout that leaves the fewest rows outside the cell while it's on the
  baseline. If that would be clipped, it takes one that can be nudged in whole, if there is one. Either
  way, it prefers to keep the gap beside its accent, and then to lose the fewest rows. It may come to look
  like another letter, as Ö like ö.
- A letter that Unicode gives as another with no accent, such as the kelvin sign, counts as composed. It's
  shortened only if that saves it from being clipped.
- An i or a j loses its dot to an accent above it, and its quarter is measured without the dot.
- Accents are stacked, and only a horn goes beside its letter. So ď, ť, Ά and ἄ have theirs on top.

### Samples
- Samples are counted a code point at a time, as a kernel would look them up, with no normalizing.
  Control characters and terminal escape sequences aren't counted. Bytes that aren't UTF-8 are refused.
- An escape sequence starts with ESC, and ends with its line at the latest. It may be any of ECMA-48's,
  or one that sets the Linux console's palette. Text after ESC ( 0 still counts as letters, not lines.
- Characters with the same picture pool their uses. The uses of a character that the font lacks count
  for its best lookalike.

### Slots
- Pictures are compared after alignment, so two that differ only in clipped pixels share a slot.
- A required character that can't be drawn or composed, or whose slot is reserved, is refused with exit 1.
  Two may have one slot only if their pixels match, and one character can't have two slots.
- For rule 4, a slot is *kept back* for a line that can stand in for the others (usually just `┼`), and a
  table with no room for that is refused. None is kept for a line if a required line touches its edges.
  One is kept even if the replacement touches them, as `--replacement █` does.
- The replacement always has a slot. `?` serves if no font has U+FFFD, or it has no room.
- After the required slots, the lowest empty ones that aren't reserved go to the lines that are kept
  back, the replacement, and then the rest by usage. Ties and spare slots go to the main font, and then
  to each fill font in turn. Within a font they go to drawn characters, then composed ones, then clipped
  or unprintable ones, each in order of code point.

### Stand-ins
- A character with no slot shows the first of these that has one: a lookalike (ế as ê and then e, μ as
  µ and then u, ╔ as ┌), the other case, for a line the closest line that touches its edges, and last the
  replacement.
- For a block, the closest line is the block or shade that differs in the fewest pixels. Ties, strokes,
  shades, diagonals and a block that no block or shade serves go by kind (a stroke for a stroke, and any
  other line for the rest), then fewer edges, and then fewer pixels. A line that touches no edge has no
  closest line, unless it's a block and a block or shade is in the table.

### Options and output
- Several `--require` lists count as one. If another option but `--fill` or `--reserve` is repeated,
  the last counts.
- A font's name, in a message or the report, is its file's name as the command line gave it.
- The report shows clipping only for characters whose own pictures are in the table.
- The report lists reserved slots in order and in hex, with neighbors joined into a range. In font.h's
  comments they're "empty".

### Formats
- A font that begins with STARTFONT is BDF, one that begins with hex digits and a colon is .hex, and any
  other is grids. Blank lines and a byte-order mark may come first.
- Surrogates and negative ENCODINGs are skipped, but a mistake in one is still refused.
- Centering, the default baseline and a line's edges go by a BDF character's box, and a line loses what
  overhangs that before it's resized. If FONT_ASCENT and FONT_DESCENT leave the box no rows, all the ink
  overhangs.
- A BDF row needs its width in whole bytes, and may have more. A BBX with no width needs no rows.
- The limit of 1,000 is on DWIDTH, BBX, FONTBOUNDINGBOX, FONT_ASCENT and FONT_DESCENT. A BBX of negative
  size is refused, and so is a box that needs a FONTBOUNDINGBOX that isn't there.
- A BDF font with no CHARSET_REGISTRY names a character set if its FONT line is a full X11 name, such
  as `-misc-fixed-…-KOI8-R`.
- A BDF font that names no character set is taken as Unicode. CHARS, a DWIDTH outside a character and
  whatever follows ENDFONT are ignored.

### Filling
- A letter and its accents come from one font.
- A fill font's composed letter is passed over if it would be clipped, as a drawn one is. A character
  that's only nudged or shortened isn't, and nor is a line that overhangs its box.
- A fill font composes as if it lacked the characters that were passed over. So none of them is used as
  a part, and if one is an accented letter, the font may compose one that fits in its place.
- The main font wins ties between lines that could be kept back, and between lines that are equally
  close to one with no slot.
- The main font alone sets the default baseline, and all fonts sit on it.
