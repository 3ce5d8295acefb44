# Notes

## Open questions
- **Does the rule about edges cover a line-drawing character that gets no slot of its own?** It's
  taken to. So a slot is kept for a picture that can stand in for all of them (usually just `┼`),
  even if no sample prints it, and a table with no room for that is refused.
- **Do "their pixels match" before or after alignment?** After. Two characters that differ only in
  pixels that were clipped share a slot, and the report shows the clipping.
- **May a composed letter be shortened until it looks like another?** It may. With capitals of five
  rows in a 4x6 cell, Ö gets the pixels of ö, and with one row less, İ gets those of I. The report lists
  them as shortened and as sharing a slot. The alternative is to clip the accent, or not to compose.
- **Should the replacement stand in for lines, when there's no other room?** It doesn't, even if it
  touches every edge, as `--replacement █` does. A table with one slot for the two of them is refused.
- **Must the four files change together, even if the run is killed?** It's taken that they needn't. A
  kill can leave a new glyphs.bin beside an old lookup.bin, with nothing to show it, until the next run.
  Ruling that out means replacing the whole folder, which could then hold nothing else.
- **The brief names no file formats.** README.md gives the ones that were chosen.

## Rules that must always hold
1. A character that I require is in the slot that I gave it, with its own picture.
2. The table has just as many slots as I asked for, and no lookup points outside it.
3. A character shows its own pixels, unless the report says what it shows instead.
4. A line-drawing character that touched an edge of its cell still touches that edge.
5. No pixel is cut off a character in the table without the report saying so.
6. Apart from the slots that are kept back, a picture that my samples print more often never loses
   its slot to one that they print less often.
7. A run that's refused changes no file, and no run overwrites one of its inputs.

## Other rules that a user would notice
- An ordinary character is never scaled. Its grid is centered and put on the baseline. Ink that
  overhangs is nudged in, even off the baseline, and is clipped only if it's larger than the cell.
- The report shows clipping only for characters whose own pictures are in the table.
- The line-drawing characters are U+2500 to U+259F, U+2320, U+2321, U+239B to U+23BD and U+1FB00 to
  U+1FBAF. Strokes are extended or shortened, blocks and diagonals are scaled, and shades repeat.
- Latin, Greek and Cyrillic letters are composed, if Unicode splits them into a letter and accents
  (so not ø or ł). An accent is the font's combining mark, or else a spacing one such as `^`.
- In a low cell, a composed letter loses repeated rows, up to a quarter of its height, and then the
  gap under its accent. An i or a j loses its dot.
- Accents are stacked, and only a horn goes beside its letter. So ď, ť, Ά and ἄ have theirs on top.
- Samples are counted a code point at a time, as a kernel would look them up, with no normalizing.
  Control characters and terminal escape sequences aren't counted. Bytes that aren't UTF-8 are refused.
- An escape sequence starts with ESC, and ends with its line at the latest. It may be any of ECMA-48's,
  or one that sets the Linux console's palette. Text after ESC ( 0 still counts as letters, not lines.
- Characters with the same picture pool their uses. The uses of a character that the font lacks count
  for its best lookalike.
- After the required slots, the lowest empty ones go to the lines that are kept back, the
  replacement, and then the rest by usage. Ties and spare slots go to drawn characters, then composed
  ones, then clipped or unprintable ones, each in order of code point.
- A character with no slot shows the first of these that has one: a lookalike (ế as ê and then e, ╔ as
  ┌), the other case, for a line the closest line that touches its edges, and last the replacement.
- No slot is kept back for a line if a required line touches its edges.
- The replacement always has a slot. `?` serves if U+FFFD isn't in the font or has no room.
- A required character that can't be drawn or composed is refused. Two may have one slot only if
  their pixels match, and one character can't have two slots.
- Several `--require` lists count as one. If any other option is repeated, the last one counts.
- A cell's side is at most 65,535. That and the most slots are what 16 bits can hold.
