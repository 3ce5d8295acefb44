# Notes

## Open questions
- **Does the rule about edges cover a line-drawing character that gets no slot of its own?** It's
  taken to. So a slot is kept for a picture that can stand in for all of them (usually just `┼`),
  even if no sample prints it, and a table with no room for that is refused.
- **Do "their pixels match" before or after alignment?** After. Two characters that differ only in
  pixels that were clipped share a slot, and the report shows the clipping.
- **The brief names no file formats.** README.md gives the ones that were chosen.

## Rules that must always hold
1. A character that I require is in the slot that I gave it, with its own picture.
2. The table has just as many slots as I asked for, and no lookup points outside it.
3. A character shows its own pixels, unless the report says what it shows instead.
4. A line-drawing character that touched an edge of its cell still touches that edge.
5. No pixel is cut off a character in the table without the report saying so.
6. Apart from the slots that are kept back, a picture that my samples print more often never loses
   its slot to one that they print less often.
7. A run that's refused changes no file, and no run overwrites one of its inputs.
