# Big Font, Small Console

A hobby kernel's console can show only a small table of pictures, all of one size. `bigfont` makes that
table from a large bitmap font and some samples of what your console will print.

It fits each character into a cell of the size that you choose, and builds missing accented letters from
the font's letters and accents. Characters with the same pixels share a slot in the table, and the slots
go to the pictures that your samples print most. Any other character is shown by a stand-in, such as e
for é, and a report tells you which.

## Running it
From the top of this project, build the program and run it on the example font:

    stet build    # writes tmp/main
    tmp/main examples/pebble.txt examples/boot.log --require examples/ascii.txt \
      --cell 6x12 --descent 2 --slots 128 -o tmp/font

This writes four files in tmp/font, and prints a summary:

    Slots: 128 of 128 filled
    Characters: 141 shown (13 composed, 1 clipped), 461 substituted
    Samples: 307 printed, 8 substituted

The first file is the font, and any others are samples, in UTF-8. Here `--require` keeps each ASCII
character in its usual slot. Read tmp/font/report.txt to see what was changed, and include
tmp/font/font.h in your kernel.

| Option | Default | What it gives |
|-|-|-|
| `-o FOLDER` | | where to write |
| `--cell WxH` | 8x16 | the size of every glyph, up to 65,535 pixels a side |
| `--descent ROWS` | centers the font | how many of the cell's rows are below the baseline |
| `--slots N` | 256 | the size of the table, up to 65,536 |
| `--reserve SLOTS` | | a slot or a range to leave for the kernel; repeat it for more |
| `--fill FONT` | | a font for the characters that those before it lack; repeat it for more fonts |
| `--require FILE` | | characters that must be in certain slots; repeat it for more lists |
| `--replacement CHAR` | U+FFFD, or else `?` | what to show when nothing is like a character |

It exits with 1 if an input has a mistake or the table can't hold what it must, with 2 for a wrong
option or a file that can't be read, and with 3 if it can't write.

**Reserved slots** are for a kernel that draws into some slots, or clears its screen with zeros. Name one
slot, or a range such as `0..31` or `0xF8..0xFF` that includes both ends. They stay blank, and no code
point is looked up to them, so even a space needs a slot like any other character. The table keeps its
size, and the summary begins with a line such as `Slots: 224 of 256 filled, 32 reserved`. Requiring a
character in a reserved slot is refused.

## What it reads
A font may be grids, BDF or Unifont's .hex. Its content tells which, and not its name.

In grids and required lists, a character is written as itself, or as in `U+00E9`. A line that starts
with `//` is a comment.

**A font of grids** names some characters after `chars`, and draws their grids side by side. Grids can have
any size. `descent` says how many rows are below the baseline in the grids after it, and starts at 0.

    chars ? o U+0020
    ##. ... ..
    .#. ### ..
    ... #.# ..
    .#. ### ..

    descent 1
    chars ─ ┌
    ... ...
    ### .##
    ... .#.

Draw a box or block character in its whole cell, since the edges of its grid count as the cell's.
The shades ░, ▒, ▓ and U+1FB90 are resized by repeating their patterns. A block that's only partly shaded,
such as U+1FB8C, is scaled like any other, so in a smaller cell its shading may turn darker or solid.

**A .hex font** has a line of `CODE:DIGITS` for each character: 16 rows, with a descent of 2, and 8
pixels wide for every 32 digits.

**A BDF font** begins with STARTFONT. If it names a character set, that has to be ISO10646 or ISO8859-1.
A character's box counts as its grid. It's DWIDTH wide (at least 1), and reaches FONT_ASCENT above the
baseline and FONT_DESCENT below, with FONTBOUNDINGBOX giving any of those that's missing. A line-drawing
character loses any ink that overhangs its box, and is reported as clipped. Other characters keep theirs.
Sizes and offsets may be up to 1,000 either way.

**Fill fonts** may be in any format. A character comes from the first font that draws it or can compose
it: the main font, and then the fill fonts in order. A fill font's character is passed over if it would
be clipped, unless it's for drawing lines. With `--fill`, the summary ends with a line such as
`From fill fonts: 12 shown`.

**The required characters** are listed after the slot of the first. The others take the next slots.

    0x20 U+0020..~
    0xC4 ─ ┼

VGA text mode with 9-pixel columns only extends slots 0xC0 to 0xDF to the right, so for that mode,
require your horizontal lines to be there.

## What it writes
- **glyphs.bin** has every slot in order, and an empty or reserved one is blank. Rows run from the top.
  Each is padded to whole bytes, with its leftmost pixel in the highest bit.
- **lookup.bin** is 32-bit little-endian words: a count, the replacement's slot, and then that many
  pairs of a code point and its slot, sorted. Show the replacement for any other code point.
- **font.h** has both tables in C. `font_glyphs[font_slot(code)]` is the bitmap for a code point.
- **report.txt** lists what was substituted, clipped, nudged, resized, composed, shortened,
  filled (and from which font) and shared. It lists any reserved slots, and draws the table.

No file is replaced until all four are written. A kill, a crash or a disk fault while they're being put in
place can still leave some old and some new, so run it again.

## Time and memory
A font of 65,000 characters takes under a second in any format, and one with all of Unicode takes up to
9 seconds and about 1.3 GB. Memory grows with the characters' boxes, even blank ones: 500 BDF characters
of 1000x2000 take 2.9 GB.

## What's proved, and what's only tested
These things are **proved** of glyphs.bin, lookup.bin and report.txt, for every run that isn't refused.
The proofs start once the options and inputs have been read, and end with the bytes that are to be saved.
- Each required character is in its slot. The table has the size that you asked for, and no code point
  leads outside it or to a reserved slot. Reserved slots are blank.
- A character shows its own pixels whenever they're in the table. Any other character of your fonts or
  samples shows a stand-in that the report names, and the rest show the replacement.
- Whatever is shown for one of your fonts' line-drawing characters touches every edge that its grid did.
  A shade keeps its pattern, with at most one pixel added for each edge.
- A drawing that isn't a line keeps its shape, and is clipped only if it can't fit the cell. The report
  marks every pixel that's clipped from a character in the table.
- No picture goes without while an unreserved slot is empty, or holds a picture that's printed less.
  Required characters, the replacement and lines that can stand in for other lines may come first.
- In the same cell and on the same baseline, adding a fill font changes no pixel of a character that an
  earlier font supplies. That character may still lose its slot to a new one.

It's also proved that a refused run saves nothing. Most of these claims are on `convert`, in
src/conversion.stet, and `stet prove --list-claims` lists them all, with some narrower ones.

These things are **only tested**:
- The command line and the input files are read correctly, and every format gives the same table.
- The default baseline is right, and characters are moved and lines resized as NOTES.md says.
- Accented letters are composed correctly. The count of rows to take from a letter is proved to be at most
  a quarter of those above the baseline, but that just those rows are taken is tested.
- The right stand-ins and replacement are chosen, a missing character's uses count for the right
  lookalike, identical pictures take one slot, and ties are settled correctly.
- A run isn't refused when the table has room.
- font.h agrees with the two binary files, and the rest of the report is true.
- The files are written correctly, and an input is recognized if it's one of them.

Run `stet prove` for the proofs, and `stet test --scripts` for the tests. The Python scripts in test/ work
out the pictures of large random fonts for themselves, and check the written files against rules 1 to 6
and 8 to 12 of NOTES.md.
