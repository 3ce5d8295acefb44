# Big Font, Small Console

`bigfont` fits a large bitmap font into a hobby kernel's few hundred glyph slots. It aligns every
glyph to one cell, composes missing accented letters, lets identical pictures share a slot, and
awards the slots by how often your samples print each picture. The rest get the nearest stand-in.

    stet build    # writes tmp/main
    tmp/main examples/pebble.txt examples/boot.log --require examples/ascii.txt \
      --cell 6x12 --descent 2 --slots 128 -o tmp/font

This prints a summary, and tmp/font/report.txt has the details:

    Slots: 128 of 128 filled
    Characters: 140 shown (12 composed, 1 clipped), 460 substituted
    Samples: 307 printed, 8 substituted

The first operand is the font, and the others are samples of what the console will print, in UTF-8.

| Option | Default | |
|-|-|-|
| `-o FOLDER` | | where to write |
| `--cell WxH` | 8x16 | the size of every glyph |
| `--descent ROWS` | centers the font | how many of the cell's rows are below the baseline |
| `--slots N` | 256 | the size of the table, up to 65,536 |
| `--require FILE` | | characters that must be in certain slots |
| `--replacement CHAR` | U+FFFD, or else `?` | what to show when nothing is like a character |

It exits with 1 if an input has a mistake or the table can't hold what it must, with 2 for a wrong
option or a file that can't be read, and with 3 if it can't write.

## What it reads
A character is written as itself, or as in `U+00E9`. A line that starts with `//` is a comment.

**A font** names some characters after `chars`, and draws their grids side by side. Grids can have
any size. `descent` says how many rows are below the baseline in the grids after it, and starts at 0.

    chars ? o U+0020
    ##. ... ..
    .#. ### ..
    ... #.# ..
    .#. ### ..

    descent 1
    chars ─ ┌
    ... ...
    ### .##
    ... .#.

Draw a box or block character in its whole cell, since the edges of its grid count as the cell's.

**The required characters** are listed after the slot of the first. The others take the next slots.

    0x20 U+0020..~
    0xC4 ─ ┼

VGA text mode with 9-pixel columns only extends slots 0xC0 to 0xDF to the right, so for that mode,
require your horizontal lines to be there.

## What it writes
- **glyphs.bin** has every slot in order, and an empty one is blank. Rows run from the top. Each is
  padded to whole bytes, with its leftmost pixel in the highest bit.
- **lookup.bin** is 32-bit little-endian words: a count, the replacement's slot, and then that many
  pairs of a code point and its slot, sorted. Show the replacement for any other code point.
- **font.h** has both tables in C. `font_glyphs[font_slot(code)]` is the bitmap for a code point.
- **report.txt** lists what was substituted, clipped, nudged, resized, composed and shared, and draws
  the table.

No file is replaced until all four are written. A crash or a disk fault while they're being put in
place can still leave some old and some new, so run it again.

## How far it's checked
**Proved,** of the table that's worked out in memory, whenever the font isn't refused:
- Each required character is in its slot, with its own picture.
- The table has the number of slots that was asked for, and no character points outside it.
- Every character of the font has a slot. That holds its own fitted picture, or else the picture of
  the character that's recorded as its stand-in.
- A line-drawing character touches every edge that its grid touched, after resizing and even when
  it's shown by a stand-in.
- When an ordinary character is aligned, each inked pixel is in the cell or recorded as clipped.

**Only tested:** reading the inputs; writing the four files, including that the report lists every
stand-in and clipped pixel; which characters count as line-drawing; composing; clipping no more than
it must; awarding by usage; choosing stand-ins; and that a font is refused only when it has to be.
test/rules.py checks the rules again from the written files, on a font of 65,000 characters. A font
of that size takes under a second, and one with all of Unicode takes about 12 seconds and 1.4 GB.
