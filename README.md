# Big Font, Small Console

`bigfont` fits a large bitmap font into a hobby kernel's few hundred glyph slots. It aligns every
glyph to one cell, composes missing accented letters, lets identical pictures share a slot, and
awards the slots by how often your samples print each picture. The rest get the nearest stand-in.

    stet build    # writes tmp/main
    tmp/main examples/pebble.txt examples/boot.log --require examples/ascii.txt \
      --cell 6x12 --descent 2 --slots 128 -o tmp/font

This prints a summary, and tmp/font/report.txt has the details:

    Slots: 128 of 128 filled
    Characters: 141 shown (13 composed, 1 clipped), 461 substituted
    Samples: 307 printed, 8 substituted

The first operand is the font, and the others are samples of what the console will print, in UTF-8.

| Option | Default | |
|-|-|-|
| `-o FOLDER` | | where to write |
| `--cell WxH` | 8x16 | the size of every glyph |
| `--descent ROWS` | centers the font | how many of the cell's rows are below the baseline |
| `--slots N` | 256 | the size of the table, up to 65,536 |
| `--require FILE` | | characters that must be in certain slots; repeat it for more lists |
| `--replacement CHAR` | U+FFFD, or else `?` | what to show when nothing is like a character |

It exits with 1 if an input has a mistake or the table can't hold what it must, with 2 for a wrong
option or a file that can't be read, and with 3 if it can't write.

## What it reads
A character is written as itself, or as in `U+00E9`. A line that starts with `//` is a comment.

**A font** names some characters after `chars`, and draws their grids side by side. Grids can have
any size. `descent` says how many rows are below the baseline in the grids after it, and starts at 0.

    chars ? o U+0020
    ##. ... ..
    .#. ### ..
    ... #.# ..
    .#. ### ..

    descent 1
    chars ─ ┌
    ... ...
    ### .##
    ... .#.

Draw a box or block character in its whole cell, since the edges of its grid count as the cell's.

**The required characters** are listed after the slot of the first. The others take the next slots.

    0x20 U+0020..~
    0xC4 ─ ┼

VGA text mode with 9-pixel columns only extends slots 0xC0 to 0xDF to the right, so for that mode,
require your horizontal lines to be there.

## What it writes
- **glyphs.bin** has every slot in order, and an empty one is blank. Rows run from the top. Each is
  padded to whole bytes, with its leftmost pixel in the highest bit.
- **lookup.bin** is 32-bit little-endian words: a count, the replacement's slot, and then that many
  pairs of a code point and its slot, sorted. Show the replacement for any other code point.
- **font.h** has both tables in C. `font_glyphs[font_slot(code)]` is the bitmap for a code point.
- **report.txt** lists what was substituted, clipped, nudged, resized, composed, shortened and
  shared, and draws the table.

No file is replaced until all four are written. A kill, a crash or a disk fault while they're being put in
place can still leave some old and some new, so run it again.

## How far it's checked
**Proved,** from the parsed inputs to the bytes of glyphs.bin, lookup.bin and report.txt, for every
run that isn't refused. The claims are on `convert`, in src/conversion.stet.
- The lookup gives each required character its slot, and that slot has its own picture.
- The table has the number of slots that was asked for. The lookup is sorted, and leads no code point
  outside the table, even one that it leaves to the replacement.
- A character shows its own picture, bit for bit, whenever that's in the table. Any other character of
  the font or the samples shows a stand-in that the report names. The rest show the replacement.
- An ordinary character's own picture is its drawing and no other ink, centered and on the baseline.
  It's nudged only if it would overhang, and clipped only if it can't fit. If it's in the table, the
  report marks each pixel that was clipped.
- A line-drawing character's own picture is its grid, extended, scaled or repeated. Whatever is shown
  for it touches every edge that its grid touched.
- No slot is left empty while a glyph goes without one. No picture has a slot while one that's printed
  more goes without, unless it's required, is the replacement, or is a line that was kept back.

**Proved** in src/main.stet: the options' cell, descent, slots, required lists and samples are the ones
used, and what's handed over to be saved is what `convert` made. Nothing is saved by a run that's
refused, or before every input has passed the check against overwriting.

**Only tested,** which is where those proofs stop:
- Reading the command line, the font, the samples and the required lists. Finding the baseline without
  `--descent`, and choosing the replacement.
- Composing, and reporting the rows that a composed letter lost. The proofs take its drawing as given.
- Choosing a stand-in, and the lookalike that a lacking character's uses count for. How far a nudge
  goes. Whether a line is extended, scaled or repeated. Which slot each picture gets.
- Which lines are kept back, and that none is when a required line can stand in for it.
- That a run isn't refused when there's room for all that's kept back.
- All of font.h. test/example.sh compiles it, and compares it with the two binary files.
- The wording of the report's lines, its counts and its other sections, and that it lists no
  substitution or clipping that didn't happen.
- Writing the files, and telling that an input is one of them.

test/rules.py works out the pictures for itself, and checks rules 1 to 6 of NOTES.md from the written
files, on a font of 65,000 characters. A font of that size takes under a second, and one with all of
Unicode takes about 8 seconds and 1.2 GB.
