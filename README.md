# Big Font, Small Console

`bigfont` fits a large bitmap font into a hobby kernel's few hundred glyph slots. It aligns every
glyph to one cell, composes missing accented letters, lets identical pictures share a slot, and
awards the slots by how often your samples print each picture. The rest get the nearest stand-in.

    stet build    # writes tmp/main
    tmp/main examples/pebble.txt examples/boot.log --require examples/ascii.txt \
      --cell 6x12 --descent 2 --slots 128 -o tmp/font

This prints a summary, and tmp/font/report.txt has the details:

    Slots: 128 of 128 filled
    Characters: 141 shown (13 composed, 1 clipped), 461 substituted
    Samples: 307 printed, 8 substituted

The first operand is the font, and the others are samples of what the console will print, in UTF-8.

| Option | Default | |
|-|-|-|
| `-o FOLDER` | | where to write |
| `--cell WxH` | 8x16 | the size of every glyph |
| `--descent ROWS` | centers the font | how many of the cell's rows are below the baseline |
| `--slots N` | 256 | the size of the table, up to 65,536 |
| `--reserve SLOTS` | | a slot or a range to leave for the kernel; repeat it for more |
| `--fill FONT` | | a font for the characters that those before it lack; repeat it for more fonts |
| `--require FILE` | | characters that must be in certain slots; repeat it for more lists |
| `--replacement CHAR` | U+FFFD, or else `?` | what to show when nothing is like a character |

It exits with 1 if an input has a mistake or the table can't hold what it must, with 2 for a wrong
option or a file that can't be read, and with 3 if it can't write.

**Reserved slots** are for a kernel that draws into some slots, or clears its screen with zeros. Name one
slot, or a range such as `0..31` or `0xF8..0xFF` that includes both ends. They stay blank, and no code
point is looked up to them, not even a space. The table keeps its size, and the summary begins with a line
such as `Slots: 224 of 256 filled, 32 reserved`. Requiring a character in a reserved slot is refused.

## What it reads
A font may be grids, BDF or Unifont's .hex. Its content tells which, and not its name.

In grids and required lists, a character is written as itself, or as in `U+00E9`. A line that starts
with `//` is a comment.

**A font of grids** names some characters after `chars`, and draws their grids side by side. Grids can have
any size. `descent` says how many rows are below the baseline in the grids after it, and starts at 0.

    chars ? o U+0020
    ##. ... ..
    .#. ### ..
    ... #.# ..
    .#. ### ..

    descent 1
    chars ─ ┌
    ... ...
    ### .##
    ... .#.

Draw a box or block character in its whole cell, since the edges of its grid count as the cell's.
The shades ░, ▒, ▓ and U+1FB90 are resized by repeating their patterns. A block that's only partly shaded,
such as U+1FB8C, is scaled like any other, so in a smaller cell its shading may turn darker or solid.

**A .hex font** has a line of `CODE:DIGITS` for each character: 16 rows, with a descent of 2, and 8
pixels wide for every 32 digits.

**A BDF font** begins with STARTFONT. If it names a character set, that has to be ISO10646 or ISO8859-1.
A character's box counts as its grid. It's DWIDTH wide (at least 1), and reaches FONT_ASCENT above the
baseline and FONT_DESCENT below, with FONTBOUNDINGBOX giving any of those that's missing. An ordinary
character keeps ink that overhangs its box. A line-drawing one loses it, and is reported as clipped.
Sizes and offsets may be up to 1,000 either way.

**Fill fonts** may be in any format. A character comes from the first font that draws it or can compose
it: the main font, and then the fill fonts in order. A fill font's ordinary character is passed over if
it would be clipped. With `--fill`, the summary ends with a line such as `From fill fonts: 12 shown`.

**The required characters** are listed after the slot of the first. The others take the next slots.

    0x20 U+0020..~
    0xC4 ─ ┼

VGA text mode with 9-pixel columns only extends slots 0xC0 to 0xDF to the right, so for that mode,
require your horizontal lines to be there.

## What it writes
- **glyphs.bin** has every slot in order, and an empty or reserved one is blank. Rows run from the top.
  Each is padded to whole bytes, with its leftmost pixel in the highest bit.
- **lookup.bin** is 32-bit little-endian words: a count, the replacement's slot, and then that many
  pairs of a code point and its slot, sorted. Show the replacement for any other code point.
- **font.h** has both tables in C. `font_glyphs[font_slot(code)]` is the bitmap for a code point.
- **report.txt** lists what was substituted, clipped, nudged, resized, composed, shortened,
  filled (and from which font) and shared. It lists any reserved slots, and draws the table.

No file is replaced until all four are written. A kill, a crash or a disk fault while they're being put in
place can still leave some old and some new, so run it again.

## How far it's checked
**Proved** for every run that isn't refused, from the inputs as they were read to the bytes of glyphs.bin,
lookup.bin and report.txt. A character's *own picture* is its drawing, fitted to the cell. An *ordinary*
character is one that isn't for drawing lines. The claims are on `convert`, in src/conversion.stet.
- The lookup gives each required character its slot, and that slot has its own picture.
- The table has the number of slots that was asked for. The lookup is sorted, and leads no code point
  outside the table, even one that it leaves to the replacement.
- A character shows its own picture, bit for bit, whenever that's in the table. Any other character that
  the fonts supply or the samples print shows a stand-in that the report names. The rest show the
  replacement.
- An ordinary character's own picture is its drawing and no other ink, centered and on the baseline.
  It's nudged only if it would overhang, and clipped only if that drawing can't fit. If it's in the
  table, the report marks each pixel that was clipped.
- A line-drawing character's own picture is its grid, extended, shortened, scaled or repeated. Whatever
  is shown for it touches every edge that its grid touched. If it's in the table, the report marks each
  pixel that was outside its box.
- A shade's own picture is its pattern repeated, with one more pixel for each edge that it would otherwise
  leave. It starts at the top left corner, if it touches its edges from there.
- A character comes from the main font if that draws it or can compose it. A fill font's drawing that
  fits the cell never gives way to a later font's. A filled character is made from one font, and isn't
  clipped unless it's a line.
- In the same cell and on the same baseline, adding a fill font never changes the own picture of a
  character that the fonts before it supply (`earlier_glyphs_stay`, in src/filling.stet).
- A reserved slot is blank, and the lookup leads no code point to it, even one that it leaves to the
  replacement.
- If a slot that isn't reserved is empty, every character that the fonts supply shows its own picture.
- No picture has a slot while one that's printed more goes without. The exceptions are required
  characters, the replacement, and lines that are *kept back* to stand in for other lines.

**Proved** in src/main.stet: the cell, descent, slots and reserved slots that you ask for are the ones used.
So is whatever was read from your fill fonts, required lists and samples. What's handed over to be saved is
what `convert` made. Nothing is saved by a run that's refused, or before every input has passed the check
against overwriting.

**Proved** in src/font.stet: putting a BDF character's bitmap in its box loses no pixel and adds none.
Reading the bitmap, the box and the offsets from the file is only tested.

**Proved** in src/compose.stet, of choosing how to lay out a letter and its accents: the count of rows that
it takes from the letter is at most a quarter of those that its ink spans above the baseline. The layout
that's chosen is too large for the cell only if all those that were tried are.

**Only tested,** which is where those proofs stop:
- Reading the command line, the fonts, the samples and the required lists. That includes skipping no
  file, keeping the fill fonts in order, and getting the same table from every format.
- That identical pictures take just one slot, unless you require them in several, and that no slot holds
  a picture that no character has.
- Choosing the replacement.
- Finding the baseline without `--descent`, and that fill fonts have no say in it.
- That a letter which a fill font can compose is supplied at all, and is taken before a later font's.
- The rest of composing: finding the parts, trying every shortening within the quarter that could help,
  taking no more rows than are needed, and drawing and reporting just the rows that were counted.
- Choosing a stand-in, and the lookalike that a lacking character's uses count for. How far a nudge
  goes. Whether a line that isn't a shade is extended or scaled, and how far a shade is shifted. Which
  slot each picture gets, and who wins a tie.
- Which lines are kept back, and that none is when a required line can stand in for it.
- That a run isn't refused when there's room for all that's kept back.
- All of font.h. test/example.sh compiles it, and compares it with the two binary files.
- The wording of the report's lines, its counts and its other sections, such as the reserved slots, and
  that it lists no substitution or clipping that didn't happen.
- Writing the files, and telling that an input is one of them.

test/rules.py works out the pictures for itself, and checks rules 1 to 6 and 10 to 12 of NOTES.md from the
written files, on a font of 65,000 characters. test/fonts.py does so for the formats, overhangs and fill
fonts. A font of that size takes under a second in any format, and one with all of Unicode takes 7 to 9
seconds and 1.2 GB. Memory grows with the boxes, even blank ones: 500 BDF characters of 1000x2000 take
2.9 GB.
