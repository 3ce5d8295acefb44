# Reviews

## 2027-01-07, of 01335fa

### Bugs
**1. A composed letter is clipped, though it would fit if it were shortened.** With the sample `Ç Ţ` in
s.txt:

    tmp/main examples/pebble.txt s.txt --cell 6x8 --descent 1 -o tmp/font

- Right: both letters are shortened by a row, and keep their cedillas. NOTES.md says that in a low cell a
  composed letter loses repeated rows, and that ink is nudged in before it's clipped. C has repeated rows,
  and with `--descent 2` the program fits both letters whole into the same 6x8 cell.
- Seen: neither is shortened. The report says `Ç lost 2 pixels` and `Ţ lost 2 pixels`, and each cedilla
  is left as one dot.
- It's worse from a fill font, where the letter is lost altogether. Take `chars ?` and a row `#` as the
  main font, and `--fill examples/pebble.txt --cell 6x8 --descent 1`. The report says `Ç -> C (not in the
  font…)`, and requiring `0 Ç` is refused with "the font can't draw or compose it". With `--descent 2`,
  both runs have Ç.

**2. A composed letter can lose more than a quarter of its height.** This is minor, and is reported. Run
this font with `--cell 3x8`. Its o has blank rows under it, as in a font that has no `descent` line.

    chars ? ^
    # #
    chars o
    ###
    #.#
    #.#
    #.#
    ###
    ...
    ...
    ...

- Right: the o of ô loses at most one of its five rows, since NOTES.md says "up to a quarter of its height".
- Seen: `ô = o + ^, shortened by 2 rows`, which leaves an o of three rows.

### For the owner to decide
None of these gives a warning. The first five are gaps that README.md or NOTES.md names.
- **A kill while saving** left a new glyphs.bin beside the old lookup.bin, font.h and report.txt, and three
  hidden `.saving~` files. A kernel built from that folder would print the wrong letters.
- **A small BDF file can take gigabytes:** 500 blank boxes of 1000x2000, in 33 KB, took 9 seconds and 2.1 GB.
- **Two BDF fonts in one file,** as from `cat a.bdf b.bdf`: all of the second is ignored.
- **A grayscale BDF font** (`SIZE 2 75 75 8`) is read as one bit a pixel, since a row may have extra
  digits. The row `FF0000FF`, four pixels wide, becomes `####` and not `#..#`.
- **A BDF font that names its character set only informally,** as in `FONT koi8-r-8x16`, is taken as
  Unicode, so its а is shown for Á.
- **Commenting out a `chars` line** adds its rows to the grids above, if they're as many and as wide.
- **A .hex font that's cut short** after 32 of a line's 64 digits gives that character a scrambled
  picture, 8 wide. Unlike BDF, the format has no end mark.

### What was tried, and held
- `--reserve` in about 20 forms, at the table's ends, over every slot, and with `--require` and `--fill`.
- 10,000 runs on random fonts in the three formats, some damaged or cut short, with random cells, fill
  fonts and reserved slots. None panicked. In the 4,000 that weren't refused, font.h matched the binary
  files, no lookup led to a reserved slot, and the summary's slots and the report's reserved ones were right.
- Odd whitespace in BDF, no-break spaces in a required list, empty files, pipes, and a report as a sample.
- An input that's also an output, by /dev/stdin or a folder such as `new/../out`. Outputs that are links
  or folders. Sixteen runs at once into one folder. No input was lost, and no files were mixed.
- A .hex font of 63,000 characters with 65,536 slots and all of Unicode as the sample, a sample of one
  125 MB line, 20 large fill fonts, and cells of 65535x1, 1x65535 and 1000x1000. The last was the slowest,
  at 6 seconds and 1.8 GB.

## 2027-01-07, a second review, of 9ea1783
The code is the same as above, so those two bugs are still open. This review looked at resizing lines,
at stand-ins and at the report.

### Bugs
**1. A light shade can come out darker than the dark one, or solid.** This .hex font has VGA's ░ and ▓:

    003F:000000003C4242020408080008080000
    2588:FFFFFFFFFFFFFFFFFFFFFFFFFFFFFFFF
    2591:11441144114411441144114411441144
    2593:DD77DD77DD77DD77DD77DD77DD77DD77
    1FB90:55AA55AA55AA55AA55AA55AA55AA55AA

- Right: each shade stays about as dark as it was drawn, since NOTES.md says that "shades repeat". Rule 4
  doesn't prevent that: in a 5x8 cell, ░'s own pattern as `#...#` over `..#..` touches all four edges.
- Seen with `--cell 5x8`: every row of ░ is `##.##`. That's 80% ink, up from 25%, while ▓ has 70%. With
  `--cell 3x5`, ░ is solid and shares █'s slot, so a progress bar always looks full. Under "Lines resized",
  the report says only `░ was 8x16`, as it does when all is well.
- Other patterns do it too. A 7x13 ░ whose rows are `#.#.#.#` and blank in turn has 58% ink in a 6x8
  cell, up from 31%, and is solid in a 4x6 one.
- Seen with `--cell 8x8`: U+1FB90, INVERSE MEDIUM SHADE, is solid and shares █'s slot, though its checks
  would repeat exactly.

**2. A stroke that runs along an edge of its grid gets thick in a larger cell.** This is minor. Run this
font with `--cell 4x12`:

    chars ? ⎡
    # .###
    # .#..
    # .#..
    # .#..

- Right: the bracket's stem gets longer, and its top bar stays one row thick. NOTES.md says that strokes
  are extended, and that it's blocks that are scaled.
- Seen: the bar is a slab of five rows, thicker than even scaling would make it.

**3. Greek μ is shown as u, though µ is in the table.** This is minor, and is reported. Run this font
with a sample that has μ (U+03BC):

    chars ? u U+00B5
    ## #.# #.#
    .# ### ###
    .. ... #..

- Right: μ shows the micro sign µ (U+00B5), which is the same letter. README.md promises "the nearest
  stand-in". Any Latin-1 font has µ and lacks μ.
- Seen: `U+03BC μ -> U+0075 u`.

### For the owner to decide
The first four are gaps that README.md or NOTES.md names. The last three give no warning.
- **A character that's in neither the fonts nor the samples gets no lookalike.** With examples/pebble.txt
  and no sample, `’`, `╬`, `д` and a no-break space all show U+FFFD. Once a sample has them, they show `'`,
  `┼`, `Д` and a space.
- **A main font with no letters puts the fill fonts on a poor baseline.** Take a main font of just `─ │ ┼`
  in 3x3 grids, with `--fill examples/pebble.txt --cell 6x9`. Tall letters are nudged down and short ones
  aren't, so the e and o of "Hello" float a row above the rest. `--descent 2` mends it.
- **Octant blocks (from U+1CD00) and Powerline's arrows (U+E0B0) aren't line-drawing characters.** From
  8x16 to 9x16 they come off the right edge, while █ stays on it. The report doesn't say so.
- **A clipped ASCII letter loses its slot to any whole character,** if the samples print neither. A W
  that's one pixel too wide showed `?`, and its slot went to Ж.
- **A second file after `--require` or `--fill` is read as a sample,** as with `--require lists/*`. With
  `--require a.txt b.txt` the run succeeds, and b.txt's characters aren't in their slots.
- **A font of grids that's cut short at the end of a line** is accepted. Its last characters lose their
  lower rows, and what's left of them sinks to the baseline.
- **A required list whose lines end in a bare CR** is ignored altogether, if it begins with a comment.

### What was tried, and held
- 3,000 random sets of grid fonts, with fill fonts and samples. Shuffling a font's characters changed no
  byte. The report's counts, substitutions, shared slots and drawn table matched the binary files, and so
  did its nudges and which drawn letters it called clipped. No picture took two slots.
- The example font's boxes, blocks and composed letters, by eye, in four cells from 4x6 to 6x12.
- That font enlarged up to 24 times, to time composing. The slowest run took 6 seconds.
- An input that's also an output, in folders whose names have control characters or aren't UTF-8.
- A write that fails partway, by a limit on file size: exit 3, the old files whole, and none left over.
- A byte-order mark in a sample, and `-` as a file.
