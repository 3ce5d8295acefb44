# Reviews

## 2027-01-07, of 01335fa

### Bugs
**1. A composed letter is clipped, though it would fit if it were shortened.** With the sample `Ç Ţ` in
s.txt:

    tmp/main examples/pebble.txt s.txt --cell 6x8 --descent 1 -o tmp/font

- Right: both letters are shortened by a row, and keep their cedillas. NOTES.md says that in a low cell a
  composed letter loses repeated rows, and that ink is nudged in before it's clipped. C has repeated rows,
  and with `--descent 2` the program fits both letters whole into the same 6x8 cell.
- Seen: neither is shortened. The report says `Ç lost 2 pixels` and `Ţ lost 2 pixels`, and each cedilla
  is left as one dot.
- It's worse from a fill font, where the letter is lost altogether. Take `chars ?` and a row `#` as the
  main font, and `--fill examples/pebble.txt --cell 6x8 --descent 1`. The report says `Ç -> C (not in the
  font…)`, and requiring `0 Ç` is refused with "the font can't draw or compose it". With `--descent 2`,
  both runs have Ç.

**2. A composed letter can lose more than a quarter of its height.** This is minor, and is reported. Run
this font with `--cell 3x8`. Its o has blank rows under it, as in a font that has no `descent` line.

    chars ? ^
    # #
    chars o
    ###
    #.#
    #.#
    #.#
    ###
    ...
    ...
    ...

- Right: the o of ô loses at most one of its five rows, since NOTES.md says "up to a quarter of its height".
- Seen: `ô = o + ^, shortened by 2 rows`, which leaves an o of three rows.

### For the owner to decide
None of these gives a warning. The first five are gaps that README.md or NOTES.md names.
- **A kill while saving** left a new glyphs.bin beside the old lookup.bin, font.h and report.txt, and three
  hidden `.saving~` files. A kernel built from that folder would print the wrong letters.
- **A small BDF file can take gigabytes:** 500 blank boxes of 1000x2000, in 33 KB, took 9 seconds and 2.1 GB.
- **Two BDF fonts in one file,** as from `cat a.bdf b.bdf`: all of the second is ignored.
- **A grayscale BDF font** (`SIZE 2 75 75 8`) is read as one bit a pixel, since a row may have extra
  digits. The row `FF0000FF`, four pixels wide, becomes `####` and not `#..#`.
- **A BDF font that names its character set only informally,** as in `FONT koi8-r-8x16`, is taken as
  Unicode, so its а is shown for Á.
- **Commenting out a `chars` line** adds its rows to the grids above, if they're as many and as wide.
- **A .hex font that's cut short** after 32 of a line's 64 digits gives that character a scrambled
  picture, 8 wide. Unlike BDF, the format has no end mark.

### What was tried, and held
- `--reserve` in about 20 forms, at the table's ends, over every slot, and with `--require` and `--fill`.
- 10,000 runs on random fonts in the three formats, some damaged or cut short, with random cells, fill
  fonts and reserved slots. None panicked. In the 4,000 that weren't refused, font.h matched the binary
  files, no lookup led to a reserved slot, and the summary's slots and the report's reserved ones were right.
- Odd whitespace in BDF, no-break spaces in a required list, empty files, pipes, and a report as a sample.
- An input that's also an output, by /dev/stdin or a folder such as `new/../out`. Outputs that are links
  or folders. Sixteen runs at once into one folder. No input was lost, and no files were mixed.
- A .hex font of 63,000 characters with 65,536 slots and all of Unicode as the sample, a sample of one
  125 MB line, 20 large fill fonts, and cells of 65535x1, 1x65535 and 1000x1000. The last was the slowest,
  at 6 seconds and 1.8 GB.
