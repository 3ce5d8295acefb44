#!/usr/bin/env python3
"""Checks the formats and --fill on fonts of 60,000 characters, by the files that $PROGRAM writes.

It shares no code with the program, and works out the pictures by model.py.
"""
import collections, os, random, subprocess, sys, time

sys.dont_write_bytecode = True
from model import LINE_DRAWING, Cell, Drawing, aligned, ink, resized
from outputs import read_lookup, read_report, read_table

rng = random.Random(2)

# None of these is a part of a letter that could be composed.
CODES = [ord("?")] + [code for code in range(0x2300, 0x20000) if not 0xD800 <= code <= 0xDFFF][:59_999]

# The pixels are placed from the top left corner of the box, and may be outside it.
Character = collections.namedtuple("Character", "width pixels")
Font = collections.namedtuple("Font", "ascent descent characters")


def random_font(codes, ascent, descent, widths, reach):
    """Ink may be up to `reach` pixels outside its box."""
    characters = {}
    for code in codes:
        width = rng.choice(widths)
        columns = range(rng.randint(-reach, 2), width + rng.randint(-2, reach))
        rows = range(rng.randint(-reach, 4), ascent + descent + rng.randint(-4, reach))
        characters[code] = Character(width, set(zip(rng.choices(columns, k=20), rng.choices(rows, k=20))))
    return Font(ascent, descent, characters)


def box_rows(font, character):
    width, pixels = character
    return ["".join(".#"[(x, y) in pixels] for x in range(width)) for y in range(font.ascent + font.descent)]


def hex_rows(pixels, left, top, width, height):
    size, rows = (width + 7) // 8, [0] * height
    for x, y in pixels:
        rows[y - top] |= 1 << 8 * size - 1 - (x - left)
    return [row.to_bytes(size, "big").hex() for row in rows]


def write_grids(name, font):
    with open(name, "w") as file:
        print("descent", font.descent, file=file)
        for code, character in font.characters.items():
            print(f"chars U+{code:04X}", *box_rows(font, character), sep="\n", file=file)


def write_hex(name, font):
    with open(name, "w") as file:
        for code, (width, pixels) in font.characters.items():
            print(f"{code:04X}:" + "".join(hex_rows(pixels, 0, 0, width, 16)), file=file)


def write_bdf(name, font):
    with open(name, "w") as file:
        print(f"STARTFONT 2.1\nFONTBOUNDINGBOX 8 {font.ascent + font.descent} 0 {-font.descent}", file=file)
        for code, (advance, pixels) in font.characters.items():
            xs, ys = zip(*pixels)
            left, top = min(xs), min(ys)
            width, height = max(xs) + 1 - left, max(ys) + 1 - top
            print(f"STARTCHAR c{code}\nENCODING {code}\nDWIDTH {advance} 0", file=file)
            print(f"BBX {width} {height} {left} {font.ascent - top - height}\nBITMAP", file=file)
            print(*hex_rows(pixels, left, top, width, height), "ENDCHAR", sep="\n", file=file)
        print("ENDFONT", file=file)


def run(*arguments):
    started = time.monotonic()
    summary = subprocess.check_output([os.environ["PROGRAM"], *arguments, "-o", "out"], text=True)
    print(f"{time.monotonic() - started:.2f} s:", *arguments)
    return summary


def check_formats():
    """Rule 8."""
    font = random_font(CODES, 14, 2, [8, 16], reach=0)
    writers = {"font.txt": write_grids, "font.hex": write_hex, "font.bdf": write_bdf}
    for name, write in writers.items():
        write(name, font)
    for options in [[], ["--cell", "11x13", "--slots", "65536"]]:
        results = set()
        for name in writers:
            summary = run(name, *options)
            results.add((summary, *(open(f"out/{file}", "rb").read() for file in sorted(os.listdir("out")))))
        assert len(results) == 1


def fitted(code, font, cell):
    """Returns a character's pixels in the cell, and how many of its own it lost."""
    character = font.characters[code]
    rows = box_rows(font, character)
    overhang = character.pixels - ink(rows)
    if code in LINE_DRAWING:
        return resized(code, rows, cell).pixels, len(overhang)
    glyph = aligned(Drawing(rows, font.descent), cell, overhang)
    return glyph.pixels, len(glyph.clipped)


def check_filling():
    """Rules 5 and 9, in a table that has room for every character."""
    fonts = {
        "main.bdf": random_font(CODES[::3], 9, 3, [6, 8], reach=3),
        "fill.hex": random_font(CODES[::2], 14, 2, [8, 16], reach=0),
        "fill.bdf": random_font(CODES, 12, 1, [5, 9], reach=2),
    }
    cell = Cell(9, 14, ascent=10)  # The main font's boxes are centered, whatever overhangs them.
    arguments, expected = ["--cell", "9x14", "--slots", "65536"], {}
    for name, font in fonts.items():
        (write_hex if name.endswith(".hex") else write_bdf)(name, font)
        is_main = name == "main.bdf"
        for code in font.characters.keys() - expected.keys():
            pixels, lost = fitted(code, font, cell)
            if is_main or code in LINE_DRAWING or lost == 0:
                expected[code] = (pixels, lost, None if is_main else name)

        arguments += [name] if is_main else ["--fill", name]
        summary = run(*arguments)
        table = read_table(cell.width, cell.height)
        report = read_report()
        assert expected == {
            code: (table[slot], "".join(report.clipped.get(code, [])).count("x"), report.fill_fonts.get(code))
            for code, slot in read_lookup().slots.items()
        }
        assert f"(0 composed, {len(report.clipped)} clipped)" in summary
        assert summary.splitlines()[3:] == ([] if is_main else [f"From fill fonts: {len(report.fill_fonts)} shown"])
    assert len(expected) < len(CODES) and set(report.fill_fonts.values()) == {"fill.hex", "fill.bdf"}


check_formats()
check_filling()
