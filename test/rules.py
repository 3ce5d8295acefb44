#!/usr/bin/env python3
"""Checks the rules of NOTES.md on a large random font, by the files that $PROGRAM writes.

It shares no code with the program. Give it a number of characters to try another size, from 10,000 up,
so that the font reaches the box characters that the sample prints.
"""
import collections, functools, os, random, subprocess, sys, unicodedata

sys.dont_write_bytecode = True
from model import ACUTE, BOXES_AND_BLOCKS, CEDILLA, DOT_BELOW, LINE_DRAWING, Cell, Drawing
from model import aligned, composed, edges, extent, ink, resized
from outputs import read_lookup, read_report, read_table

CHARACTERS = int(sys.argv[1]) if len(sys.argv) > 1 else 65_000
ACCENTS = {0x300, ACUTE, 0x302, 0x303, 0x308, DOT_BELOW, CEDILLA}

# These letters are left out of the font. Each has an ASCII letter and one of those accents.
SPLIT = {code: tuple(map(ord, unicodedata.normalize("NFD", chr(code)))) for code in range(0xC0, 0x1F00)}
COMPOSABLE = {
    code: parts
    for code, parts in SPLIT.items()
    if len(parts) == 2 and parts[0] < 0x80 and chr(parts[0]) not in "gij" and parts[1] in ACCENTS
}

# These are left out too, and their uses count for a lookalike.
LACKING = {ord(lacking): ord(lookalike) for lacking, lookalike in ["╔┌", "═─", "●•", "βß"]}

# Each of these groups has one drawing, so it may deserve a slot that none of its members does alone.
GROUPS = [range(first, first + 8) for first in range(0x4E00, 0x4E00 + 40 * 8, 8)]
rng = random.Random(1)


def random_drawing(code):
    if code in ACCENTS:
        return Drawing(["....", "." + "".join(rng.choices("#.", k=3)), f".#{rng.choice('#.')}.", "...."], -8)
    if code in LINE_DRAWING:  # Sparse, so that each touches only some edges.
        return Drawing(["".join(rng.choices("#.", [1, 15], k=8)) for _ in range(16)], 4)

    # Blank margins, and the grid's own size and descent, all bear on where the ink belongs.
    width = 16 if code >= 0x3000 else 8
    above, below, left, right = rng.choices([0, 0, 1, 2, 3], k=4)
    inked = width - left - right
    rows = [f"{rng.getrandbits(inked):0{inked}b}" for _ in range(rng.randint(6, 16 - above - below))]
    rows = ["0" * width] * above + ["0" * left + row + "0" * right for row in rows] + ["0" * width] * below
    narrower = rng.randrange(2)
    return Drawing([row[narrower:].replace("0", ".").replace("1", "#") for row in rows], rng.randint(-1, 5))


def has_repeated_row(drawing):
    _, top, _, bottom = extent(ink(drawing.rows))
    return any(drawing.rows[y] == drawing.rows[y - 1] for y in range(top + 1, bottom))


def make_inputs():
    codes = [code for code in range(0x20, 0x110000) if not 0xD800 <= code <= 0xDFFF][:CHARACTERS]
    font = {code: random_drawing(code) for code in codes if code not in COMPOSABLE and code not in LACKING}
    for letter, _ in COMPOSABLE.values():  # With no repeated row, a letter is never shortened.
        while has_repeated_row(font[letter]):
            font[letter] = random_drawing(letter)
    for code in range(0x400, 0x440):  # Twins, which have to share.
        font[code] = font[code - 0x3C0]
    for group in GROUPS:
        font |= dict.fromkeys(group, random_drawing(group[0]))
    with open("font.txt", "w") as file:
        for code, (rows, descent) in font.items():
            file.write(f"descent {descent}\nchars U+{code:04X}\n" + "\n".join(rows) + "\n")

    used = rng.sample(codes[0x80:], 600) + list(range(0x400, 0x420)) + rng.sample(BOXES_AND_BLOCKS, 40)
    used += list(COMPOSABLE)
    rng.shuffle(used)
    sample = rng.choices(used, [1 / (rank + 1) for rank in range(len(used))], k=500_000)
    sample += [code for rank, group in enumerate(GROUPS, 1) for code in group for _ in range(10 * rank)]
    sample += [code for rank, code in enumerate(LACKING) for _ in range(150 * 3**rank)]
    with open("sample.txt", "w", encoding="utf-8") as file:
        file.write("".join(map(chr, sample)))
    with open("required.txt", "w") as file:
        file.write("0x20 U+0020..U+007E\n0 U+0401\n1 U+00E9\n")  # U+0401 is A's twin.
    return font, collections.Counter(sample), {code: code for code in range(0x20, 0x7F)} | {0x401: 0, 0xE9: 1}


def cell_for(font, width, height, descent):
    if descent is not None:
        return Cell(width, height, height - descent)
    ascent = max(len(font[code].rows) - font[code].descent for code in range(0x20, 0x7F))
    descent = max(font[code].descent for code in range(0x20, 0x7F))
    return Cell(width, height, ascent + (height - ascent - descent) // 2)


def check(font, usage, required, width, height, slots, descent=None, reserved=()):
    subprocess.run(
        [os.environ["PROGRAM"], "font.txt", "sample.txt", "--require", "required.txt", "-o", "out"]
        + ["--cell", f"{width}x{height}", "--slots", str(slots)]
        + ([] if descent is None else ["--descent", str(descent)])
        + [f"--reserve={span[0]}..{span[-1]:#x}" for span in reserved],
        check=True,
    )
    table = read_table(width, height)
    replacement, lookup = read_lookup()
    report = read_report()
    stand_ins, clipped, nudges, parts = report.stand_ins, report.clipped, report.nudges, report.parts
    cell = cell_for(font, width, height, descent)
    font = font | {
        code: composed(font[letter], accent, font[accent], cell) for code, (letter, accent) in COMPOSABLE.items()
    }

    @functools.cache
    def glyph(code):
        return resized(code, font[code].rows, cell) if code in LINE_DRAWING else aligned(font[code], cell)

    assert len(table) == slots
    assert max(replacement, *lookup.values()) < slots
    for code, slot in required.items():
        assert lookup[code] == slot and code not in stand_ins, hex(code)

    # A reserved slot is blank and listed. The font is larger than the table, so all others are in use.
    reserved = {slot for span in reserved for slot in span}
    assert not any(table[slot] for slot in reserved) and report.reserved == sorted(reserved)
    assert {replacement, *lookup.values()} == set(range(slots)) - reserved
    pictures = {slot: pixels for slot, pixels in enumerate(table) if slot not in reserved}
    holders = collections.Counter(pictures.values())

    for code, (rows, _) in font.items():
        slot = lookup.get(code, replacement)
        if code in LINE_DRAWING:
            assert edges(table[slot], width, height) >= edges(ink(rows), 8, 16), hex(code)
        if code in stand_ins:
            assert stand_ins[code] not in stand_ins and lookup[stand_ins[code]] == slot, hex(code)
            continue
        assert table[slot] == glyph(code).pixels, hex(code)
        assert nudges.get(code, (0, 0)) == glyph(code).nudge, hex(code)
        marked = clipped.get(code, rows)
        assert [row.replace("x", "#") for row in marked] == rows, hex(code)
        assert ink(rows) - ink(marked) == glyph(code).clipped, hex(code)

    assert all(code in font and code not in stand_ins and glyph(code).clipped for code in clipped)
    assert len(parts) > 1 and parts == {code: pair for code, pair in COMPOSABLE.items() if code not in stand_ins}

    for code, lookalike in LACKING.items():
        assert lookalike in stand_ins or stand_ins[code] == lookalike, hex(code)
        assert lookup.get(code, replacement) == lookup[stand_ins[code]], hex(code)

    # A slot that's neither required nor kept back is in more demand than any picture that lost.
    demand = collections.Counter()
    for code, uses in usage.items():
        wanted = LACKING.get(code, code)
        demand[glyph(wanted).pixels] += uses
        assert (wanted in stand_ins) == (glyph(wanted).pixels not in holders), hex(code)
    kept_back = {replacement, *required.values()}
    most_missed = max(uses for pixels, uses in demand.items() if pixels not in holders)
    undeserved = [slot for slot in pictures if slot not in kept_back and demand[table[slot]] < most_missed]
    assert len(undeserved) <= 1 and set(undeserved) <= {lookup.get(code) for code in LINE_DRAWING}

    # Only required characters may hold one picture in two slots.
    assert all(holders[table[slot]] == 1 for slot in pictures if slot not in required.values())


if __name__ == "__main__":
    inputs = make_inputs()
    check(*inputs, width=8, height=16, slots=256)
    check(*inputs, width=6, height=11, slots=128)
    check(*inputs, width=19, height=24, slots=512)
    check(*inputs, width=9, height=14, slots=300, descent=3)

    # The largest table, with all but a few hundred slots reserved by ranges that overlap and are unsorted.
    spans = [range(first, first + rng.randint(1, 40)) for first in rng.choices(range(0x80, 65_490), k=16_000)]
    check(*inputs, width=8, height=16, slots=65_536, reserved=[range(0xFFF8, 0x10000), range(2, 32), *spans])
