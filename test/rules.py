#!/usr/bin/env python3
"""Checks the rules of NOTES.md on a large random font, by the files that $PROGRAM writes.

It shares no code with the program. Give it a number of characters to try another size, from 10,000 up,
so that the font reaches the box characters that the sample prints.
"""
import collections, os, random, subprocess, sys, unicodedata

sys.dont_write_bytecode = True
from model import ACUTE, BOXES_AND_BLOCKS, CEDILLA, DOT_BELOW, LINE_DRAWING, Cell, Drawing
from model import aligned, composed, edges, extent, ink, resized
from outputs import read_lookup, read_report, read_table

CHARACTERS = int(sys.argv[1]) if len(sys.argv) > 1 else 65_000
ACCENTS = {0x300, ACUTE, 0x302, 0x303, 0x308, DOT_BELOW, CEDILLA}

# These letters are left out of the font. Each has an ASCII letter and one of those accents.
SPLIT = {code: tuple(map(ord, unicodedata.normalize("NFD", chr(code)))) for code in range(0xC0, 0x1F00)}
COMPOSABLE = {
    code: parts
    for code, parts in SPLIT.items()
    if len(parts) == 2 and parts[0] < 0x80 and chr(parts[0]) not in "gij" and parts[1] in ACCENTS
}

# These are left out too, and their uses count for a lookalike.
LACKING = {ord(lacking): ord(lookalike) for lacking, lookalike in ["╔┌", "═─", "●•", "βß"]}

# Each of these groups has one drawing, so it may deserve a slot that none of its members does alone.
GROUPS = [range(first, first + 8) for first in range(0x4E00, 0x4E00 + 40 * 8, 8)]
rng = random.Random(1)


def random_drawing(code):
    if code in ACCENTS:
        return Drawing(["....", "." + "".join(rng.choices("#.", k=3)), f".#{rng.choice('#.')}.", "...."], -8)
    if code in LINE_DRAWING:  # Sparse, so that each touches only some edges.
        return Drawing(["".join(rng.choices("#.", [1, 15], k=8)) for _ in range(16)], 4)

    # Blank margins, and the grid's own size and descent, all bear on where the ink belongs.
    width = 16 if code >= 0x3000 else 8
    above, below, left, right = rng.choices([0, 0, 1, 2, 3], k=4)
    inked = width - left - right
    rows = [f"{rng.getrandbits(inked):0{inked}b}" for _ in range(rng.randint(6, 16 - above - below))]
    rows = ["0" * width] * above + ["0" * left + row + "0" * right for row in rows] + ["0" * width] * below
    narrower = rng.randrange(2)
    return Drawing([row[narrower:].replace("0", ".").replace("1", "#") for row in rows], rng.randint(-1, 5))


def has_repeated_row(drawing):
    _, top, _, bottom = extent(ink(drawing.rows))
    return any(drawing.rows[y] == drawing.rows[y - 1] for y in range(top + 1, bottom))


def make_inputs():
    codes = [code for code in range(0x20, 0x110000) if not 0xD800 <= code <= 0xDFFF][:CHARACTERS]
    font = {code: random_drawing(code) for code in codes if code not in COMPOSABLE and code not in LACKING}
    for letter, _ in COMPOSABLE.values():  # With no repeated row, a letter is never shortened.
        while has_repeated_row(font[letter]):
            font[letter] = random_drawing(letter)
    for code in range(0x400, 0x440):  # Twins, which have to share.
        font[code] = font[code - 0x3C0]
    for group in GROUPS:
        font |= dict.fromkeys(group, random_drawing(group[0]))
    with open("font.txt", "w") as file:
        for code, (rows, descent) in font.items():
            file.write(f"descent {descent}\nchars U+{code:04X}\n" + "\n".join(rows) + "\n")

    used = rng.sample(codes[0x80:], 600) + list(range(0x400, 0x420)) + rng.sample(BOXES_AND_BLOCKS, 40)
    used += list(COMPOSABLE)
    rng.shuffle(used)
    sample = rng.choices(used, [1 / (rank + 1) for rank in range(len(used))], k=500_000)
    sample += [code for rank, group in enumerate(GROUPS, 1) for code in group for _ in range(10 * rank)]
    sample += [code for rank, code in enumerate(LACKING) for _ in range(150 * 3**rank)]
    with open("sample.txt", "w", encoding="utf-8") as file:
        file.write("".join(map(chr, sample)))
    with open("required.txt", "w") as file:
        file.write("0x20 U+0020..U+007E\n0 U+0401\n1 U+00E9\n")  # U+0401 is A's twin.
    return font, collections.Counter(sample), {code: code for code in range(0x20, 0x7F)} | {0x401: 0, 0xE9: 1}


def cell_for(font, width, height, descent):
    if descent is not None:
        return Cell(width, height, height - descent)
    ascent = max(len(font[code].rows) - font[code].descent for code in range(0x20, 0x7F))
    descent = max(font[code].descent for code in range(0x20, 0x7F))
    return Cell(width, height, ascent + (height - ascent - descent) // 2)


class Run:
    """One run of the program: what it was given, and what it wrote."""

    def __init__(self, font, usage, required, width, height, slots, descent=None, reserved=()):
        subprocess.run(
            [os.environ["PROGRAM"], "font.txt", "sample.txt", "--require", "required.txt", "-o", "out"]
            + ["--cell", f"{width}x{height}", "--slots", str(slots)]
            + ([] if descent is None else ["--descent", str(descent)])
            + [f"--reserve={span[0]}..{span[-1]:#x}" for span in reserved],
            check=True,
        )
        self.usage, self.required, self.slot_count = usage, required, slots
        self.reserved = {slot for span in reserved for slot in span}
        self.cell = cell_for(font, width, height, descent)
        self.drawings = font | {
            code: composed(font[letter], accent, font[accent], self.cell)
            for code, (letter, accent) in COMPOSABLE.items()
        }

        self.table, self.lookup, self.report = read_table(width, height), read_lookup(), read_report()
        self.unreserved = {slot: pixels for slot, pixels in enumerate(self.table) if slot not in self.reserved}
        self.shown = {code: self.own_glyph(code) for code in self.drawings if code not in self.report.stand_ins}

    def own_glyph(self, code):
        drawing = self.drawings[code]
        return resized(code, drawing.rows, self.cell) if code in LINE_DRAWING else aligned(drawing, self.cell)

    def slot_of(self, code):
        return self.lookup.slots.get(code, self.lookup.replacement)


def check_required(run):
    """Rule 1."""
    for code, slot in run.required.items():
        assert run.lookup.slots[code] == slot and code in run.shown, hex(code)


def check_table_size(run):
    """Rule 2."""
    assert len(run.table) == run.slot_count
    assert max(run.lookup.replacement, *run.lookup.slots.values()) < run.slot_count


def check_pictures(run):
    """Rule 3, and for a shade, rule 12."""
    stand_ins = run.report.stand_ins
    for code in run.drawings:
        slot = run.slot_of(code)
        if code in stand_ins:
            assert stand_ins[code] not in stand_ins and run.lookup.slots[stand_ins[code]] == slot, hex(code)
        else:
            assert run.table[slot] == run.shown[code].pixels, hex(code)


def check_edges(run):
    """Rule 4."""
    for code in run.drawings.keys() & LINE_DRAWING:
        touched = edges(run.table[run.slot_of(code)], run.cell.width, run.cell.height)
        assert touched >= edges(ink(run.drawings[code].rows), 8, 16), hex(code)


def check_clipping(run):
    """Rule 5, and the report lists no clipping that didn't happen."""
    for code, glyph in run.shown.items():
        rows = run.drawings[code].rows
        marked = run.report.clipped.get(code, rows)
        assert [row.replace("x", "#") for row in marked] == rows, hex(code)
        assert ink(rows) - ink(marked) == glyph.clipped, hex(code)
    assert all(code in run.shown and run.shown[code].clipped for code in run.report.clipped)


def check_usage(run):
    """Rule 6. Besides the required slots and the replacement's, one may be kept back for a line."""
    held, demand = set(run.unreserved.values()), collections.Counter()
    for code, uses in run.usage.items():
        wanted = LACKING.get(code, code)
        pixels = run.own_glyph(wanted).pixels
        demand[pixels] += uses
        assert (wanted in run.report.stand_ins) == (pixels not in held), hex(code)
    kept_back = {run.lookup.replacement, *run.required.values()}
    most_missed = max(uses for pixels, uses in demand.items() if pixels not in held)
    undeserved = {slot for slot, pixels in run.unreserved.items() if demand[pixels] < most_missed} - kept_back
    assert len(undeserved) <= 1 and undeserved <= {run.lookup.slots.get(code) for code in LINE_DRAWING}


def check_reserved(run):
    """Rules 10 and 11. The font is larger than the table, so every slot that isn't reserved is in use."""
    assert not any(run.table[slot] for slot in run.reserved) and run.report.reserved == sorted(run.reserved)
    assert {run.lookup.replacement, *run.lookup.slots.values()} == set(range(run.slot_count)) - run.reserved


def check_sharing(run):
    """Only required characters may hold one picture in two slots."""
    holders = collections.Counter(run.unreserved.values())
    assert all(holders[pixels] == 1 for slot, pixels in run.unreserved.items() if slot not in run.required.values())


def check_lookalikes(run):
    """A character that the font lacks shows its lookalike, if that has a slot."""
    stand_ins = run.report.stand_ins
    for code, lookalike in LACKING.items():
        assert lookalike in stand_ins or stand_ins[code] == lookalike, hex(code)
        assert run.slot_of(code) == run.lookup.slots[stand_ins[code]], hex(code)


def check_nudges_and_parts(run):
    """The report says how far each character was nudged, and what each composed letter was made from."""
    for code, glyph in run.shown.items():
        assert run.report.nudges.get(code, (0, 0)) == glyph.nudge, hex(code)
    assert len(run.report.parts) > 1
    assert run.report.parts == {code: pair for code, pair in COMPOSABLE.items() if code in run.shown}


def check(run):
    check_required(run)
    check_table_size(run)
    check_pictures(run)
    check_edges(run)
    check_clipping(run)
    check_usage(run)
    check_reserved(run)
    check_sharing(run)
    check_lookalikes(run)
    check_nudges_and_parts(run)


inputs = make_inputs()
check(Run(*inputs, width=8, height=16, slots=256))
check(Run(*inputs, width=6, height=11, slots=128))
check(Run(*inputs, width=19, height=24, slots=512))
check(Run(*inputs, width=9, height=14, slots=300, descent=3))

# The largest table, with all but a few hundred slots reserved by ranges that overlap and are unsorted.
spans = [range(first, first + rng.randint(1, 40)) for first in rng.choices(range(0x80, 65_490), k=16_000)]
check(Run(*inputs, width=8, height=16, slots=65_536, reserved=[range(0xFFF8, 0x10000), range(2, 32), *spans]))
