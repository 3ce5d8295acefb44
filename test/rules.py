#!/usr/bin/env python3
"""Checks the rules of NOTES.md on a large random font, by the files that $PROGRAM writes.

It shares no code with the program. Give it a number of characters to try another size.
"""
import collections, os, random, re, struct, subprocess, sys

CHARACTERS = int(sys.argv[1]) if len(sys.argv) > 1 else 65_000
LINES = range(0x2500, 0x25A0)
rng = random.Random(1)


def ink(rows):
    return {(x, y) for y, row in enumerate(rows) for x, pixel in enumerate(row) if pixel == "#"}


def at_origin(pixels):
    left = min((x for x, _ in pixels), default=0)
    top = min((y for _, y in pixels), default=0)
    return {(x - left, y - top) for x, y in pixels}


def edges(pixels, width, height):
    xs, ys = {x for x, _ in pixels}, {y for _, y in pixels}
    touched = {"left": 0 in xs, "right": width - 1 in xs, "top": 0 in ys, "bottom": height - 1 in ys}
    return {edge for edge, is_touched in touched.items() if is_touched}


def random_rows(code):
    if code in LINES:  # Sparse, so that each touches only some edges.
        return ["".join(rng.choices("#.", [1, 15], k=8)) for _ in range(16)]
    width = 16 if code >= 0x3000 else 8
    return [f"{rng.getrandbits(width):0{width}b}".replace("0", ".").replace("1", "#") for _ in range(16)]


def make_inputs():
    codes = [code for code in range(0x20, 0x110000) if not 0xD800 <= code <= 0xDFFF][:CHARACTERS]
    font = {code: random_rows(code) for code in codes}
    for code in range(0x400, 0x440):  # Twins, which have to share.
        font[code] = font[code - 0x3C0]
    with open("font.txt", "w") as file:
        file.write("descent 4\n")
        for code, rows in font.items():
            file.write(f"chars U+{code:04X}\n" + "\n".join(rows) + "\n")

    used = rng.sample(codes[0x80:], 600) + list(range(0x400, 0x420)) + rng.sample(LINES, 40)
    rng.shuffle(used)
    sample = rng.choices(used, [1 / (rank + 1) for rank in range(len(used))], k=500_000)
    with open("sample.txt", "w", encoding="utf-8") as file:
        file.write("".join(map(chr, sample)))
    with open("required.txt", "w") as file:
        file.write("0x20 U+0020..U+007E\n0 U+0401\n")  # U+0401 is A's twin.
    return font, collections.Counter(sample), {code: code for code in range(0x20, 0x7F)} | {0x401: 0}


def read_table(width, height):
    data, row_bytes = open("out/glyphs.bin", "rb").read(), (width + 7) // 8
    assert len(data) % (height * row_bytes) == 0
    return [
        {(x, y) for y in range(height) for x in range(width) if data[at + y * row_bytes + x // 8] & 0x80 >> x % 8}
        for at in range(0, len(data), height * row_bytes)
    ]


def read_report():
    """Returns each substituted character's stand-in, and each clipped character's drawing."""
    report = open("out/report.txt", encoding="utf-8").read()
    stand_ins = {}
    for first, last, stand_in in re.findall(r"^U\+(\w+)(?:\.\.U\+(\w+)| \S)? -> U\+(\w+)", report, re.M):
        for code in range(int(first, 16), int(last or first, 16) + 1):
            stand_ins[code] = int(stand_in, 16)
    clippings = re.findall(r"^U\+(\w+)(?: \S)? lost .*\n((?:  .*\n)+)", report, re.M)
    return stand_ins, {int(code, 16): rows.split() for code, rows in clippings}


def check(font, usage, required, width, height, slots):
    subprocess.run(
        [os.environ["PROGRAM"], "font.txt", "sample.txt", "--require", "required.txt", "-o", "out"]
        + ["--cell", f"{width}x{height}", "--slots", str(slots)],
        check=True,
    )
    table = read_table(width, height)
    (count, replacement), *rows = struct.iter_unpack("<II", open("out/lookup.bin", "rb").read())
    lookup = dict(rows)
    stand_ins, clipped = read_report()

    assert len(table) == slots and count == len(lookup) and rows == sorted(rows)
    assert max(replacement, *lookup.values()) < slots
    for code, slot in required.items():
        assert lookup[code] == slot and code not in stand_ins, hex(code)

    for code, rows in font.items():
        slot = lookup.get(code, replacement)
        if code in LINES:
            assert edges(table[slot], width, height) >= edges(ink(rows), 8, 16), hex(code)
        if code in stand_ins:
            assert stand_ins[code] not in stand_ins and lookup[stand_ins[code]] == slot, hex(code)
        elif code < 0x2320 or 0x3000 <= code < 0x1FB00:  # No line-drawing characters are among these.
            kept = clipped.get(code, rows)
            assert [row.replace("x", "#") for row in kept] == rows, hex(code)
            assert at_origin(table[slot]) == at_origin(ink(kept)), hex(code)

    # A slot that's neither required nor kept back is in more demand than any character that lost.
    demand = collections.Counter()
    for code, uses in usage.items():
        if code not in stand_ins:
            demand[lookup[code]] += uses
    kept_back = {replacement, *required.values()}
    most_missed = max((uses for code, uses in usage.items() if code in stand_ins), default=0)
    undeserved = [slot for slot in range(slots) if slot not in kept_back and demand[slot] < most_missed]
    assert len(undeserved) <= 1 and set(undeserved) <= {lookup.get(code) for code in LINES}


inputs = make_inputs()
check(*inputs, width=8, height=16, slots=256)
check(*inputs, width=6, height=11, slots=128)
check(*inputs, width=19, height=24, slots=512)
