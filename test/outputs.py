"""Reads the files that the program wrote in out/."""
import collections, re, struct

# The replacement's slot, and the slot of each code point that's listed.
Lookup = collections.namedtuple("Lookup", "replacement slots")

# All but the last of these are by code point.
Report = collections.namedtuple(
    "Report",
    [
        "stand_ins",  # the code point that's shown instead
        "clipped",  # the rows of its drawing, with an x for each pixel that was lost
        "nudges",  # how far it moved right, and down
        "parts",  # its letter and its one accent, if it wasn't shortened
        "fill_fonts",  # the name of the font that it came from
        "reserved",  # a list of slots
    ],
)


def read_table(width, height):
    """Returns the inked pixels of each slot."""
    data, row_bytes = open("out/glyphs.bin", "rb").read(), (width + 7) // 8
    assert len(data) % (height * row_bytes) == 0
    return [
        frozenset(
            (x, y)
            for y in range(height)
            for x in range(8 * row_bytes)
            if data[at + y * row_bytes + x // 8] & 0x80 >> x % 8
        )
        for at in range(0, len(data), height * row_bytes)
    ]


def read_lookup():
    (count, replacement), *rows = struct.iter_unpack("<II", open("out/lookup.bin", "rb").read())
    slots = dict(rows)
    assert count == len(rows) == len(slots) and rows == sorted(rows)
    return Lookup(replacement, slots)


def read_report():
    text = open("out/report.txt", encoding="utf-8").read()

    def find(pattern):
        return re.findall(pattern, text, re.M)

    return Report(
        stand_ins={
            code: int(stand_in, 16)
            for first, last, stand_in in find(r"^U\+(\w+)(?:\.\.U\+(\w+)| \S)? -> U\+(\w+)")
            for code in hex_range(first, last)
        },
        clipped={int(code, 16): rows.split() for code, rows in find(r"^U\+(\w+)(?: \S)? lost .*\n((?:  .*\n)+)")},
        nudges={int(code, 16): offset(moves) for code, moves in find(r"^U\+(\w+)(?: \S)? moved (.*)")},
        parts={
            int(code, 16): (int(letter, 16), int(accent, 16))
            for code, letter, accent in find(r"^U\+(\w+) \S = U\+(\w+) \S \+ U\+(\w+)$")
        },
        fill_fonts={int(code, 16): name for code, name in find(r"^U\+(\w+)(?: \S)? from (.*)")},
        reserved=[slot for line in section(text, "Reserved slots") for slot in hex_range(*line.split(".."))],
    )


def section(report, title):
    return report.partition(f"\n== {title} ==\n")[2].partition("\n\n")[0].splitlines()


def hex_range(first, last=""):
    return range(int(first, 16), int(last or first, 16) + 1)


def offset(moves):
    """Reads moves such as "1 left and 2 down"."""
    moved = collections.Counter({way: int(far) for far, way in map(str.split, moves.split(" and "))})
    return moved["right"] - moved["left"], moved["down"] - moved["up"]
