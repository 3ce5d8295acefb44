"""Works out each character's picture as NOTES.md says. It shares no code with the program."""
import collections
from fractions import Fraction

BOXES_AND_BLOCKS = range(0x2500, 0x25A0)  # Unicode's Box Drawing and Block Elements

# Every line-drawing character. Those that aren't strokes or shades are scaled.
LINE_DRAWING = {*BOXES_AND_BLOCKS, 0x2320, 0x2321, *range(0x239B, 0x23BE), *range(0x1FB00, 0x1FBB0)}
STROKES = {*range(0x2500, 0x2571), *range(0x2574, 0x2580), 0x2320, 0x2321, *range(0x239B, 0x23B8)}
SHADES = {0x2591, 0x2592, 0x2593, 0x1FB90}

ACUTE, DOT_BELOW, CEDILLA = 0x301, 0x323, 0x327

Drawing = collections.namedtuple("Drawing", "rows descent")
Cell = collections.namedtuple("Cell", "width height ascent")
Glyph = collections.namedtuple("Glyph", "pixels clipped nudge")


def ink(rows):
    return {(x, y) for y, row in enumerate(rows) for x, pixel in enumerate(row) if pixel == "#"}


def edges(pixels, width, height):
    xs, ys = {x for x, _ in pixels}, {y for _, y in pixels}
    touched = {"left": 0 in xs, "right": width - 1 in xs, "top": 0 in ys, "bottom": height - 1 in ys}
    return {edge for edge, is_touched in touched.items() if is_touched}


def nudge(positions, room):
    """The shortest move along one axis that brings all the ink in, or else fills the room with it."""
    if not positions:
        return 0
    flush = [-min(positions), room - 1 - max(positions)]
    return min(range(min(flush), max(flush) + 1), key=abs)


def aligned(drawing, cell, overhang=frozenset()):
    rows, pixels = drawing.rows, ink(drawing.rows) | overhang
    left, top = (cell.width - len(rows[0])) // 2, cell.ascent + drawing.descent - len(rows)
    right = nudge({x + left for x, _ in pixels}, cell.width)
    down = nudge({y + top for _, y in pixels}, cell.height)
    moved = {(x, y): (x + left + right, y + top + down) for x, y in pixels}
    kept = {at: (x, y) for at, (x, y) in moved.items() if 0 <= x < cell.width and 0 <= y < cell.height}
    return Glyph(frozenset(kept.values()), pixels - kept.keys(), (right, down))


def repeated(pixels, width, height, cell):
    """Draws the pattern at every shift, and takes the one that NOTES.md prefers."""
    places = [(x, y) for x in range(cell.width) for y in range(cell.height)]
    shifts = [
        frozenset((x, y) for x, y in places if ((left + x) % width, (top + y) % height) in pixels)
        for top in range(height)
        for left in range(width)
    ]

    def missing(shifted):
        return edges(pixels, width, height) - edges(shifted, cell.width, cell.height)

    def rank(shifted):
        darkness = Fraction(len(shifted), len(places)) - Fraction(len(pixels), width * height)
        return len(shifted) == len(places), len(missing(shifted)), abs(darkness)

    best = min(shifts, key=rank) if missing(shifts[0]) else shifts[0]
    x, y = cell.width // 2, cell.height // 2
    middles = {"left": (0, y), "right": (cell.width - 1, y), "top": (x, 0), "bottom": (x, cell.height - 1)}
    return best | {middles[edge] for edge in missing(best)}


def resized(code, rows, cell):
    width, height, pixels = len(rows[0]), len(rows), ink(rows)

    def reach(at, size, room):
        if code not in STROKES:
            return {at * room // size, *range(at * room // size, (at + 1) * room // size)}
        middle = sorted([0, at + (room - size) // 2, room - 1])[1]
        return range(0 if at == 0 else middle, room if at == size - 1 else middle + 1)

    if code in SHADES:
        return Glyph(repeated(pixels, width, height, cell), set(), (0, 0))
    spread = {(a, b) for x, y in pixels for a in reach(x, width, cell.width) for b in reach(y, height, cell.height)}
    return Glyph(frozenset(spread), set(), (0, 0))


def extent(pixels):
    xs, ys = [x for x, _ in pixels], [y for _, y in pixels]
    return min(xs), min(ys), max(xs) + 1, max(ys) + 1


def composed(letter, accent, mark, cell):
    """Puts the accent on the letter, with a row between them unless that would overhang more, or get it clipped."""
    pixels, mark_pixels = ink(letter.rows), ink(mark.rows)
    left, top, right, bottom = extent(pixels)
    mark_left, mark_top, mark_right, mark_bottom = extent(mark_pixels)
    across = left - mark_left + (right - left + (accent == ACUTE) - (mark_right - mark_left)) // 2

    def layout(gap):
        down = {DOT_BELOW: bottom + gap - mark_top, CEDILLA: bottom - mark_top}.get(accent, top - gap - mark_bottom)
        both = pixels | {(x + across, y + down) for x, y in mark_pixels}
        first, above, last, below = extent(both)
        width = len(letter.rows[0])
        margin = max(0, -first, last - width)
        rows = ["".join(".#"[(x, y) in both] for x in range(-margin, width + margin)) for y in range(above, below)]
        return Drawing(rows, letter.descent + below - len(letter.rows))

    def overhang(drawing):
        ascent = len(drawing.rows) - drawing.descent
        return max(ascent - cell.ascent, 0) + max(drawing.descent - (cell.height - cell.ascent), 0)

    usual = min(layout(1), layout(0), key=overhang)
    return next((drawing for drawing in [usual, layout(1), layout(0)] if not aligned(drawing, cell).clipped), usual)
