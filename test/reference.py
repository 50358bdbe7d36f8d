"""The slow model. It reads, applies and fuses a recipe from README.md's words alone.

It shares nothing with the program, so it sees a slip that the printer and the parser both make.
It only has to read recipes that are right. matches_reference.py compares the program with it.
"""
import bisect
import functools
from collections import namedtuple
from fractions import Fraction

CHANNELS = ["red", "green", "blue"]

# Geometry has a `move`, which takes rows to rows. A correction has a `change` and maybe a `mask`.
Step = namedtuple("Step", "line words move change mask", defaults=[None, None, None])
Mask = namedtuple("Mask", "side outline left top width height feather")


def level(exact):
    return max(0, min(255, int((2 * exact + 1) // 2)))


def columns(rows):
    return [list(column) for column in zip(*rows)]


TURNS = {
    "turn right": lambda rows: columns(rows[::-1]),
    "turn left": lambda rows: columns(rows)[::-1],
    "turn half": lambda rows: [row[::-1] for row in rows[::-1]],
    "flip horizontal": lambda rows: [row[::-1] for row in rows],
    "flip vertical": lambda rows: rows[::-1],
    "flip diagonal": columns,
    "flip antidiagonal": lambda rows: columns(rows[::-1])[::-1],
}


def read_crop(words):
    left, top, width, height = map(int, words[1:5])

    def crop(rows):
        assert 0 <= left <= len(rows[0]) - width and 0 <= top <= len(rows) - height, words
        return [row[left:left + width] for row in rows[top:top + height]]

    if len(words) == 5:
        return crop
    assert words[5] == "then", words
    return lambda rows: TURNS[" ".join(words[6:])](crop(rows))


def along_curve(v, knots):
    for (x0, y0), (x1, y1) in zip(knots, knots[1:]):
        if x0 <= v <= x1:
            return y0 + Fraction((v - x0) * (y1 - y0), x1 - x0)
    return knots[0][1] if v < knots[0][0] else knots[-1][1]


FORMULAS = {
    "brightness": lambda v, n: v + n,
    "gain": lambda v, f: v * f,
    "contrast": lambda v, f: (v - 128) * f + 128,
    "gamma": lambda v, g: 255 * (v / 255) ** float(1 / g),
    "levels": lambda v, black, white: (v - black) * 255 / (white - black),
    "invert": lambda v: 255 - v,
}


def read_tone(name, *values):
    """Returns what a tone change does to a level."""
    if name == "curve":
        knots = [tuple(map(int, value.split(":"))) for value in values]
        return lambda v: level(along_curve(v, knots))
    numbers = [Fraction(value) for value in values]
    return lambda v: level(FORMULAS[name](v, *numbers))


def read_change(words, tables):
    """Returns what a tone change or a mix does to a pixel."""
    if words == ["grayscale"]:
        words = ["mix"] + ["0.299", "0.587", "0.114"] * 3

    if words[0] == "mix":
        assert len(words) == 10, words
        weights = [Fraction(word) for word in words[1:]]
        return lambda pixel: tuple(
            level(sum(w * v for w, v in zip(weights[at:], pixel))) for at in (0, 3, 6)
        )

    if words[0] == "lookup":
        red, green, blue = [tables[name] for name in words[1:] * (3 if len(words) == 2 else 1)]
        return lambda pixel: (red[pixel[0]], green[pixel[1]], blue[pixel[2]])

    only = CHANNELS.index(words[-1]) if "on" in words else None
    tone = functools.lru_cache(None)(read_tone(*(words if only is None else words[:-2])))
    return lambda pixel: tuple(tone(v) if only in (None, at) else v for at, v in enumerate(pixel))


def read_step(line, words, tables):
    if words[0] == "crop":
        return Step(line, words, move=read_crop(words))
    if words[0] in ("turn", "flip"):
        return Step(line, words, move=TURNS[" ".join(words)])

    mask = None
    if "inside" in words or "outside" in words:
        words, feather = (words[:-2], int(words[-1])) if words[-2] == "feather" else (words, 0)
        words, mask = words[:-6], Mask(*words[-6:-4], *map(int, words[-4:]), feather)
    return Step(line, words, change=read_change(words, tables), mask=mask)


def read_run(word):
    if "*" in word:
        value, times = map(int, word.split("*"))
        return [value] * times
    if ".." in word:
        first, last = map(int, word.split(".."))
        return range(first, last + 1) if first <= last else range(first, last - 1, -1)
    return [int(word)]


def read_recipe(text):
    """Returns the size that the recipe names, if it does, and its steps."""
    size, lines, tables = None, [], {}
    for line, content in enumerate(text.split("\n"), 1):
        words = content.partition("#")[0].split()
        if not words:
            continue
        if words[0] == "size":
            size = tuple(map(int, words[1:]))
        elif words[0] == "table":
            assert words[1] not in tables, words
            table = tables[words[1]] = [v for word in words[2:] for v in read_run(word)]
        elif words[0][0].isdigit():
            table.extend(v for word in words for v in read_run(word))
        else:
            lines.append((line, words))

    assert all(len(table) == 256 for table in tables.values())
    return size, [read_step(line, words, tables) for line, words in lines]


def holds(mask, inset, x, y):
    """Whether the mask's outline holds a pixel, once its frame is drawn in by `inset`."""
    width, height = mask.width - 2 * inset, mask.height - 2 * inset
    if width <= 0 or height <= 0:
        return False
    across = Fraction(2 * (x - mask.left - inset) + 1, width) - 1
    down = Fraction(2 * (y - mask.top - inset) + 1, height) - 1
    return (max(abs(across), abs(down)) if mask.outline == "rect" else across**2 + down**2) <= 1


@functools.lru_cache(10_000)
def strength(mask, x, y):
    if mask is None:
        return 1
    insets = range(mask.feather + 1)
    if mask.feather <= 100:
        held = sum(holds(mask, inset, x, y) for inset in insets)
    else:  # There are too many shapes to try them all.
        held = bisect.bisect(insets, False, key=lambda inset: not holds(mask, inset, x, y))
    share = Fraction(held, len(insets)) if mask.feather else held
    return share if mask.side == "inside" else 1 - share


def corrected(step, pixel, x, y):
    share = strength(step.mask, x, y)
    return tuple(level(old + (new - old) * share) for old, new in zip(pixel, step.change(pixel)))


def apply(steps, rows):
    for step in steps:
        if step.move:
            rows = step.move(rows)
        else:
            rows = [
                [corrected(step, pixel, x, y) for x, pixel in enumerate(row)]
                for y, row in enumerate(rows)
            ]

    return rows


def is_tested(mask, x, y):
    """An `inside` mask is only tested within its frame."""
    if mask is None:
        return False
    return mask.side == "outside" or holds(mask._replace(outline="rect"), 0, x, y)


def work(steps, width, height):
    """Counts the work as NOTES.md defines it, under the titles that `compare` prints."""
    counts = dict.fromkeys(["pixels moved", "pixels toned", "pixels mixed", "mask tests"], 0)
    for step in steps:
        if step.move:
            rows = step.move([[None] * width] * height)
            width, height = len(rows[0]), len(rows)
            counts["pixels moved"] += width * height
        else:
            places = [(x, y) for x in range(width) for y in range(height)]
            title = "pixels mixed" if step.words[0] in ("mix", "grayscale") else "pixels toned"
            counts[title] += sum(strength(step.mask, *place) > 0 for place in places)
            counts["mask tests"] += sum(is_tested(step.mask, *place) for place in places)

    return {"steps": len(steps), **counts, "all work": sum(counts.values())}


def footprints(steps, width, height):
    """For each correction's line, its strength on each pixel of the scan that's kept."""
    rows, touched = [[(x, y) for x in range(width)] for y in range(height)], {}
    for step in steps:
        if step.move:
            rows = step.move(rows)
        else:
            touched[step.line] = {
                place: strength(step.mask, x, y)
                for y, row in enumerate(rows) for x, place in enumerate(row)
            }

    kept = {place for row in rows for place in row}
    return {line: {place: shares[place] for place in kept} for line, shares in touched.items()}


@functools.lru_cache(100)
def changed_channels(change):
    return {at for v in range(256) for at, new in enumerate(change((v, v, v))) if new != v}


def carried(mask, words, width, height):
    """Moves a mask's frame through one step of geometry, on a picture of the given size."""
    left, top, across, down = mask[2:6]
    if words[0] == "crop":
        left, top = left - int(words[1]), top - int(words[2])
        width, height, words = int(words[3]), int(words[4]), words[6:]

    right, bottom = width - left - across, height - top - down
    frame = {
        "": (left, top, across, down),
        "turn right": (bottom, left, down, across),
        "turn left": (top, right, down, across),
        "turn half": (right, bottom, across, down),
        "flip horizontal": (right, top, across, down),
        "flip vertical": (left, bottom, across, down),
        "flip diagonal": (top, left, down, across),
        "flip antidiagonal": (bottom, right, down, across),
    }[" ".join(words)]
    return Mask(mask.side, mask.outline, *frame, mask.feather)


def on_kept_picture(steps, width, height):
    """Returns the kept pixels, and the corrections that touch them, with their masks there."""
    moved = []
    for step in steps:
        if step.move:
            moved = [
                each._replace(mask=each.mask and carried(each.mask, step.words, width, height))
                for each in moved
            ]
            rows = step.move([[None] * width] * height)
            width, height = len(rows[0]), len(rows)
        else:
            moved.append(step)

    places, kept = [(x, y) for x in range(width) for y in range(height)], []
    for step in moved:
        mask, shares = step.mask, {strength(step.mask, *place) for place in places}
        if shares == {0}:
            continue
        if shares == {1}:
            mask = None
        elif mask.outline == "rect" and not mask.feather:
            xs, ys = zip(*(place for place in places if holds(mask, 0, *place)))
            mask = Mask(mask.side, "rect", min(xs), min(ys), len(set(xs)), len(set(ys)), 0)
        kept.append(step._replace(mask=mask))

    return places, kept


# A step of the shorter recipe.
Fused = namedtuple("Fused", "lines is_tone change mask")


def is_repair(step):
    return step.is_tone and step.mask and step.mask.side == "inside"


def share_a_channel(a, b):
    return bool(changed_channels(a.change) & changed_channels(b.change))


def can_swap(a, b, places):
    """Whether two spot repairs may change places, which isn't always so if they overlap."""
    if not any(strength(a.mask, *place) and strength(b.mask, *place) for place in places):
        return True
    if not share_a_channel(a, b):
        return True

    in_both_frames = [p for p in places if is_tested(a.mask, *p) and is_tested(b.mask, *p)]
    soft_masks = [mask for mask in (a.mask, b.mask) if mask.feather]
    if any(strength(mask, *place) < 1 for mask in soft_masks for place in in_both_frames):
        return False
    return all(a.change(b.change((v,) * 3)) == b.change(a.change((v,) * 3)) for v in range(256))


def joined(first, second):
    red, green, blue = zip(*(second.change(first.change((v, v, v))) for v in range(256)))
    return first._replace(
        lines=sorted(first.lines + second.lines),
        change=lambda pixel: (red[pixel[0]], green[pixel[1]], blue[pixel[2]]),
    )


def fuse_once(steps, places):
    done = []
    for step in steps:
        is_soft = step.mask and step.mask.feather
        if is_soft and step.is_tone and not changed_channels(step.change):
            continue

        at = len(done) - 1
        while at >= 0 and is_repair(step) and is_repair(done[at]) and done[at].mask != step.mask:
            at -= 1
        if (
            at >= 0 and step.is_tone and done[at].is_tone and done[at].mask == step.mask
            and not (is_soft and share_a_channel(done[at], step))
            and all(can_swap(step, between, places) for between in done[at + 1:])
        ):
            done[at] = joined(done[at], step)
        else:
            done.append(step)
            at = -1

        if done[at].is_tone and not changed_channels(done[at].change):
            del done[at]

    return done


def fused_lines(steps, width, height):
    """The lines that each correction of the shorter recipe should name, in order."""
    places, kept = on_kept_picture(steps, width, height)
    steps = [
        Fused([each.line], each.words[0] not in ("mix", "grayscale"), each.change, each.mask)
        for each in kept
    ]
    while True:  # The steps that are left out must count for nothing, as if they were comments.
        fused = steps
        while len(shorter := fuse_once(fused, places)) < len(fused):
            fused = shorter
        named = {line for step in fused for line in step.lines}
        if len(named) == len(steps):
            return [step.lines for step in fused]
        steps = [step for step in steps if step.lines[0] in named]
