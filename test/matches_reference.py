#!/usr/bin/env python3
"""Compares the built program, $PROGRAM, with the slow model in reference.py, on random recipes.

It covers what the proofs leave out: the text that's read and printed, and the files.
"""
import math
import os
import random
import re
import subprocess

from reference import (
    CHANNELS, TURNS, apply, changed_channels, footprints, fused_lines, read_recipe, work,
)

rng = random.Random(1)
MAX_SIDE = 1_000_000_000
MAX_FEATHER = 1_000_000


def decimal(low, high):
    return f"{rng.uniform(low, high):.{rng.choice([1, 1, 2, 4])}f}"


def random_tone():
    factor = decimal(0.4, 1.8)
    inputs = sorted(rng.sample(range(256), rng.randint(2, 5)))
    return rng.choice([
        f"brightness {rng.randint(-60, 60)}",
        f"gain {factor}",
        f"contrast {factor}",
        f"gamma {factor}",
        f"levels {rng.randint(0, 60)} {rng.randint(180, 255)}",
        "curve " + " ".join(f"{x}:{rng.randrange(256)}" for x in inputs),
        "invert",
    ])


FACTORS = "-1000 -999.9999 -1.5 -1 -0.5 -0.0001 0 0.0001 0.4999 0.5 1 +1.50 999.9999 1000".split()

HARSH_TONES = [
    *(f"{name} {factor}" for name in ("gain", "contrast") for factor in FACTORS),
    *(f"gamma {factor}" for factor in FACTORS if float(factor) > 0),
    *(f"brightness {shift}" for shift in (-255, -254, -1, 0, 1, 254, 255)),
    *(f"levels {ends}" for ends in ("0 1", "0 2", "0 255", "1 255", "127 129", "254 255")),
    *(f"curve {knots}" for knots in ("0:255 1:0", "254:0 255:255", "0:1 254:0", "7:9 9:0 11:255")),
    "curve " + " ".join(f"{v}:{v * 97 % 256}" for v in range(256)),
]

# Large weights nearly always clip, unless they cancel.
HARSH_WEIGHTS = [
    "1000 -1000 0.5", "-1000 1 1000", "-999.9999 1000 0", "1000 1000 1000", "-1000 -1000 -1000",
    "0.5 0 0", "0 0 0", "0.0001 0.4999 0.5", "-0.5 -0.5 2",
]

TABLES = {
    "same": "0..255",
    "steps": "0*100 # black\n 7..1 8 9..9\n\n255*147",
    "noise": " ".join(str(rng.randrange(256)) for _ in range(256)),
    "t1": "255..0",
}


def random_change(is_harsh):
    kind = rng.random()
    if kind < 0.2:
        if is_harsh:
            return "mix " + "  ".join(rng.choices(HARSH_WEIGHTS, k=3))
        return "mix " + " ".join(decimal(-0.3, 0.9) for _ in range(9))
    if kind < 0.23:
        return "grayscale"
    if kind < 0.3:
        return "lookup " + " ".join(rng.choices(list(TABLES), k=rng.choice([1, 3])))

    tone = random_tone()
    if is_harsh:
        tone = rng.choice([rng.choice(HARSH_TONES), f"contrast {decimal(-3, 0)}"])
    return tone + rng.choice(["", "", ""] + [f" on {name}" for name in CHANNELS])


def huge_frame():
    """Returns a frame near the limits, whose ellipse usually has its edge on the picture."""
    width, height = (rng.choice([MAX_SIDE, rng.randint(MAX_SIDE // 2, MAX_SIDE)]) for _ in "wh")
    angle = rng.choice([rng.uniform(0, math.tau), rng.randrange(4) * math.tau / 4])
    left = round(-width * (1 + math.cos(angle)) / 2) + rng.randint(0, 6)
    top = round(-height * (1 + math.sin(angle)) / 2) + rng.randint(0, 6)
    far = rng.choice([-MAX_SIDE, MAX_SIDE])
    return *rng.choice([(left, top)] * 4 + [(far, top), (left, far)]), width, height


def random_mask():
    if rng.random() < 0.5:
        return ""

    side, outline = rng.choice(["inside", "outside"]), rng.choice(["rect", "ellipse"])
    left, top = rng.randint(-4, 8), rng.randint(-4, 8)
    width, height = rng.randint(1, 14), rng.randint(1, 14)
    feather = rng.choice([0, 1, 1, 2, 3, 7, MAX_FEATHER])
    if rng.random() < 0.2:
        left, top, width, height = huge_frame()
    elif feather == MAX_FEATHER and rng.random() < 0.5:  # The picture is deep in the fade.
        margin = rng.choice([MAX_FEATHER // 2, MAX_FEATHER])
        left, top = left - margin, top - margin
        width, height = width + 2 * margin, height + 2 * margin
    edge = rng.choice(["", f" feather {feather}"])
    return f" {side} {outline} {left} {top} {width} {height}{edge}"


def random_recipe(width, height):
    """A harsh recipe is short, since a few harsh steps leave nothing but black and white."""
    lines, mask, is_harsh = [], random_mask(), rng.random() < 0.4
    for _ in range(rng.randint(0, 5 if is_harsh else 20)):
        kind = rng.random()
        if kind < 0.2:
            lines.append(rng.choice(list(TURNS)))
        elif kind < 0.3:
            left, top = rng.randint(0, width // 3), rng.randint(0, height // 3)
            width = max(1, width - left - rng.randint(0, 2))
            height = max(1, height - top - rng.randint(0, 2))
            then = rng.choice(["", f" then {rng.choice(list(TURNS))}"])
            lines.append(f"crop {left} {top} {width} {height}{then}")
        else:
            if rng.random() < 0.6:
                mask = random_mask()
            lines.append(random_change(is_harsh) + mask)

        if lines[-1].endswith(("left", "right", "diagonal")):
            width, height = height, width

    for name, levels in TABLES.items():
        lines.insert(rng.randint(0, len(lines)), f"table {name} {levels}")
    return "\n".join(lines)


def random_stain():
    """Returns corrections on one soft mask, mostly of single channels, so that many can fuse."""
    side, outline = rng.choice(["inside", "outside"]), rng.choice(["rect", "ellipse"])
    mask = f"{side} {outline} 1 -1 6 7 feather {rng.randint(1, 3)}"
    lines = [
        rng.choice([
            *(f"{random_tone()} on {name} {mask}" for name in CHANNELS * 2),
            f"lookup {' '.join(rng.choices(['same', 'same', 'noise'], k=3))} {mask}",
            f"{random_change(is_harsh=False)} {mask}",
            "flip horizontal",
        ])
        for _ in range(rng.randint(2, 8))
    ]
    return "\n".join(lines + [f"table {name} {levels}" for name, levels in TABLES.items()])


def random_passes():
    """Returns repairs of a few spots that often overlap, with a few other steps among them."""
    spots = [
        f"inside {rng.choice(['rect', 'ellipse'])} {rng.randint(-2, 6)} {rng.randint(-2, 5)} "
        f"{rng.randint(2, 7)} {rng.randint(2, 7)} feather {rng.choice([0, 0, 0, 1, 2])}"
        for _ in range(rng.randint(2, 4))
    ]

    # Many of these cancel, or give the same levels in either order.
    tones = ["invert", "invert", "brightness 9", "brightness 30", "gain 2", "gain 0", "gain 1"]
    lines = []
    for _ in range(rng.randint(3, 14)):
        tone = rng.choice([*tones, random_tone()])
        only = rng.choice(["", ""] + [f" on {name}" for name in CHANNELS])
        other = rng.choice([random_change(False) + random_mask(), "flip vertical\nflip vertical"])
        lines.append(f"{tone}{only} {rng.choice(spots)}" if rng.random() < 0.9 else other)

    lines.append(rng.choice(["", "crop 2 1 6 6", "crop 0 2 8 5 then turn left"]))
    return "\n".join(lines + [f"table {name} {levels}" for name, levels in TABLES.items()])


def random_scan(width, height):
    rows = [
        [tuple(rng.randrange(256) for _ in CHANNELS) for _ in range(width)] for _ in range(height)
    ]
    return rows if rng.random() < 0.8 else [[(red, red, red) for red, _, _ in row] for row in rows]


def ppm(rows):
    header = f"P6\n{len(rows[0])} {len(rows)}\n255\n".encode()
    return header + bytes(v for row in rows for pixel in row for v in pixel)


def any_netpbm(rows):
    """Writes the rows in any of the four formats that can hold them, with any spacing."""
    is_gray = all(len(set(pixel)) == 1 for row in rows for pixel in row)
    levels = [v for row in rows for pixel in row for v in (pixel[:1] if is_gray else pixel)]
    is_plain = rng.random() < 0.5
    magic = f"P{(2 if is_gray else 3) + (0 if is_plain else 3)}"
    words = [len(rows[0]), len(rows), 255] + (levels if is_plain else [])
    gaps = [" ", "\n", "\r\n", " \t", " # 12 34\n"]
    text = magic + "".join(f"{rng.choice(gaps)}{word}" for word in words) + "\n"
    return text.encode() + (b"" if is_plain else bytes(levels))


def check_plain(text, rows):
    words = ["P3", len(rows[0]), len(rows), 255, *(v for row in rows for px in row for v in px)]
    assert text.split() == list(map(str, words))
    assert all(len(line) <= 70 for line in text.split("\n"))


def save(name, contents):
    with open(name, "wb") as file:
        file.write(contents)


def fuse(*arguments):
    return subprocess.check_output([os.environ["PROGRAM"], *map(str, arguments)])


def saving(long, short):
    return f"{(long - short) * 100 // long}%" if long else "-"


def check_table(table, long, short):
    """Checks the rows that `compare` prints against the model's counts for both versions."""
    rows = [re.split(r"  +", row.strip()) for row in table.split("\n")[1:7]]
    assert rows == [
        [title, f"{count:,}", f"{short[title]:,}", saving(count, short[title])]
        for title, count in long.items()
    ]
    assert all(short[title] <= long[title] for title in long)


def read_lines(note):
    """Reads "line 4" or "lines 2-5, 9"."""
    noun, spans = note.split(" ", 1)
    ends = [list(map(int, span.split("-"))) for span in spans.split(", ")]
    lines = [line for span in ends for line in range(span[0], span[-1] + 1)]
    assert noun == ("line" if len(lines) == 1 else "lines") and lines == sorted(lines)
    return lines


def left_out(listing, reason):
    note = re.search(rf"(?m)^# Left out, {reason}: (.*)\.$", listing)
    return read_lines(note[1]) if note else []


def as_values(words):
    return [float(word) if re.fullmatch(r"[-+.\d]+", word) else word for word in words]


def check_soft_step(step, sources, previous):
    """Checks a shorter step that has a soft mask, given its lines and the step before it."""
    for source in sources:
        assert (source.mask.side, source.mask.feather) == (step.mask.side, step.mask.feather)
        assert {source.mask.width, source.mask.height} == {step.mask.width, step.mask.height}
    if step.words[0] == "mix":
        return

    channels = [changed_channels(source.change) for source in sources]
    assert all(channels) and sum(map(len, channels)) == len(set().union(*channels))
    if previous and previous.mask == step.mask and previous.words[0] != "mix":
        assert changed_channels(previous.change) & channels[0]


def check_notes(listing, original, shorter, scan):
    """Checks what the printed comments say became of each of the original's lines."""
    text, size = listing.split("\n"), (len(scan[0]), len(scan))
    steps = f"{len(original)} step{'' if len(original) == 1 else 's'}"
    assert text[0] == f"# Shortened from {steps} to {len(shorter)}."

    idle = left_out(listing, "with no effect on the result")
    canceled = left_out(listing, "as geometry that cancels once any masks are moved")
    sources = [read_lines(text[step.line - 1].split("# ")[1]) for step in shorter]
    by_line = {step.line: step for step in original}
    assert sorted(sum(sources, idle + canceled)) == list(by_line)
    assert canceled in ([], [step.line for step in original if step.move])
    corrections = [lines for step, lines in zip(shorter, sources) if not step.move]
    assert corrections == fused_lines(original, *size)

    rest = [step for step in original if step.line not in idle]
    assert apply(rest, scan) == apply(original, scan)

    before, after = footprints(original, *size), footprints(shorter, *size)
    for previous, step, lines in zip([None, *shorter], shorter, sources):
        if step.move:
            assert step is shorter[0] and lines == [each.line for each in original if each.move]
            continue

        assert all(before[line] == after[step.line] for line in lines)
        strengths = set(after[step.line].values())
        assert strengths != {0} and (step.mask is None) == (strengths == {1})
        if step.mask and step.mask.feather:
            check_soft_step(step, [by_line[line] for line in lines], previous)

        if len(lines) > 1:
            assert step.words[0] == "lookup"
        elif by_line[lines[0]].words[0] not in ("lookup", "grayscale"):
            assert as_values(step.words) == as_values(by_line[lines[0]].words)

        for pixel in scan[0]:
            expected = pixel
            for line in lines:
                expected = by_line[line].change(expected)
            assert step.change(pixel) == expected


def check(recipe, scan):
    size = len(scan[0]), len(scan)
    scan_file = any_netpbm(scan)
    save("scan", scan_file)
    save("long", recipe.encode())
    listing = fuse("shorten", "long", *size).decode()
    save("short", listing.encode())

    _, original = read_recipe(recipe)
    named_size, shorter = read_recipe(listing)
    expected = apply(original, scan)
    assert named_size == size
    assert apply(shorter, scan) == expected
    assert fuse("apply", "long", "scan") == ppm(expected)
    assert fuse("apply", "short", "scan") == ppm(expected)
    check_plain(fuse("apply", "long", "scan", "--plain").decode(), expected)
    check_notes(listing, original, shorter, scan)

    heading = f"scan: both recipes make the same {len(expected[0])} x {len(expected)} pixels\n"
    printed, table = fuse("compare", "long", "scan").decode().split(f"\n{heading}")
    assert printed == listing
    check_table(table, work(original, *size), work(shorter, *size))
    with open("scan", "rb") as file:
        assert file.read() == scan_file


def check_album():
    """Each size's recipe is printed once and used for its own scans, and the total adds up."""
    recipe, sizes = random_recipe(9, 9), rng.choices([(9, 9), (9, 40), (40, 9), (31, 37)], k=5)
    save("long", recipe.encode())
    for at, size in enumerate(sizes):
        save(f"scan{at}", ppm(random_scan(*size)))

    output = fuse("compare", "long", *(f"scan{at}" for at in range(5))).decode()
    listings = {size: fuse("shorten", "long", *size).decode() for size in sizes}
    assert all(output.count(listing) == 1 for listing in listings.values()), recipe

    longs = [work(read_recipe(recipe)[1], *size) for size in sizes]
    shorts = [work(read_recipe(listings[size])[1], *size) for size in sizes]
    for counts in longs, shorts:
        counts.append({title: sum(each[title] for each in counts) for title in counts[0]})

    tables = re.split(r"(?m)^(?:scan\d: .*|Total for 5 of 5 scans)\n", output)[1:]
    assert len(tables) == 6, recipe
    for table, long, short in zip(tables, longs, shorts):
        check_table(table, long, short)


def cases():
    every_level = [[(v, 255 - v, v * 37 % 256) for v in range(256)]]
    for tone in HARSH_TONES:
        yield tone, every_level
        yield f"{tone}\ninvert on green", every_level

    near_grays = [[(v, v ^ 1, v) for v in range(256)], [(v, v, v) for v in range(256)]]
    for weights in HARSH_WEIGHTS:
        yield f"mix {weights}  0 1 0  {weights}", near_grays

    for _ in range(900):
        size = rng.randint(1, 14), rng.randint(1, 14)
        yield random_recipe(*size), random_scan(*size)

    for _ in range(80):
        yield random_stain(), random_scan(8, 6)

    for _ in range(250):
        yield random_passes(), random_scan(9, 8)


for recipe, scan in cases():
    try:
        check(recipe, scan)
    except Exception:
        print(f"This recipe failed on a scan of {len(scan[0])} x {len(scan)}:\n{recipe}")
        raise

for _ in range(10):
    check_album()
