#!/usr/bin/env python3
"""Compares the built program, $PROGRAM, with the slow model in reference.py, on random recipes.

It covers what the proofs leave out: the text that's read and printed, and the files.
"""
import os
import random
import subprocess

from reference import CHANNELS, TURNS, apply, read_recipe

rng = random.Random(1)


def decimal(low, high):
    return f"{rng.uniform(low, high):.{rng.choice([1, 1, 2, 4])}f}"


def random_tone():
    factor = decimal(0.4, 1.8)
    inputs = sorted(rng.sample(range(256), rng.randint(2, 5)))
    return rng.choice([
        f"brightness {rng.randint(-60, 60)}",
        f"gain {factor}",
        f"contrast {factor}",
        f"gamma {factor}",
        f"levels {rng.randint(0, 60)} {rng.randint(180, 255)}",
        "curve " + " ".join(f"{x}:{rng.randrange(256)}" for x in inputs),
        "invert",
    ])


def random_change():
    if rng.random() < 0.2:
        return "mix " + " ".join(decimal(-0.3, 0.9) for _ in range(9))
    return random_tone() + rng.choice(["", "", ""] + [f" on {name}" for name in CHANNELS])


def random_mask():
    if rng.random() < 0.5:
        return ""

    side, outline = rng.choice(["inside", "outside"]), rng.choice(["rect", "ellipse"])
    left, top = rng.randint(-4, 8), rng.randint(-4, 8)
    width, height = rng.randint(1, 14), rng.randint(1, 14)
    return f" {side} {outline} {left} {top} {width} {height}"


def random_recipe(width, height):
    lines, mask = [], random_mask()
    for _ in range(rng.randint(0, 20)):
        kind = rng.random()
        if kind < 0.2:
            lines.append(rng.choice(list(TURNS)))
        elif kind < 0.3:
            left, top = rng.randint(0, width // 3), rng.randint(0, height // 3)
            width = max(1, width - left - rng.randint(0, 2))
            height = max(1, height - top - rng.randint(0, 2))
            lines.append(f"crop {left} {top} {width} {height}")
        else:
            if rng.random() < 0.6:
                mask = random_mask()
            lines.append(random_change() + mask)

        if lines[-1].endswith(("left", "right", "diagonal")):
            width, height = height, width

    return "\n".join(lines)


def random_scan(width, height):
    return [
        [tuple(rng.randrange(256) for _ in CHANNELS) for _ in range(width)] for _ in range(height)
    ]


def ppm(rows):
    header = f"P6\n{len(rows[0])} {len(rows)}\n255\n".encode()
    return header + bytes(v for row in rows for pixel in row for v in pixel)


def save(name, contents):
    with open(name, "wb") as file:
        file.write(contents)


def fuse(*arguments):
    return subprocess.check_output([os.environ["PROGRAM"], *map(str, arguments)])


def check(recipe, scan):
    size = len(scan[0]), len(scan)
    save("scan", ppm(scan))
    save("long", recipe.encode())
    listing = fuse("shorten", "long", *size).decode()
    save("short", listing.encode())

    _, original = read_recipe(recipe)
    named_size, shorter = read_recipe(listing)
    expected = apply(original, scan)
    assert named_size == size
    assert apply(shorter, scan) == expected
    assert fuse("apply", "long", "scan") == ppm(expected)
    assert fuse("apply", "short", "scan") == ppm(expected)
    assert b"both recipes make the same" in fuse("compare", "long", "scan")


for _ in range(300):
    size = rng.randint(1, 14), rng.randint(1, 14)
    recipe = random_recipe(*size)
    try:
        check(recipe, random_scan(*size))
    except Exception:
        print(f"This recipe failed on a scan of {size}:\n{recipe}")
        raise
