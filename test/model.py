#!/usr/bin/env python3
"""Compares the built program, $PROGRAM, with a slow model of the steps as README.md defines them.

It covers what the proofs leave out: reading the text, each step's arithmetic, and the files.
"""
import math
import os
import random
import subprocess
from fractions import Fraction

rng = random.Random(1)
CHANNELS = ["red", "green", "blue"]


def level(exact):
    return max(0, min(255, math.floor(exact + Fraction(1, 2))))


def decimal(low, high):
    return f"{rng.uniform(low, high):.{rng.choice([1, 1, 2, 4])}f}"


def columns(rows):
    return [list(column) for column in zip(*rows)]


TURNS = {
    "turn right": lambda rows: columns(rows[::-1]),
    "turn left": lambda rows: columns(rows)[::-1],
    "turn half": lambda rows: [row[::-1] for row in rows[::-1]],
    "flip horizontal": lambda rows: [row[::-1] for row in rows],
    "flip vertical": lambda rows: rows[::-1],
    "flip diagonal": columns,
    "flip antidiagonal": lambda rows: columns(rows[::-1])[::-1],
}


def random_tone():
    """Returns a tone change's text, and its unrounded answer for a level."""
    shift, factor = rng.randint(-60, 60), decimal(0.4, 1.8)
    black, white = rng.randint(0, 60), rng.randint(180, 255)
    inputs = sorted(rng.sample(range(256), rng.randint(2, 5)))
    knots = [(x, rng.randrange(256)) for x in inputs]

    def curve(v):
        for (x0, y0), (x1, y1) in zip(knots, knots[1:]):
            if x0 <= v <= x1:
                return y0 + Fraction((v - x0) * (y1 - y0), x1 - x0)
        return knots[0][1] if v < inputs[0] else knots[-1][1]

    return rng.choice([
        (f"brightness {shift}", lambda v: v + shift),
        (f"gain {factor}", lambda v: v * Fraction(factor)),
        (f"contrast {factor}", lambda v: (v - 128) * Fraction(factor) + 128),
        (f"gamma {factor}", lambda v: 255 * (v / 255) ** (1 / float(factor))),
        (f"levels {black} {white}", lambda v: Fraction((v - black) * 255, white - black)),
        ("curve " + " ".join(f"{x}:{y}" for x, y in knots), curve),
        ("invert", lambda v: 255 - v),
    ])


def random_change():
    """Returns a tone change's or a mix's text, and what it does to a pixel."""
    if rng.random() < 0.2:
        weights = [decimal(-0.3, 0.9) for _ in range(9)]
        return "mix " + " ".join(weights), lambda pixel: [
            level(sum(Fraction(w) * v for w, v in zip(weights[at:], pixel))) for at in (0, 3, 6)
        ]

    text, tone = random_tone()
    only = rng.choice([None, None, None] + CHANNELS)
    return text + (f" on {only}" if only else ""), lambda pixel: [
        level(tone(v)) if only in (None, name) else v for name, v in zip(CHANNELS, pixel)
    ]


def random_mask():
    """Returns a mask's text, and its test of a position."""
    if rng.random() < 0.5:
        return "", lambda x, y: True

    side, outline = rng.choice(["inside", "outside"]), rng.choice(["rect", "ellipse"])
    left, top = rng.randint(-4, 8), rng.randint(-4, 8)
    width, height = rng.randint(1, 14), rng.randint(1, 14)

    def covers(x, y):
        across = (x + Fraction(1, 2) - left) / Fraction(width, 2) - 1
        down = (y + Fraction(1, 2) - top) / Fraction(height, 2) - 1
        reach = max(abs(across), abs(down)) if outline == "rect" else across**2 + down**2
        return (reach <= 1) == (side == "inside")

    return f" {side} {outline} {left} {top} {width} {height}", covers


def random_recipe(rows):
    """Returns a recipe's text, and what it makes of the rows."""
    lines, (mask, covers) = [], random_mask()
    for _ in range(rng.randint(0, 20)):
        kind = rng.random()
        if kind < 0.2:
            lines.append(rng.choice(list(TURNS)))
            rows = TURNS[lines[-1]](rows)
        elif kind < 0.3:
            left, top = rng.randint(0, len(rows[0]) // 3), rng.randint(0, len(rows) // 3)
            width = max(1, len(rows[0]) - left - rng.randint(0, 2))
            height = max(1, len(rows) - top - rng.randint(0, 2))
            lines.append(f"crop {left} {top} {width} {height}")
            rows = [row[left:left + width] for row in rows[top:top + height]]
        else:
            if rng.random() < 0.6:
                mask, covers = random_mask()
            text, change = random_change()
            lines.append(text + mask)
            rows = [
                [change(pixel) if covers(x, y) else pixel for x, pixel in enumerate(row)]
                for y, row in enumerate(rows)
            ]

    return "\n".join(lines).encode(), rows


def ppm(rows):
    header = f"P6\n{len(rows[0])} {len(rows)}\n255\n".encode()
    return header + bytes(v for row in rows for pixel in row for v in pixel)


def save(name, contents):
    with open(name, "wb") as file:
        file.write(contents)


def fuse(*arguments):
    return subprocess.check_output([os.environ["PROGRAM"], *map(str, arguments)])


for _ in range(300):
    width, height = rng.randint(1, 14), rng.randint(1, 14)
    scan = [[[rng.randrange(256) for _ in CHANNELS] for _ in range(width)] for _ in range(height)]
    recipe, expected = random_recipe(scan)
    save("scan.ppm", ppm(scan))
    save("long", recipe)
    save("short", fuse("shorten", "long", width, height))
    assert fuse("apply", "long", "scan.ppm") == ppm(expected), recipe
    assert fuse("apply", "short", "scan.ppm") == ppm(expected), recipe
    assert b"both recipes make the same" in fuse("compare", "long", "scan.ppm"), recipe
