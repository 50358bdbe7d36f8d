#!/usr/bin/env python3
"""Holds the built program, $PROGRAM, to all its time limits.

Most count processor time, which a busy machine changes less. A `timeout` is by the clock.
"""
import os
import random
import resource
import subprocess

rng = random.Random(1)


def timed(command, lines, *arguments, timeout=30):
    """Runs a command on a recipe, and returns the seconds that it took and what it printed."""
    with open("recipe", "w") as file:
        file.write("\n".join(lines))
    start = resource.getrusage(resource.RUSAGE_CHILDREN).ru_utime
    words = [os.environ["PROGRAM"], command, "recipe", *map(str, arguments)]
    output = subprocess.check_output(words, timeout=timeout)
    return resource.getrusage(resource.RUSAGE_CHILDREN).ru_utime - start, output


def save_scan(name, width, height):
    with open(name, "wb") as file:
        file.write(f"P6 {width} {height} 255\n".encode() + rng.randbytes(3 * width * height))


def check_as_quick_as_lookup(tone, mask, scan):
    """Each gets its best of three runs."""
    lone, lookup = (
        min(timed("apply", [f"{change} {mask}", "table t 255..0"], scan)[0] for _ in range(3))
        for change in (tone, "lookup t")
    )
    assert lone < 1.5 * lookup + 0.03, f"{tone[:40]} {mask}: {lone:.2f} s against {lookup:.2f} s"


def check_large_scan():
    save_scan("large", 6000, 4000)
    check_as_quick_as_lookup("gamma 1.2", "", "large")

    # This takes about 2 seconds. Trying each of the 1,001 ellipses would take far longer.
    vignette = "gain 0.7 outside ellipse 0 0 6000 4000 feather 1000"
    _, repaired = timed("apply", [vignette], "large", timeout=20)
    assert len(repaired) == 17 + 6000 * 4000 * 3


def check_lone_tones():
    save_scan("scan", 2000, 1500)
    tones = ["brightness 9", "gain 1.1", "contrast 1.1", "gamma 0.8", "levels 9 240", "invert"]
    tones.append("curve " + " ".join(f"{v}:{v * 97 % 256}" for v in range(256)))
    masks = ["", "inside ellipse 50 50 1900 1400", "outside rect 500 500 900 600 feather 40"]
    for tone in tones:
        for mask in masks:
            only = rng.choice(["", "", " on red", " on green", " on blue"])
            check_as_quick_as_lookup(tone + only, mask, "scan")


def check_album():
    """This recipe is slow to shorten, as each gamma needs its own table, and quick to apply."""
    gammas = [f"gamma {units / 10_000}" for units in range(5_000, 35_000)]
    save_scan("one", 1, 1)
    save_scan("two", 2, 1)
    pair, _ = timed("compare", gammas, "one", "two")
    album, _ = timed("compare", gammas, *["one"] * 8, *["two"] * 8)
    assert album < 3 * pair, f"16 scans of two sizes: {album:.2f} s against {pair:.2f} s for 2"


def dust_repairs(count, change):
    """A repair for each of some spots. They're on a grid, where only their frames overlap."""
    places = (divmod(n, 200) for n in range(count))
    return [f"{change} inside ellipse {x * 26 + y % 2 * 13} {y * 15} 18 18" for y, x in places]


def check_separate_spots():
    two_passes = dust_repairs(2000, "gamma 1.2") + dust_repairs(2000, "gain 1.1 on red")
    _, listing = timed("shorten", two_passes, 6000, 4000, timeout=2)
    assert b"Shortened from 4,000 steps to 2,000." in listing
    assert b"# lines 2000, 4000\n" in listing

    # This takes a fraction of a second, as long as a spot's first repair doesn't look for another.
    _, listing = timed("shorten", dust_repairs(50_000, "gain 1.1"), 6000, 4000, timeout=2)
    assert b"Shortened from 50,000 steps to 50,000." in listing


def check_passes(spots, *passes):
    """Each pass gives the tone change for the nth spot. Returns how many steps are left."""
    lines = [f"{tone(n)} inside {spot}" for tone in passes for n, spot in enumerate(spots)]
    seconds, listing = timed("shorten", lines, 6000, 4000)
    assert seconds < 2, f"{seconds:.1f} s for '{lines[0]}' to '{lines[-1]}'"
    return listing.count(b" inside ")


def always(tone):
    return lambda _: tone


SCRATCH = [f"ellipse {2 * n} 0 6 6" for n in range(2000)]
STREAKS = [f"rect {6 * n} 0 1 4000" for n in range(1000)]
STREAKS += [f"rect 0 {4 * n} 6000 1" for n in range(1000)]
PILE = [f"rect {x} {y} 500 500" for x in range(50) for y in range(40)]
PATCH = [f"ellipse {n % 300} {n // 300} 30 30" for n in rng.sample(range(300 * 300), 2000)]

LIGHTEN, CAP_BLUE = always("gamma 1.2"), always("curve 0:0 240:240 on blue")


def check_overlaps():
    assert check_passes(SCRATCH, LIGHTEN, CAP_BLUE) == 2000
    assert check_passes(STREAKS, LIGHTEN, CAP_BLUE) == 2000
    assert check_passes(PILE, always("brightness 1"), always("brightness 1")) == 2000
    assert check_passes(PATCH, LIGHTEN, always("gamma 1.2 on red")) == 2000


def drawn(*tones):
    return lambda _: rng.choice(tones)


def check_any_overlaps():
    """Tries each layout with passes that hold each other back, commute, cancel or all differ."""
    layouts = [
        SCRATCH, STREAKS, PILE, PATCH,
        rng.sample(SCRATCH, len(SCRATCH)),
        [spot.replace("rect", "ellipse") for spot in PILE],
        [f"{spot} feather {rng.choice([0, 0, 3])}" for spot in PATCH],
    ]
    for spots in layouts:
        check_passes(spots, lambda n: f"gamma {(11_000 + n) / 10_000}", CAP_BLUE)
        check_passes(spots, *[lambda _: f"brightness {rng.randint(1, 99)}"] * 2)
        check_passes(spots, always("gain 1.1 on red"), always("gamma 0.9 on blue"))
        check_passes(spots, *[drawn("invert", "invert on blue")] * 2)
        check_passes(spots, *[drawn("gamma 1.2", "gain 0", "gain 1", "levels 0 200 on red")] * 2)


check_large_scan()
check_lone_tones()
check_album()
check_separate_spots()
check_overlaps()
check_any_overlaps()
