#!/usr/bin/env python3
"""Motifs have to be copied whatever is around them. This draws designs, and settings for them."""
import random

from program import round_trip
from quilts import bordered, centered, quilt, sprigs

SIDE = 840


def any_design(rng):
    """Small motifs on bare ground. With no copies, they take about three times the room."""
    seed = rng.randrange(1000)
    return quilt(SIDE, seed) if rng.random() < 0.3 else sprigs(SIDE, seed, rng.randrange(18, 30), rng.randrange(8, 16))


def in_an_outline(rows, rng):
    return bordered(rows, rng.randrange(1, 6), "-")


def after_an_odd_stitch(rows, rng):
    return [rng.choice("xo#") + rows[0][1:]] + rows[1:]


def in_frames(rows, rng):
    """Up to three, in the design's own threads. One may have far more stitches than the ground."""
    for thread in rng.sample("xo#", rng.randrange(1, 4)):
        rows = bordered(rows, rng.choice((1, 2, 10, 400)), thread)
    return rows


def on_patchwork(rows, rng):
    patch = rng.randrange(100, 300)
    grounds = [rng.choices(".-_~", k=SIDE // patch + 1) for _ in range(SIDE // patch + 1)]
    return [
        "".join(row[x:x + patch].replace(".", grounds[y // patch][x // patch]) for x in range(0, SIDE, patch))
        for y, row in enumerate(rows)
    ]


def in_a_margin(rows, rng):
    return centered(rows, rng.randrange(SIDE, 4000), rng.randrange(SIDE, 4000))


def stacked(rows, others, rng):
    return rng.choice((rows + others, others + rows))


def by_diamonds(rows, rng):
    """These are full of corners, and yet cost almost nothing."""
    band, middle = rng.randrange(3, 8), rng.randrange(SIDE)
    diamonds = [
        "".join(".-"[(abs(x - middle) + abs(y - middle)) // band % 2] for x in range(SIDE)) for y in range(SIDE)
    ]
    return stacked(rows, diamonds, rng)


# Each setting has the most that a design may add to it, as a multiple of the design's own size.
OUTLINES = [
    (after_an_odd_stitch, 1.02),
    (in_an_outline, 1.15),
    (in_frames, 1.2),
]

# Version 2 pays a little for each copy on any ground but one.
SETTINGS = OUTLINES + [
    (on_patchwork, 1.6),
    (in_a_margin, 1.3),
    (by_diamonds, 1.2),
]


def check(design, settings, seed):
    alone = round_trip(f"design {seed}", design)
    for setting, most in settings:
        empty = round_trip(f"nothing {setting.__name__}", setting(["." * SIDE] * SIDE, random.Random(seed)))
        name = f"design {seed} {setting.__name__}"
        added = round_trip(name, setting(design, random.Random(seed))) - empty
        assert added < most * alone, f"{name} takes {added:,} bytes, and {alone:,} alone"


for seed in range(6):
    check(any_design(random.Random(seed)), SETTINGS, seed)

# The smaller the motifs, the more their ground matters.
for size in range(8, 16):
    check(sprigs(SIDE, size, size, random.Random(size).randrange(4, 30)), OUTLINES, size)
