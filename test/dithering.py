#!/usr/bin/env python3
"""A picture and the repeats around it have to take about the room together that they do apart."""
import math
import random

from program import round_trip
from quilts import centered, motif, overlaid, pieced, quilt, sprigs

SIDE, PICTURE_SIDE = 650, 450


def bayer(side):
    if side == 1:
        return [[0]]
    half = bayer(side // 2)
    return [[4 * level + step for step in steps for level in row] for steps in ((0, 2), (3, 1)) for row in half]


SCREENS = {
    "2 by 2": bayer(2),
    "3 by 3": [[0, 7, 3], [6, 5, 2], [4, 1, 8]],
    "4 by 4": bayer(4),
    "8 by 8": bayer(8),
    "dotted": [[12, 5, 6, 13], [4, 0, 1, 7], [11, 3, 2, 8], [15, 10, 9, 14]],
}


def dithered(screen, rng):
    """Hills and hollows, gentle or steep, in a few shades or many."""
    shades, scale, period = rng.randrange(4, 20), rng.randrange(20, 60), len(screen)
    waves = [(rng.uniform(-1, 1) / scale, rng.uniform(-1, 1) / scale, rng.uniform(0, 6.3)) for _ in range(4)]

    def stitch(x, y):
        height = 0.5 + sum(math.sin(a * x + b * y + phase) for a, b, phase in waves) / 8
        return chr(ord("a") + int(height * (shades - 1) + screen[y % period][x % period] / period**2))

    return ["".join(stitch(x, y) for x in range(PICTURE_SIDE)) for y in range(PICTURE_SIDE)]


def with_middle(rows, middle):
    edge = (SIDE - PICTURE_SIDE) // 2
    return overlaid(rows, middle, edge, edge)


for seed, (screen_name, screen) in enumerate(SCREENS.items()):
    rng = random.Random(seed)
    surrounds = {
        "blocks": pieced([motif(50, 50, rng) for _ in range(4)], SIDE // 50, rng),
        "a quilt": quilt(SIDE, seed),
        "sprigs": sprigs(SIDE, seed, 18, 7),
    }
    for surround_name, surround in surrounds.items():
        name, picture = f"{screen_name} dithering in {surround_name}", dithered(screen, rng)
        apart = round_trip("a picture", centered(picture, SIDE, SIDE))
        apart += round_trip(surround_name, with_middle(surround, ["." * PICTURE_SIDE] * PICTURE_SIDE))
        together = round_trip(name, with_middle(surround, picture))

        # This is what the owner allows the medallion. The two parts have to share one model.
        assert together < 1.15 * apart, f"{name} takes {together:,} bytes, and {apart:,} apart"
