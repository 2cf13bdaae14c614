#!/usr/bin/env python3
"""Blocks have to be found even if no two adjacent stitches are alike, in a chart of either size."""
import random

from program import round_trip
from quilts import MOST_PER_BLOCK, THREADS, beside, centered, motif, pieced


def speckles(side, rng):
    threads, rows = THREADS[:rng.randrange(3, 12)], [" " * side]
    for _ in range(side):
        row = ""
        for above in rows[-1]:
            row += rng.choice([thread for thread in threads if thread not in (above, row[-1:])])
        rows.append(row)
    return rows[1:]


def ever_changing(length, rng):
    threads, line = THREADS[:rng.randrange(4, 12)], ""
    for _ in range(length):
        line += rng.choice(threads.replace(line[-1:], ""))
    return line


def slants(side, rng):
    """Diagonal stripes, whose every square is the same further along."""
    stripes = ever_changing(2 * side, rng)
    return [stripes[y:y + side] for y in range(side)]


def diamonds(side, rng):
    """Rings that are one stitch wide. If the side is even, their points are two."""
    rings = ever_changing(side, rng)
    from_middle = [abs(2 * k - side + 1) // 2 for k in range(side)]
    return ["".join(rings[x + y] for x in from_middle) for y in from_middle]


def checks(side, rng):
    """Blots and their ground, each worked as a checkerboard of its own two threads."""
    return [
        "".join(THREADS[2 * ".xo#".index(thread) + (x + y) % 2] for x, thread in enumerate(row))
        for y, row in enumerate(motif(side, side, rng))
    ]


for draw in (speckles, diamonds, slants, checks):
    for side in (16, 21, 30, 41, 64):
        rng = random.Random(side)
        blocks = [draw(side, rng) for _ in range(4)]
        one_of_each = beside(*blocks)
        for count, originals in ((200 // side + 1, one_of_each), (512 // side + 1, centered(one_of_each, 512, 512))):
            least = round_trip(f"one of each of {draw.__name__}", originals)
            for recolors in (False, True):
                name = f"{count * count} blocks of {draw.__name__}, {side} a side" + ", recolored" * recolors
                size = round_trip(name, pieced(blocks, count, rng, recolors))

                # A block that's turned in the same rows as its original can be copied only in part.
                most = 3 * least // 2 + count * count * MOST_PER_BLOCK[recolors]
                assert size < most, f"{name}: {size:,} bytes, not under {most:,}"
