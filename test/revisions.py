#!/usr/bin/env python3
"""Packs each kind of revision of several kinds of chart, with the old chart as its base."""
import os
import random

from cooperative import block_quilt, picture
from program import round_trip_with_base, run, size_with_base
from quilts import (
    beside, bordered, centered, corrected, cut, motif, noise, overlaid, pieced, quilt, sprigs, text, tiled, tiles,
    turned,
)

rng = random.Random(1)


def new_colorway(rows):
    """Turned, with four new threads, in a border."""
    rows = [row.translate(str.maketrans(".xo#", "ÀÉÎÕ")) for row in turned(rows, rng.randrange(1, 8))]
    return bordered(rows, 20, "-")


def rearranged(rows, side, count):
    """Count by count of the chart's blocks, each used once and turned any way."""
    corners = range(0, len(rows) - side + 1, side)
    blocks = [cut(rows, x, y, side) for y in corners for x in corners]
    picks = [turned(block, rng.randrange(8)) for block in rng.sample(blocks, count * count)]
    return [row for k in range(count) for row in beside(*picks[k * count:][:count])]


def motley(side):
    """No two adjacent stitches are alike."""
    both = zip(noise(side, rng.random(), "xo#+*"), noise(side, rng.random(), "%@/=S"))
    return ["".join(pair[(x + y) % 2][x] for x in range(side)) for y, pair in enumerate(both)]


# These are the owner's limits, which were for 81 blocks of 60 by 60.
for side in (300, 540, 900):
    count = side // 60
    blocks = [centered(motif(56, 56, rng), 60, 60) for _ in range(12)]
    for kind, old in (
        ("blocks", pieced(blocks, count, rng, recolors=True)),
        ("blocks with slips", corrected(pieced(blocks, count, rng), side * side // 1000, rng)),
        ("motley blocks", pieced([motley(60) for _ in range(6)], count, rng, recolors=True)),
        ("a picture", picture(side, 1)[:side]),
        ("sprigs", sprigs(side, 1, 10, 5)),
    ):
        name = f"{kind}, {side} a side"
        assert size_with_base(f"{name}, corrected", corrected(old, 20, rng), old) <= 300
        assert size_with_base(f"{name}, bordered", new_colorway(old), old) <= 900
        assert size_with_base(f"{name}, rearranged", rearranged(old, 60, count), old) <= 1_300 * count * count // 81
        assert size_with_base(f"{name}, a cushion", rearranged(old, 60, 2), old) <= 500

# A chart in over 255 threads is never large, and nor is a narrow one. Listing the threads takes 650 bytes.
many = ["".join(chr(0x1000 + rng.randrange(300)) for _ in range(520)) for _ in range(520)]
assert size_with_base("300 threads, turned", turned(many, 6), many) < 750
ribbon = [row[:5] for row in noise(40, 1, "abc")] + [row[:5] for row in noise(2000, 2, "abc")]
assert size_with_base("a ribbon, corrected", corrected(ribbon, 20, rng), ribbon) <= 300

# A new block takes about 350 bytes by itself, and as departures it would take 3,000.
old = quilt(1000, 1, block=60)
patched = overlaid(old, motif(60, 60, rng), 400, 500)
assert size_with_base("one new block", patched, old) < 700
assert size_with_base("one new row", old[:500] + ["o" * 1000] + old[500:], old) < 150

# A small base can serve a large chart, which still makes its own copies.
unit = noise(16, 1, "abcde")
assert size_with_base("wallpaper from its unit", tiled(unit, 960), unit) < 100
half_new = text(old[:500] + quilt(1000, 2, block=60)[500:])
files = set()
for cores in ("1", "3", "4"):
    os.environ["STET_CORES"] = cores
    files.add(round_trip_with_base("half of another quilt", half_new, text(old)))
[packed] = files
listed = run("explain -", packed, text(old)).stdout
assert b" from base row " in listed and b" from row " in listed

# A chart doesn't come to need a base that has nothing to do with it.
for name, rows, other in (
    ("quilts", quilt(600, 1), quilt(600, 2)),
    ("small quilts", quilt(300, 1), quilt(600, 2)),
    ("block quilts", block_quilt(600, 1, 12, 40), block_quilt(600, 2, 12, 40)),
    ("noise", noise(600, 1, "abcd"), noise(600, 2, "abcd")),
    ("lookalike tiles", tiles(600, 1), tiles(600, 5)),
    ("sprigs", sprigs(2000, 1, 10, 4), sprigs(2000, 2, 10, 4)),
):
    assert round_trip_with_base(f"unrelated {name}", text(rows), text(other))[3] <= 2
