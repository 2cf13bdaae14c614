#!/usr/bin/env python3
"""Patchwork that's repeated has to be found, whatever its squares and threads, and wherever it was cut."""
import random

from program import round_trip, size_with_base
from quilts import MOST_PER_BLOCK, THREADS, beside, centered, corrected, noise, patchwork, pieced, quilt, tiled, turned

rng = random.Random(1)

for side in (*range(2, 13), 16, 24, 32, 40):
    for length in (480, max(640, 30 * side)):
        threads = THREADS[:rng.choice((2, 3, 5, 11))]
        name = f"squares of {side} in {len(threads)} threads, {length} a side"
        block = patchwork(10, side, rng.random(), threads)
        for left, top in ((0, 0), (rng.randrange(10 * side), rng.randrange(10 * side))):
            assert round_trip(f"{name}, tiled from {left}, {top}", tiled(block, length, left, top)) <= 600

        # A slip is a departure where it is, and another where it's copied.
        assert round_trip(f"{name}, with slips", corrected(tiled(block, length), 20, rng)) <= 600 + 20 * 6

        half = patchwork(length // side, side, rng.random(), threads)[:length // 2]
        once = round_trip(f"{name}, half", half + ["." * len(half[0])] * len(half))
        assert round_trip(f"{name}, twice over", half + turned(half, rng.randrange(4))) <= 1.05 * once + 30

        blocks = [patchwork(6 if len(threads) > 3 else 10, side, rng.random(), threads) for _ in range(3)]
        count = length // len(blocks[0])
        width = 3 * len(blocks[0])
        originals = round_trip(f"{name}, one of each", centered(beside(*blocks), max(width, length), length))
        for recolors in (False, True):
            size = round_trip(f"{name}, pieced" + ", recolored" * recolors, pieced(blocks, count, rng, recolors))

            # A block that's turned in the same rows as its original can be copied only in part.
            assert size <= 2 * originals + count * count * MOST_PER_BLOCK[recolors]

patches, motifs = tiled(patchwork(10, 8), 640), quilt(640, 1)
apart = round_trip("motifs", motifs) + 600
assert round_trip("patchwork beside motifs", beside(patches, motifs)) <= 1.15 * apart

# The repeats have to be kept when the rest of the chart comes from a base.
speckles = noise(640, 1, "xo")
assert size_with_base("patchwork beside its base", beside(patches, speckles), speckles) <= 600
