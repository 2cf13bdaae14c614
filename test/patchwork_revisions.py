#!/usr/bin/env python3
"""A patchwork has to be found in its base, whatever its squares and threads, and wherever it was cut."""
import random

from program import size_with_base
from quilts import beside, bordered, corrected, cut, overlaid, patchwork, pieced, quilt, tiled, turned

rng = random.Random(1)


def with_a_new_color(rows):
    return [row.replace("a", "z") for row in rows]


def check_each_side(length):
    for side in (*range(1, 13), 16, 24, 32, 40, 64, 100):
        # The seams are on the chart's own grid, just off it, or anywhere.
        for shift in (0, 1, rng.randrange(side)):
            threads = "abcdefghijklmnopqrstuvwxy"[:rng.choice((2, 3, 5, 12, 25))]
            old = cut(patchwork(length // side + 2, side, rng.random(), threads), shift, shift, length)
            name = f"squares of {side} in {len(threads)} threads, {length} a side from {shift}"
            assert size_with_base(f"{name}, corrected", corrected(old, 5, rng), old) <= 100
            assert size_with_base(f"{name}, recolored", with_a_new_color(old), old) <= 100

            # It takes four rectangles to go around a square, and a few dozen squares can't pay for those.
            left, top = (side * rng.randrange(1, length // side) - shift for _ in range(2))
            patched = overlaid(old, ["z" * side] * side, left, top)
            if side <= 40:
                assert size_with_base(f"{name}, with a new square", patched, old) <= 150

            piece = cut(old, rng.randrange(length // 3), rng.randrange(length // 3), 2 * length // 3)
            assert size_with_base(f"{name}, a piece", piece, old) <= 100
            assert size_with_base(f"{name}, a new piece", with_a_new_color(turned(piece, rng.randrange(8))), old) <= 100
            assert size_with_base(f"{name}, trimmed", old[rng.randrange(1, 9):], old) <= 100
            assert size_with_base(f"{name}, turned", turned(old, rng.randrange(1, 8)), old) <= 100
            assert size_with_base(f"{name}, bordered", bordered(old, rng.randrange(1, 30)), old) <= 200

            # A few wide strips cost less than a rectangle, so rule 3 forbids copying them.
            strips = turned(old[:1] * length, rng.randrange(8))
            if side <= 16:
                assert size_with_base(f"{name}, as strips", with_a_new_color(strips), strips) <= 100


def uneven(rows):
    """Each stitch becomes a patch, as wide as its column and as high as its row happen to be."""
    for _ in range(2):
        rows = turned([row for row in rows for _ in range(rng.randrange(4, 20))], 4)
    return rows


if __name__ == "__main__":
    check_each_side(600)

    for kind, old in (
        ("uneven patches", uneven(patchwork(70, 1))),
        ("one block all over", tiled(patchwork(10, 8), 720)),
        ("three blocks", pieced([patchwork(6, 8, seed) for seed in range(3)], 15, rng)),
        ("patchwork beside motifs", beside(patchwork(60, 8), quilt(480, 1)) * 2),
    ):
        # Listing the threads takes a byte for each.
        most = 88 + len(set("".join(old)))
        for way in range(8):
            piece = turned(cut(old, rng.randrange(100), rng.randrange(100), 600), way)
            assert size_with_base(f"a piece of {kind}", piece, old) <= most

    # So few of these squares share a thread that only their colors tell them apart.
    charms = patchwork(75, 8, threads=[chr(0x100 + k) for k in range(250)])
    assert size_with_base("a piece of a charm quilt", turned(cut(charms, 13, 27, 560), 5), charms) <= 450
