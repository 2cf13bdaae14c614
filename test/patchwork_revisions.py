#!/usr/bin/env python3
"""A patchwork has to be found in its base, whatever its squares and threads, and wherever it was cut."""
import random

from quilts import corrected, patchwork, round_trip_with_base, text, turned

rng = random.Random(1)


def size(name, rows, old_rows):
    return len(round_trip_with_base(name, text(rows), text(old_rows)))


def cut(rows, left, top, length):
    return [row[left:left + length] for row in rows[top:top + length]]


def with_a_new_color(rows):
    return [row.replace("a", "z") for row in rows]


for side in (*range(1, 13), 16, 24, 32, 40, 64, 100):
    for length in (300, 600):
        # The seams are on the chart's own grid, just off it, or anywhere.
        for shift in (0, 1, rng.randrange(side)):
            threads = "abcdefghijklmnopqrstuvwxy"[:rng.choice((2, 3, 5, 12, 25))]
            old = cut(patchwork(length // side + 2, side, rng.random(), threads), shift, shift, length)
            name = f"squares of {side} in {len(threads)} threads, {length} a side from {shift}"
            assert size(f"{name}, corrected", corrected(old, 5, rng), old) <= 100
            assert size(f"{name}, recolored", with_a_new_color(old), old) <= 100

            # A few wide strips cost less than a rectangle, so rule 3 forbids copying them.
            strips = turned(old[:1] * length, rng.randrange(8))
            if side <= 16:
                assert size(f"{name}, as strips", with_a_new_color(strips), strips) <= 100
