#!/usr/bin/env python3
"""Packs the slowest charts that we know of, at the largest size. Set PROGRAM to the built program."""
import pathlib
import sys

sys.path.insert(0, str(pathlib.Path(__file__).resolve().parent.parent / "test"))
from program import round_trip
from quilts import noise, on_ground, patchwork, plaid, sprigs, tiles


def checkered(rows, others):
    """Takes its stitches from each in turn. If they share no thread, no two adjacent ones are alike."""
    mixed = [bytearray(row.encode()) for row in rows]
    for y, other in enumerate(others):
        mixed[y][y % 2::2] = other[y % 2::2].encode()
    return [row.decode() for row in mixed]


round_trip("noise", noise(8192, 1, "abcdefghijklmnop"))
round_trip("motley noise", checkered(noise(8192, 1, "abcdefgh"), noise(8192, 2, "ijklmnop")))
lookalikes = tiles(8192, 1)
round_trip("lookalike tiles", lookalikes)
round_trip("motley tiles", checkered(lookalikes, [row.replace(".", "a").replace("x", "b") for row in lookalikes]))
for threads in ("ab", "abcdefghijkl"):
    round_trip(f"fine patchwork in {len(threads)} threads", patchwork(4096, 2, threads=threads))
round_trip("a plaid", plaid(8192, patchwork(1200, 7)[0]))
for side in (1, 2):
    checked = on_ground(sprigs(8192, 1, 10, 4), lambda x, y: "ab"[(x // side + y // side) % 2])
    round_trip(f"sprigs on checks of {side}", checked)
round_trip("one column", ["x"] * (1 << 26))
round_trip("one row", ["xo." * ((1 << 26) // 3)])
