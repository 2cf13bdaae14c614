#!/usr/bin/env python3
"""Packs charts of real size, and the largest that's allowed, with the built program."""
from quilts import noise, quilt, round_trip, run, text, tiles

# From neighbors alone this takes about 165,000 bytes, and xz needs 241,000.
assert round_trip("a king-size quilt", quilt(2000, 3, block=60, motif_count=30)) < 20_000

# Noise in 16 threads holds 500,000 bytes, and the choice of tiles 7,813.
assert round_trip("noise", noise(1000, 1, "abcdefghijklmnop")) < 515_000
assert round_trip("lookalike tiles", tiles(1000, 1)) < 9_000

largest = quilt(8192, 1, block=100, motif_count=40)
assert round_trip("the largest quilt", largest) < 170_000

refused = run("pack", text(largest + largest[:1]), check=False)
assert refused.returncode == 1 and b"more than 67108864 stitches" in refused.stderr, refused.stderr
