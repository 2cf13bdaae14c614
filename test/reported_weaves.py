#!/usr/bin/env python3
"""Holds the owner's plaid and checked ground to the owner's sizes. These are the very charts that were reported."""
import random

from program import round_trip
from quilts import on_ground, pieced, plaid, sprig

rng = random.Random(1)
sett = "".join(rng.choice("abcdef") * rng.randint(2, 14) for _ in range(400))
for side, most in ((720, 4_000), (2000, 16_000)):
    assert round_trip(f"a plaid of {side}", plaid(side, sett)) <= most

for count, most in ((18, 4_000), (50, 17_186 * 3 // 2)):
    rng = random.Random(2)
    rows = pieced([sprig(40, rng) for _ in range(4)], count, rng)
    assert round_trip(f"{count * count} sprigs on checks", on_ground(rows, lambda x, y: "ab"[(x + y) % 2])) <= most
