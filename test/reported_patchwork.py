#!/usr/bin/env python3
"""Holds the owner's patchwork to the owner's sizes. These are the very charts that were reported."""
from quilts import expect_refused, patchwork, round_trip_with_base, run, text

for count, side in ((64, 8), (250, 8), (125, 16), (50, 40)):
    old = text(patchwork(count, side))
    for change, new in (("one stitch", b"z" + old[1:]), ("one color", old.replace(b"a", b"z"))):
        packed = round_trip_with_base(f"{count} squares of {side}, with {change} changed", new, old)
        assert len(packed) <= 100
        expect_refused(run("unpack", packed, check=False), 1, f"{count * side} by {count * side}".encode())
