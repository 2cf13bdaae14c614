#!/usr/bin/env python3
"""Holds the owner's patchwork to the owner's sizes. These are the very charts that were reported."""
from program import expect_refused, round_trip, round_trip_with_base, run
from quilts import bordered, cut, patchwork, text, tiled, turned

for count, side in ((64, 8), (250, 8), (125, 16), (50, 40)):
    old = text(patchwork(count, side))
    for change, new in (("one stitch", b"z" + old[1:]), ("one color", old.replace(b"a", b"z"))):
        packed = round_trip_with_base(f"{count} squares of {side}, with {change} changed", new, old)
        assert len(packed) <= 100
        expect_refused(run("unpack - -", packed, check=False), 1, f"{count * side} by {count * side}".encode())

fine, king_size, middling = patchwork(150, 4), patchwork(500, 4), patchwork(75, 8)
for name, new, old, most in (
    ("a cushion", cut(fine, 100, 100, 200), fine, 100),
    ("without its top row", king_size[1:], king_size, 100),
    ("mirrored", turned(patchwork(64, 8), 1), patchwork(64, 8), 100),
    ("in a border", bordered(middling, 10), middling, 200),
):
    packed = round_trip_with_base(name, text(new), text(old))
    assert len(packed) <= most
    expect_refused(run("unpack - -", packed, check=False), 1, f"{len(old)} by {len(old)}".encode())

for count in (8, 25):
    assert round_trip(f"one block, {count * count} times", tiled(patchwork(10, 8), 80 * count)) <= 600
