#!/usr/bin/env python3
"""Packs the slowest charts that we know of, at the largest size. Set PROGRAM to the built program."""
import pathlib
import sys

sys.path.insert(0, str(pathlib.Path(__file__).resolve().parent.parent / "test"))
from quilts import noise, round_trip, tiles

round_trip("noise", noise(8192, 1, "abcdefghijklmnop"))
round_trip("lookalike tiles", tiles(8192, 1))
round_trip("one column", ["x"] * (1 << 26))
round_trip("one row", ["xo." * ((1 << 26) // 3)])
