#!/usr/bin/env python3
"""Holds the owner's charts to the owner's sizes. samples/ has each as an earlier release packed it."""
from program import chart_in, round_trip
from quilts import centered


def rows_in(name, checksum):
    return chart_in(name, checksum).decode().splitlines()


outlined = rows_in("v2-outlined.stc", 0x6075_DAA4)
bare = centered([row[1:-1] for row in outlined[1:-1]], 524, 524)
assert round_trip("sprigs with no outline", bare) <= 4_400
assert round_trip("sprigs in an outline", outlined) <= 4_400
assert round_trip("sprigs with its first stitch", ["#" + bare[0][1:]] + bare[1:]) <= 4_400

# The picture alone takes 5,255 bytes, and the blocks alone 2,137.
assert round_trip("a medallion", rows_in("v2-medallion.stc", 0x7324_4705)) <= 8_500

# One of each block takes 817 bytes in the first of these, and 1,185 in the second.
assert round_trip("169 blocks of diamonds", rows_in("v2-diamonds.stc", 0xA4C3_D2BF)) <= 3_000
assert round_trip("16 speckled blocks", rows_in("v1-speckled.stc", 0xC31B_1B82)) <= 2_200
