#!/usr/bin/env python3
"""Holds the owner's charts to the owner's sizes.

The patchwork and the weaves are drawn here, just as they were reported. samples/ has the others, each
as an earlier release packed it.
"""
import random

from program import chart_in, expect_refused, round_trip, round_trip_with_base, run
from quilts import bordered, centered, cut, on_ground, patchwork, pieced, plaid, sprig, text, tiled, turned


def rows_in(name, checksum):
    return chart_in(name, checksum).decode().splitlines()


def check_motifs():
    outlined = rows_in("v2-outlined.stc", 0x6075_DAA4)
    bare = centered([row[1:-1] for row in outlined[1:-1]], 524, 524)
    assert round_trip("sprigs with no outline", bare) <= 4_400
    assert round_trip("sprigs in an outline", outlined) <= 4_400
    assert round_trip("sprigs with its first stitch", ["#" + bare[0][1:]] + bare[1:]) <= 4_400

    # The picture alone takes 5,255 bytes, and the blocks alone 2,137.
    assert round_trip("a medallion", rows_in("v2-medallion.stc", 0x7324_4705)) <= 8_500

    # One of each block takes 817 bytes in the first of these, and 1,185 in the second.
    assert round_trip("169 blocks of diamonds", rows_in("v2-diamonds.stc", 0xA4C3_D2BF)) <= 3_000
    assert round_trip("16 speckled blocks", rows_in("v1-speckled.stc", 0xC31B_1B82)) <= 2_200


def check_patchwork():
    for count, side in ((64, 8), (250, 8), (125, 16), (50, 40)):
        old = text(patchwork(count, side))
        for change, new in (("one stitch", b"z" + old[1:]), ("one color", old.replace(b"a", b"z"))):
            packed = round_trip_with_base(f"{count} squares of {side}, with {change} changed", new, old)
            assert len(packed) <= 100
            expect_refused(run("unpack - -", packed, check=False), 1, f"{count * side} by {count * side}".encode())

    fine, king_size, middling = patchwork(150, 4), patchwork(500, 4), patchwork(75, 8)
    for name, new, old, most in (
        ("a cushion", cut(fine, 100, 100, 200), fine, 100),
        ("without its top row", king_size[1:], king_size, 100),
        ("mirrored", turned(patchwork(64, 8), 1), patchwork(64, 8), 100),
        ("in a border", bordered(middling, 10), middling, 200),
    ):
        packed = round_trip_with_base(name, text(new), text(old))
        assert len(packed) <= most
        expect_refused(run("unpack - -", packed, check=False), 1, f"{len(old)} by {len(old)}".encode())

    for count in (8, 25):
        assert round_trip(f"one block, {count * count} times", tiled(patchwork(10, 8), 80 * count)) <= 600


def check_weaves():
    rng = random.Random(1)
    sett = "".join(rng.choice("abcdef") * rng.randint(2, 14) for _ in range(400))
    for side, most in ((720, 4_000), (2000, 16_000)):
        assert round_trip(f"a plaid of {side}", plaid(side, sett)) <= most

    for count, most in ((18, 4_000), (50, 17_186 * 3 // 2)):
        rng = random.Random(2)
        rows = pieced([sprig(40, rng) for _ in range(4)], count, rng)
        assert round_trip(f"{count * count} sprigs on checks", on_ground(rows, lambda x, y: "ab"[(x + y) % 2])) <= most


def check_bases():
    quilt = chart_in("v2-base-quilt.stc", 0xB202_14F2)
    for name, checksum, most in (
        ("corrected", 0x5F54_9379, 300),
        ("bordered", 0x3386_7923, 900),
        ("rearranged", 0x2B48_562C, 1_300),
        ("cushion", 0x574E_9692, 500),
    ):
        assert len(round_trip_with_base(name, chart_in(f"v3-{name}.stc", checksum, quilt), quilt)) <= most

    sampler = chart_in("v1-base-sampler.stc", 0x24EA_E5E3)
    runner = chart_in("v3-runner.stc", 0x0466_786A, sampler)
    packed = round_trip_with_base("runner", runner, sampler)
    assert len(packed) <= 200

    lines = run("explain -", packed, sampler).stdout.splitlines()
    assert lines[1].startswith(b"100% copied") and lines[2] == b"needs a base of 130 by 64"
    assert b" from base row 3 column 3, " in lines[3]

    saved = "\ufeff".encode() + sampler.replace(b"\n", b"\r\n") + b"\r\nbegun in May\r\n"
    assert run("unpack - -", packed, saved).stdout == runner

    # Nothing copies the last stitch.
    stray = sampler[:-2] + b"x\n"
    expect_refused(run("unpack - -", packed, stray, check=False), 1, b"130 by 64")
    expect_refused(run("unpack - -", packed, check=False), 1, b"130 by 64")
    expect_refused(run("unpack - base.txt", packed, sampler, check=False), 2, b"overwrite")
    expect_refused(run("pack - -", runner, b"xo.\nxo\n", check=False), 1, b"base")


def check_same_notes():
    """This also tries two large charts with the owner's key."""
    sampler = chart_in("v1-base-keyed.stc", 0x795E_0D3E)
    corrected = chart_in("v5-corrected.stc", 0x3C81_8546, sampler)
    heart = chart_in("v5-heart.stc", 0xC9DE_89C8, sampler)
    key = sampler[sampler.index(b"\n\n"):]
    quilt = chart_in("v2-slips.stc", 0x3D44_D472)[:-1] + key
    enlarged = chart_in("v6-slips.stc", 0x1C7D_122A, quilt)

    for name, chart, base, most in (
        ("corrected", corrected, sampler, 100),
        ("heart", heart, sampler, 80),
        ("a new quilt", quilt, heart, 4_785 - 430),
        ("an enlarged quilt", enlarged, quilt, 2_717 - 450),
    ):
        usual = round_trip_with_base(name, chart, base)
        packed = round_trip_with_base(f"{name}, less its key", chart, base, "--same-notes")
        assert len(packed) <= most and len(packed) < len(usual)
        lines = run("explain -", packed, base).stdout.splitlines()
        assert lines[3] == b"takes its notes from the base"

        base_size = lines[2].removeprefix(b"needs a base of ")
        expect_refused(run("unpack - -", packed, check=False), 1, b"130 by 64" if base == sampler else base_size)
        for other in (base.replace(b"374 dark gold", b"374 dark teal"), base.replace(b"\n", b"\r\n"), base[:-len(key)]):
            expect_refused(run("unpack - -", packed, other, check=False), 1, b"different notes")

    rekeyed = heart.replace(b"374 dark gold", b"374 dark teal")
    packed = round_trip_with_base("rekeyed", rekeyed, sampler, "--same-notes")
    assert packed == run("pack - -", rekeyed, sampler).stdout
    assert run("unpack - -", packed).stdout == rekeyed


check_motifs()
check_patchwork()
check_weaves()
check_bases()
check_same_notes()
