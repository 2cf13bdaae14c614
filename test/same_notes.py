#!/usr/bin/env python3
"""Holds the owner's charts with --same-notes to the owner's sizes, and tries large ones with that key."""
from program import chart_in, expect_refused, round_trip_with_base, run

sampler = chart_in("v1-base-keyed.stc", 0x795E_0D3E)
corrected = chart_in("v5-corrected.stc", 0x3C81_8546, sampler)
heart = chart_in("v5-heart.stc", 0xC9DE_89C8, sampler)
key = sampler[sampler.index(b"\n\n"):]
quilt = chart_in("v2-slips.stc", 0x3D44_D472)[:-1] + key
enlarged = chart_in("v6-slips.stc", 0x1C7D_122A, quilt)

for name, chart, base, most in (
    ("corrected", corrected, sampler, 100),
    ("heart", heart, sampler, 80),
    ("a new quilt", quilt, heart, 4_785 - 430),
    ("an enlarged quilt", enlarged, quilt, 2_717 - 450),
):
    usual = round_trip_with_base(name, chart, base)
    packed = round_trip_with_base(f"{name}, less its key", chart, base, "--same-notes")
    assert len(packed) <= most and len(packed) < len(usual)
    lines = run("explain -", packed, base).stdout.splitlines()
    assert lines[3] == b"takes its notes from the base"

    base_size = lines[2].removeprefix(b"needs a base of ")
    expect_refused(run("unpack - -", packed, check=False), 1, b"130 by 64" if base == sampler else base_size)
    for other in (base.replace(b"374 dark gold", b"374 dark teal"), base.replace(b"\n", b"\r\n"), base[:-len(key)]):
        expect_refused(run("unpack - -", packed, other, check=False), 1, b"different notes")

rekeyed = heart.replace(b"374 dark gold", b"374 dark teal")
packed = round_trip_with_base("rekeyed", rekeyed, sampler, "--same-notes")
assert packed == run("pack - -", rekeyed, sampler).stdout
assert run("unpack - -", packed).stdout == rekeyed
