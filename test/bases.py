#!/usr/bin/env python3
"""Holds the owner's charts with a base to the owner's sizes. samples/ has each as it was first packed."""
from program import chart_in, expect_refused, round_trip_with_base, run

quilt = chart_in("v2-base-quilt.stc", 0xB202_14F2)
for name, checksum, most in (
    ("corrected", 0x5F54_9379, 300),
    ("bordered", 0x3386_7923, 900),
    ("rearranged", 0x2B48_562C, 1_300),
    ("cushion", 0x574E_9692, 500),
):
    assert len(round_trip_with_base(name, chart_in(f"v3-{name}.stc", checksum, quilt), quilt)) <= most

sampler = chart_in("v1-base-sampler.stc", 0x24EA_E5E3)
runner = chart_in("v3-runner.stc", 0x0466_786A, sampler)
packed = round_trip_with_base("runner", runner, sampler)
assert len(packed) <= 200

lines = run("explain -", packed, sampler).stdout.splitlines()
assert lines[1].startswith(b"100% copied") and lines[2] == b"needs a base of 130 by 64"
assert b" from base row 3 column 3, " in lines[3]

saved = "\ufeff".encode() + sampler.replace(b"\n", b"\r\n") + b"\r\nbegun in May\r\n"
assert run("unpack - -", packed, saved).stdout == runner

# Nothing copies the last stitch.
stray = sampler[:-2] + b"x\n"
expect_refused(run("unpack - -", packed, stray, check=False), 1, b"130 by 64")
expect_refused(run("unpack - -", packed, check=False), 1, b"130 by 64")
expect_refused(run("unpack - base.txt", packed, sampler, check=False), 2, b"overwrite")
expect_refused(run("pack - -", runner, b"xo.\nxo\n", check=False), 1, b"base")
