#!/usr/bin/env python3
"""Packs the largest chart that's allowed, with a base of the same size."""
import random

from program import expect_refused, round_trip_with_base, run
from quilts import corrected, quilt, text

old = quilt(8192, 1, block=100, motif_count=40)
new = text(corrected(old, 20, random.Random(1)))
assert len(round_trip_with_base("the largest quilt, corrected", new, text(old))) <= 300

# With the last row's line ending, these are the longest notes that are allowed.
notes = b"\n" + random.Random(1).randbytes((1 << 20) - 2)
assert len(round_trip_with_base("with the longest notes", new + notes, text(old) + notes, "--same-notes")) <= 300

refused = run("pack - -", b"x", text(old + old[:1]), check=False)
expect_refused(refused, 1, b"base isn't a chart: the chart has more than 67108864")
