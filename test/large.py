#!/usr/bin/env python3
"""Packs charts of real size, and the largest that's allowed, with the built program."""
import os
import random

from cooperative import block_quilt, charts
from program import expect_refused, round_trip, run
from quilts import centered, noise, overlaid, quilt, sprigs, text, tiled, tiles, turned

# From neighbors alone this takes about 165,000 bytes, and xz needs 241,000.
assert round_trip("a king-size quilt", quilt(2000, 3, block=60, motif_count=30)) < 20_000

# Noise in 16 threads holds 500,000 bytes, and the choice of tiles 7,813.
assert round_trip("noise", noise(1000, 1, "abcdefghijklmnop")) < 515_000
assert round_trip("lookalike tiles", tiles(1000, 1)) < 9_000

# None of these may take more than it did in version 1, or depend on the number of cores.
for (name, rows), old_size in zip(charts(), (51_965, 38_384, 42_763, 564_929)):
    assert round_trip(name, rows) <= old_size
    files = set()
    for cores in ("1", "3", "4"):
        os.environ["STET_CORES"] = cores
        files.add(run("pack - -", text(rows)).stdout)
    assert len(files) == 1

    # Version 1 would take fifty times as long.
    assert files.pop()[3] == 2

# In version 1 these three took 46,901, 72,945 and 32,902 bytes.
for cells_per_slip, most in ((100, 44_500), (50, 84_000)):
    rows = block_quilt(1200, 1, 12, 60, motif_count=20, cells_per_slip=cells_per_slip)
    assert round_trip(f"one slip in {cells_per_slip}", rows) < most
assert round_trip("slips on bare ground", quilt(1200, 1, 60, 20, slips_per_million=10_000)) < 35_500

# In version 1 these took 19,990, 13,581, 8,927 and 4,852.
for size, gap, most in ((7, 4, 25_500), (10, 4, 18_200), (14, 4, 11_500), (10, 20, 4_000)):
    assert round_trip(f"sprigs of {size}, {gap} apart", sprigs(800, 1, size, gap)) < most

# These sprigs take about 5,000 bytes if they're copied, and 15,000 if they aren't.
field = sprigs(840, 1, 20, 10)
assert round_trip("sprigs after an odd first stitch", ["Z" + field[0][1:]] + field[1:]) < 6_700
for side in (1000, 2000):
    assert round_trip(f"sprigs in a chart of {side}", centered(field, side, side)) < 6_000

# The tiles alone take 6,000 bytes.
assert round_trip("sprigs below lookalike tiles", tiles(840, 1) + field) < 14_000

# This noise holds 2,375,000 bytes. A chart this long has its model counted on a sample.
banner = [row for seed in range(38) for row in noise(500, seed, "abcd")]
assert round_trip("a long banner in a margin", centered(banner, 1000, 20_000)) < 2_450_000

# The first repeat is nearly the whole chart, and there has to be work left to find the second.
assert round_trip("wallpaper", tiled(noise(16, 1, "abcde"), 2000)) < 400

# The sample that estimates this chart's cost falls on its speckled edge, and so it's far too high.
# Copying the ground would take 8,179 bytes and not 7,222, since each slip is then two departures.
# The first ground counts as checked, so it takes the second to try version 2.
for seed, version in ((1, 1), (2, 2)):
    rng = random.Random(1)
    ground = [bytearray(row[:990].encode()) for row in tiled(noise(3, seed, ".x"), 1000)]
    for _ in range(1500):
        ground[rng.randrange(1000)][rng.randrange(990)] = ord("o")
    edged = [row.decode() + edge[:10] for row, edge in zip(ground, noise(1000, 1, "abcdefgh"))]
    packed = run("pack - -", text(edged)).stdout
    assert packed[3] == version and b"by 0 rectangles\n" in run("explain -", packed).stdout

# A motif of 576 stitches in three threads holds 114 bytes, and here it's the only thing to find.
speckled, motif = noise(2000, 1, "abcde"), noise(24, 2, "abc")
for left, top, way in ((100, 100, 0), (1500, 1800, 5)):
    speckled = overlaid(speckled, turned(motif, way), left, top)
packed = run("pack - -", text(speckled)).stdout
assert b"by 1 rectangle\n" in run("explain -", packed).stdout

largest = quilt(8192, 1, block=100, motif_count=40)
assert round_trip("the largest quilt", largest) < 170_000

refused = run("pack - -", text(largest + largest[:1]), check=False)
expect_refused(refused, 1, b"more than 67108864 stitches")
