#!/usr/bin/env python3
"""Times a corrected king-size quilt, and packs the slowest pairs of charts that we know of, at the
largest size. Set PROGRAM to the built program, and run this on an idle machine."""
import os
import pathlib
import random
import subprocess
import sys
import tempfile
import time

sys.path.insert(0, str(pathlib.Path(__file__).resolve().parent.parent / "test"))
from cooperative import block_quilt
from program import round_trip_with_base
from quilts import corrected, noise, overlaid, patchwork, quilt, sprigs, text, tiles, turned

PROGRAM = os.environ["PROGRAM"] = os.path.abspath(os.environ["PROGRAM"])
rng = random.Random(1)


def seconds(*arguments):
    started = time.monotonic()
    subprocess.run([PROGRAM, *arguments], stdout=subprocess.DEVNULL, check=True)
    return time.monotonic() - started


with tempfile.TemporaryDirectory() as folder:
    os.chdir(folder)
    for name, old in (
        ("a quilt", quilt(2000, 3, block=60, motif_count=30)),
        ("small blocks", block_quilt(2000, 1, 12, 40)[:2000]),
        ("sprigs", sprigs(2000, 1, 10, 4)),
        *((f"patchwork in squares of {side}", patchwork(2000 // side, side)) for side in (2, 3, 4, 8, 40)),
    ):
        new = text(corrected(old, 20, rng))
        pathlib.Path("new.txt").write_bytes(new)
        pathlib.Path("new.stc").write_bytes(round_trip_with_base(f"{name}, corrected", new, text(old)))
        for command, file in (("pack", "new.txt"), ("pack --same-notes", "new.txt"), ("unpack", "new.stc")):
            median = sorted(seconds(*command.split(), "--base", "base.txt", file, "-") for _ in range(5))[2]
            print(f"  {command} takes {median * 1000:.0f} ms")
            assert median < 0.25

    old = patchwork(500, 4)
    pathlib.Path("new.txt").write_bytes(text(overlaid(old, ["zzzz"] * 4, 800, 1000)))
    pathlib.Path("base.txt").write_bytes(text(old))
    median = sorted(seconds("pack", "--base", "base.txt", "new.txt", "-") for _ in range(5))[2]
    print(f"a patchwork with one new square takes {median * 1000:.0f} ms")
    assert median < 0.25

    speckled = noise(8192, 1, "abcdefghijklmnop")
    column = ["x", "o", "."] * ((1 << 26) // 3)
    for name, rows, old in (
        ("turned noise", turned(speckled, 5), speckled),
        ("unrelated noise", speckled, noise(8192, 2, "abcdefghijklmnop")),
        ("unrelated tiles", tiles(8192, 1), tiles(8192, 5)),
        ("unrelated quilts", quilt(8192, 1, 100, 40), quilt(8192, 2, 100, 40)),
        ("the same blocks", block_quilt(8192, 1, 12, 40), block_quilt(8000, 1, 12, 40)),
        ("unrelated patchwork", patchwork(4096, 2), patchwork(4096, 2, 2)),
        ("turned patchwork", turned(patchwork(1024, 8)[3:], 5), patchwork(1024, 8)),
        ("a corner of the base", [row[:100] for row in speckled[-100:]], speckled),
        ("one column from one row", column, ["".join(column)]),
    ):
        round_trip_with_base(name, text(rows), text(old))
