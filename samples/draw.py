"""Draws the charts that the packed samples hold, as NAME.txt in the current folder.

Their text is too large to keep, so src/old_files.tests has its size and checksum. Never pack a sample
again: each stands for files that members already have. The v1 files were packed before version 2
existed, and the others by the first release that had their version. The owner's own charts aren't
drawn here: test/owners_charts.py has their checksums. The base of v4-slips is the chart of v2-slips.
v6-slips is that pair again, each with the owner's key as its notes.
"""
import pathlib
import random
import sys

sys.path.insert(0, str(pathlib.Path(__file__).resolve().parent.parent / "test"))
from cooperative import block_quilt, picture
from quilts import noise, quilt, text, turned


def speckled(width, height, threads, speckles):
    """Stripes and stray stitches, in symbols of every length, as a Windows program would save them."""
    rng = random.Random(threads)
    symbols = [chr((0x21, 0x100, 0x2500, 0x1F300)[n % 4 if n < 300 else 3] + n // 4) for n in range(threads)]
    cells = [[symbols[(x // 23 + y // 41) % threads] for x in range(width)] for y in range(height)]
    for n in range(speckles):
        cells[rng.randrange(height)][rng.randrange(width)] = symbols[n % threads]
    rows = "\r\n".join("".join(row) for row in cells)
    return ("\ufeff" + rows + "\r\n\r\n").encode() + bytes(range(256))


def framed(rows, side):
    """The rows, with bare ground to their right and below."""
    return [row.ljust(side, ".") for row in rows] + ["." * side] * (side - len(rows))


charts = {
    "v1-one-stitch": b"x",
    "v1-ribbon": text(row[:3] for row in noise(300, 1, "..xo")),
    "v1-many-threads": speckled(60, 50, 290, 400),
    "v1-slips": text(quilt(260, 1, block=26, motif_count=4, slips_per_million=5000)),
    "v1-large": text(framed(block_quilt(170, 2, 12, 20)[:170], 512)),
    "v2-blank": text(framed([], 512)),
    "v2-most-threads": speckled(523, 517, 255, 1500),
    "v2-slips": text(quilt(530, 2, block=40, motif_count=4, slips_per_million=4000)),
    "v2-picture": text(framed(picture(190, 3)[:190], 513)),
    "v2-bands": speckled(64, 4100, 9, 12_000),
    "v2-wallpaper": text([row * 40 for row in noise(13, 1, "abcde")] * 40),
}

old_rows = [row.replace("x", "♥") for row in turned(charts["v2-slips"].decode().splitlines(), 5)[:200]]
charts["v4-slips"] = text(framed(old_rows + quilt(530, 3, motif_count=2), 800))

for name, chart in charts.items():
    pathlib.Path(f"{name}.txt").write_bytes(chart)
