#!/usr/bin/env python3
"""Times packing and unpacking test/cooperative.py's charts, from file to file. Name the programs to compare."""
import os
import pathlib
import statistics
import subprocess
import sys
import tempfile
import time

sys.path.insert(0, str(pathlib.Path(__file__).resolve().parent.parent / "test"))
from cooperative import charts
from quilts import text


def milliseconds(*command):
    """Repeats the command for a second, and returns its median time."""
    times = []
    while sum(times) < 1:
        started = time.monotonic()
        subprocess.run(command, check=True)
        times.append(time.monotonic() - started)
    return statistics.median(times) * 1000


load = charts()
with tempfile.TemporaryDirectory() as folder:
    chart, packed, restored = (pathlib.Path(folder, name) for name in ("chart", "packed", "restored"))
    for program in sys.argv[1:]:
        total = 0
        for name, rows in load:
            chart.write_bytes(text(rows))
            os.sync()
            packing = milliseconds(program, "pack", chart, packed)
            unpacking = milliseconds(program, "unpack", packed, restored)
            assert restored.read_bytes() == text(rows), f"{name} didn't come back"
            size = packed.stat().st_size
            print(f"{name:16} {size:9,} bytes, pack {packing:7.1f} ms, unpack {unpacking:6.1f} ms")
            total += packing + unpacking
        print(f"{program}: {total:.1f} ms in all")
