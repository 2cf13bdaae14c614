"""Runs the built program, $PROGRAM, for the scripts."""
import os
import pathlib
import subprocess
import time
import zlib

from quilts import text

SAMPLES = pathlib.Path(__file__).resolve().parent.parent / "samples"


def run(command, data, base=None, check=True):
    """Runs a command such as "pack - -" on that input. The text of any base is saved as base.txt."""
    arguments = [os.environ["PROGRAM"], *command.split()]
    if base is not None:
        pathlib.Path("base.txt").write_bytes(base)
        arguments += ["--base", "base.txt"]
    return subprocess.run(arguments, input=data, capture_output=True, check=check)


def expect_refused(result, code, words):
    assert (result.returncode, result.stdout) == (code, b"") and words in result.stderr, result


def round_trip(name, rows):
    """Packs and unpacks the chart, and returns the packed size."""
    original = text(rows)
    started = time.monotonic()
    packed = run("pack - -", original).stdout
    seconds = time.monotonic() - started
    assert run("unpack - -", packed).stdout == original, f"{name} didn't come back"
    print(f"{name}: {len(original):,} bytes packed to {len(packed):,} in {seconds:.1f} s")
    return len(packed)


def round_trip_with_base(name, original, base, switches=""):
    """Packs and unpacks one text with another as its base, and returns the packed file."""
    started = time.monotonic()
    packed = run(f"pack {switches} - -", original, base).stdout
    seconds = time.monotonic() - started
    assert run("unpack - -", packed, base).stdout == original, f"{name} didn't come back"
    alone = run("pack - -", original).stdout
    print(f"{name}: {len(packed):,} bytes with its base and {len(alone):,} without, in {seconds:.1f} s")
    assert packed == alone or len(packed) < len(alone), f"{name} gained nothing by needing a base"
    return packed


def size_with_base(name, rows, old_rows):
    """Packs and unpacks one chart with another as its base, and returns the packed size."""
    return len(round_trip_with_base(name, text(rows), text(old_rows)))


def chart_in(name, checksum, base=None):
    """Returns the text of the chart in one of samples/'s files."""
    chart = run("unpack - -", (SAMPLES / name).read_bytes(), base).stdout
    assert zlib.crc32(chart) == checksum, f"{name} gave another chart"
    return chart
