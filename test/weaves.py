#!/usr/bin/env python3
"""A plaid, or motifs on checked ground, mustn't cost more for being large, whatever the weave or the checks."""
import random

from program import round_trip, size_with_base
from quilts import centered, corrected, on_ground, pieced, plaid, sprig, sprigs

# A chart of this side is large, and half of it isn't.
SIDE = 720

rng = random.Random(1)


def check(name, rows):
    halves = sum(round_trip(f"half of {name}", half) for half in (rows[:SIDE // 2], rows[SIDE // 2:]))
    assert round_trip(name, rows) <= 1.1 * halves, f"the halves of {name} take {halves:,} bytes"


def any_sett():
    threads = "abcdefghijklmnop"[:rng.choice((2, 3, 6, 16))]
    narrowest, widest = rng.choice(((1, 4), (2, 14), (10, 60)))
    return "".join(rng.choice(threads) * rng.randint(narrowest, widest) for _ in range(SIDE))


WEAVES = {
    "plain weave": lambda x, y: (x + y) % 2,
    "basket weave": lambda x, y: (x // 2 + y // 2) % 2,
    "2/1 twill": lambda x, y: (x + y) % 3 < 2,
    "2/2 twill": lambda x, y: (x + y) % 4 < 2,
    "3/1 twill": lambda x, y: (x - y) % 4 < 3,
    "3/3 twill": lambda x, y: (x + y) % 6 < 3,
    "4/4 twill": lambda x, y: (x - y) % 8 < 4,
    "satin": lambda x, y: (x + 2 * y) % 5,
    "herringbone": lambda x, y: (y + (x if x // 12 % 2 else -x)) % 4 < 2,
}

for name, weave in WEAVES.items():
    check(name, plaid(SIDE, any_sett(), weave))
    check(f"{name} with slips", corrected(plaid(SIDE, any_sett(), weave), 200, rng))

check("a plaid in a margin", centered(plaid(300, any_sett()), SIDE, SIDE))

for side in (1, 2, 3, 4, 5, 8, 10, 16):
    for name, thread_at in (
        ("checks", lambda x, y: "ab"[(x // side + y // side) % 2]),
        ("gingham", lambda x, y: "abc"[x // side % 2 + y // side % 2]),
    ):
        scattered = pieced([sprig(40, rng) for _ in range(4)], SIDE // 40, rng, recolors=rng.random() < 0.5)
        check(f"sprigs on {name} of {side}", on_ground(scattered, thread_at))
        check(f"close sprigs on {name} of {side}", on_ground(sprigs(SIDE, side, 18, 5), thread_at))

# A base still helps, and what it doesn't have is packed as it would be alone.
old, other = (plaid(SIDE, any_sett()) for _ in range(2))
assert size_with_base("a corrected plaid", corrected(old, 5, rng), old) <= 100
alone = round_trip("another plaid", other)
assert size_with_base("both plaids", other + old, old) <= 1.2 * alone + 100
