"""Draws a cooperative's charts: king-size quilts, and pictures with few repeats."""
import math
import random

from quilts import turned

SYMBOLS = ".xo#+*%@/=SZabcdefghijklmnpqrstuvwyzABCDEFGHIJKLMNOPQRTUVWXY0123456789"


def blots(side, threads, rng):
    """Ragged blots on plain ground."""
    cells = [[threads[0]] * side for _ in range(side)]
    for _ in range(side * side // 45):
        x, y, thread = rng.randrange(side), rng.randrange(side), rng.choice(threads[1:])
        for _ in range(rng.randrange(8, 50)):
            cells[y][x] = thread
            x = min(max(x + rng.choice((-1, 0, 1)), 0), side - 1)
            y = min(max(y + rng.choice((-1, 0, 1)), 0), side - 1)
    return ["".join(row) for row in cells]


def shapes(side, threads, rng):
    """Discs, diamonds and boxes, so that many small squares look alike."""
    cells = [[threads[0]] * side for _ in range(side)]
    for _ in range(side // 3):
        cx, cy, radius = rng.randrange(side), rng.randrange(side), rng.randrange(2, side // 5)
        distance = rng.choice((math.hypot, max, lambda a, b: a + b))
        thread = rng.choice(threads[1:])
        for y in range(max(cy - radius, 0), min(cy + radius + 1, side)):
            for x in range(max(cx - radius, 0), min(cx + radius + 1, side)):
                if distance(abs(x - cx), abs(y - cy)) <= radius:
                    cells[y][x] = thread
    return ["".join(row) for row in cells]


def block_quilt(side, seed, thread_count, block, styles=(blots, shapes), motif_count=30, cells_per_slip=1000):
    """A border around blocks of motifs, turned and often recolored, with slips."""
    rng = random.Random(seed)
    threads = SYMBOLS[:thread_count]
    cells = [bytearray(b"." * side) for _ in range(side)]

    def stamp(rows, left, top):
        for y, row in enumerate(rows):
            cells[top + y][left:left + len(row)] = row.encode()

    def motif(size):
        return rng.choice(styles)(size, rng.sample(threads, rng.randrange(3, 8)), rng)

    border = 24
    strip = [(row * (side // border))[:side - 2 * border] for row in motif(border)]
    stamp(strip, border, 0)
    stamp(turned(strip, 3), border, side - border)
    stamp(turned(strip, 6), 0, border)
    stamp(turned(strip, 5), side - border, border)

    motifs = [motif(block) for _ in range(motif_count)]
    margin = border + (side - 2 * border) % block // 2
    corners = range(margin, side - border - block + 1, block)
    for top in corners:
        for left in corners:
            rows = turned(rng.choice(motifs), rng.randrange(8))
            if rng.random() < 0.6:
                table = str.maketrans(threads, "".join(rng.sample(threads, thread_count)))
                rows = [row.translate(table) for row in rows]
            stamp(rows, left, top)

    for _ in range(side * side // cells_per_slip):
        cells[rng.randrange(side)][rng.randrange(side)] = ord(rng.choice(threads))
    return [row.decode() for row in cells] + key(threads, rng)


def picture(side, seed):
    """Patches in 60 threads. Each is shaded along a ramp of six, smoothly or not, or is speckled."""
    rng = random.Random(seed)
    threads = SYMBOLS[:60]
    patch = 200
    patches = [
        [(rng.randrange(4), threads[6 * rng.randrange(10):][:6], rng.uniform(0, 6.3)) for _ in range(50)]
        for _ in range(50)
    ]

    def stitch(x, y):
        row = int(y + 50 + 45 * math.sin(x / 83)) // patch
        kind, ramp, phase = patches[row][int(x + 50 + 45 * math.sin(y / 67)) // patch]
        shade = 2.5 + 1.2 * math.sin(x / 41 + phase) + 1.2 * math.sin(y / 53 + 2 * phase)
        if kind == 0:
            return rng.choice(ramp[:3 + int(phase) % 4])
        if kind == 1:
            return ramp[int(shade + rng.random())]
        if kind == 2 and rng.random() < 0.12:
            return rng.choice(threads)
        return ramp[round(shade)]

    return ["".join(stitch(x, y) for x in range(side)) for y in range(side)] + key(threads, rng)


def key(threads, rng):
    return [""] + [f"{symbol} DMC {rng.randrange(150, 3900)}" for symbol in threads]


def charts():
    """Returns the load, as pairs of a name and a chart."""
    return [
        ("small blocks", block_quilt(2000, 1, 12, 40)),
        ("middling blocks", block_quilt(2000, 2, 24, 67)),
        ("large blocks", block_quilt(2000, 3, 40, 100)),
        ("picture", picture(2000, 4)),
    ]
