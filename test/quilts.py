"""Draws charts for the scripts. A chart is a list of rows, and a row is a string."""
import random

THREADS = "xo#+*%@/=SZ"


def turned(rows, way):
    if way & 4:
        rows = ["".join(column) for column in zip(*rows)]
    if way & 1:
        rows = [row[::-1] for row in rows]
    return rows[::-1] if way & 2 else rows


def recolored(rows, rng):
    table = str.maketrans(THREADS, "".join(rng.sample(THREADS, len(THREADS))))
    return [row.translate(table) for row in rows]


def motif(width, height, rng):
    """Blots of three threads on plain ground, with no symmetry."""
    cells = [["."] * width for _ in range(height)]
    for _ in range(max(3, width * height // 45)):
        x, y, thread = rng.randrange(width), rng.randrange(height), rng.choice(THREADS[:3])
        for _ in range(rng.randrange(8, 50)):
            cells[y][x] = thread
            x = min(max(x + rng.choice((-1, 0, 1)), 0), width - 1)
            y = min(max(y + rng.choice((-1, 0, 1)), 0), height - 1)
    return ["".join(row) for row in cells]


def quilt(side, seed, block=40, motif_count=12, slips_per_million=300):
    """A border around blocks, each a motif that's turned, often recolored, and a little off center."""
    rng = random.Random(seed)
    cells = [bytearray(b"." * side) for _ in range(side)]

    def stamp(rows, left, top):
        for y, row in enumerate(rows):
            cells[top + y][left:left + len(row)] = row.encode()

    unit = motif(17, 10, rng)
    strip = [(row * (side // 17 + 1))[:side - 20] for row in unit]
    stamp(strip, 10, 0)
    stamp(turned(strip, 3), 10, side - 10)
    stamp(turned(strip, 6), 0, 10)
    stamp(turned(strip, 5), side - 10, 10)

    lengths = range(block // 3, block - 5)
    motifs = [motif(rng.choice(lengths), rng.choice(lengths), rng) for _ in range(motif_count)]
    for top in range(12, side - 11 - block, block):
        for left in range(12, side - 11 - block, block):
            rows = turned(rng.choice(motifs), rng.randrange(8))
            rows = recolored(rows, rng) if rng.random() < 0.5 else rows
            stamp(rows, left + rng.randrange(5), top + rng.randrange(5))

    for _ in range(side * side * slips_per_million // 1_000_000):
        cells[rng.randrange(side)][rng.randrange(side)] = ord(rng.choice(THREADS))
    return [row.decode() for row in cells]


def sprig(size, rng):
    """Three thin stems that wander from the middle."""
    cells = [["."] * size for _ in range(size)]
    for thread in THREADS[:3]:
        x = y = size // 2
        for _ in range(2 * size):
            cells[y][x] = thread
            x = min(max(x + rng.choice((-1, 0, 1)), 0), size - 1)
            y = min(max(y + rng.choice((-1, 0, 1)), 0), size - 1)
    return ["".join(row) for row in cells]


def sprigs(side, seed, size, gap):
    """Six small sprigs on bare ground, in rows, each turned any way."""
    rng = random.Random(seed)
    cells = [bytearray(b"." * side) for _ in range(side)]
    motifs = [sprig(size, rng) for _ in range(6)]
    corners = range(0, side - size - gap + 1, size + gap)
    for top in corners:
        for left in corners:
            for y, row in enumerate(turned(rng.choice(motifs), rng.randrange(8)), top):
                cells[y][left:left + size] = row.encode()
    return [row.decode() for row in cells]


def beside(*charts):
    return ["".join(pieces) for pieces in zip(*charts)]


def tiled(block, length, left=0, top=0):
    """A square of that length, cut from wallpaper of the square block."""
    count = (max(left, top) + length) // len(block) + 1
    return cut([row * count for row in block] * count, left, top, length)


def bordered(rows, depth, thread="."):
    edge = [thread * (len(rows[0]) + 2 * depth)] * depth
    return edge + [thread * depth + row + thread * depth for row in rows] + edge


def overlaid(rows, piece, left, top):
    """The rows, with the piece worked over them."""
    changed = [row[:left] + new + row[left + len(new):] for row, new in zip(rows[top:], piece)]
    return rows[:top] + changed + rows[top + len(piece):]


# The most bytes that a block of `pieced` should take, by whether it's recolored. A copy takes about
# 7 bytes, and 11 more to change every thread. A block may need more than one.
MOST_PER_BLOCK = {False: 11, True: 22}


def pieced(blocks, count, rng, recolors=False):
    """A square of count by count blocks, edge to edge, each turned any way."""
    rows = []
    for _ in range(count):
        picks = [turned(rng.choice(blocks), rng.randrange(8)) for _ in range(count)]
        picks = [recolored(block, rng) if recolors else block for block in picks]
        rows += beside(*picks)
    return rows


def patchwork(count, side, seed=1, threads="abcdefghijkl"):
    """Count by count solid squares, each of that side and in any of the threads."""
    rng = random.Random(seed)
    rows = ["".join(rng.choice(threads) * side for _ in range(count)) for _ in range(count)]
    return [row for row in rows for _ in range(side)]


def plaid(side, sett, is_warp=lambda x, y: (x + y) % 4 < 2):
    """The sett gives the thread of each column, and of each row. The weave says which is on top."""
    return ["".join(sett[x if is_warp(x, y) else y] for x in range(side)) for y in range(side)]


def on_ground(rows, thread_at):
    """The rows, with their bare ground worked in a pattern."""
    return [
        "".join(thread_at(x, y) if thread == "." else thread for x, thread in enumerate(row))
        for y, row in enumerate(rows)
    ]


def centered(rows, width, height):
    """The rows, with bare ground all around."""
    above = (height - len(rows)) // 2
    return [row.center(width, ".") for row in [""] * above + rows + [""] * (height - above - len(rows))]


def cut(rows, left, top, length):
    return [row[left:left + length] for row in rows[top:top + length]]


def corrected(rows, count, rng):
    """The rows, with that many stitches worked again in any of the usual threads."""
    rows = list(rows)
    for _ in range(count):
        x, y = rng.randrange(len(rows[0])), rng.randrange(len(rows))
        rows[y] = rows[y][:x] + rng.choice(THREADS) + rows[y][x + 1:]
    return rows


def noise(side, seed, symbols):
    rng = random.Random(seed)
    table = (symbols.encode() * 256)[:256]
    return [rng.randbytes(side).translate(table).decode() for _ in range(side)]


def tiles(side, seed):
    """Two small tiles at random, so that every square has lookalikes and no match goes far."""
    rng = random.Random(seed)
    both = [noise(4, seed + k, ".x") for k in range(2)]
    rows = []
    for _ in range(side // 4):
        picks = rng.choices(both, k=side // 4)
        rows += ["".join(tile[y] for tile in picks) for y in range(4)]
    return rows


def text(rows):
    return ("\n".join(rows) + "\n").encode()
