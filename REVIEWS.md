# Reviews

## 2027-01-08, second review, of 1357576
One bug, which costs bytes. No wrong chart, lost file or panic was found. The code is the same as in
the review below, so that one's bug is still open too.

### Bug: a corrected patchwork gets nothing from `--base` if its squares are 8, 16, 24… stitches a side
The review below had to trim or mirror the chart. Here nothing moves, and one stitch is corrected:

    import random
    def squares(count, side):
        r = random.Random(1)
        rows = ["".join(r.choice("abcdefghijkl") * side for _ in range(count)) for _ in range(count)]
        return [row + "\n" for row in rows for _ in range(side)]
    old = "".join(squares(250, 8))
    open("old.txt", "w").write(old)
    open("new.txt", "w").write("z" + old[1:])

Then run `pack --base old.txt new.txt new.stc`, and `explain --base old.txt new.stc`.

- **The right answer** is one rectangle from the base with one departure, in about 60 bytes, as with
  squares of 4 or 10. README.md says that a corrected quilt of this size takes about 120 bytes. NOTES.md
  says that a copy needs no detailed square if "it's in the same place as in the base". Nor is this
  chart too cheap to bother with, since it costs over a bit for ten stitches.
- **The program** writes 54,762 bytes, and says `0% copied, by 0 rectangles`. Even with *itself* as its
  base, old.txt takes 54,750. The chart comes back exactly.

| Base | Stitches a side | Bytes, with one correction |
|-|-:|-:|
| `squares(250, 8)` | 2,000 | 54,762 |
| `squares(125, 16)` | 2,000 | 14,497 |
| `squares(50, 40)` | 2,000 | 2,799 |
| `squares(64, 8)` | 512 | 3,804 |
| `squares(63, 8)`, which is right | 504 | 59 |
| `squares(200, 10)`, which is right | 2,000 | 63 |

Squares of 24 and 32 fail too. So do five scattered corrections, a change of one color, and a
corrected picture that had been enlarged eight times.

### For the owner to decide
NOTES.md allows each of these misses, but doesn't say how much they can cost. All are large charts
with no base. "Version 1" is what the first release, 0840ea0, makes of the same chart.
- **Small motifs on checked ground take five times the room.** With test/quilts.py and
  `r = random.Random(1)`, `pieced([sprig(40, r) for _ in range(4)], 36, r)` has four sprigs, of 16 to 23
  stitches a side, 1,296 times in all. It takes 7,980 bytes. With each `.` changed to
  `"ab"[(x + y) % 2]` it takes 41,274, where version 1 takes 9,105. Fuller motifs of 24 a side are fine.
- **A woven plaid takes twelve times what `xz -9e` does.** With a new `r`, let `sett` be
  `"".join(r.choice("abcdef") * r.randint(2, 14) for _ in range(400))`, and each stitch be
  `sett[x if (x + y) % 4 < 2 else y]`. At 2,000 by 2,000 that takes 70,447 bytes, against 5,704 for xz
  and 10,981 for version 1. A tartan whose stripes repeat takes up to about 6,000.
- **Log cabin blocks are hardly copied.** Three blocks of 45 by 45, in strips of 5, were pieced 32 by 32
  and turned any way. 5% was copied, and the file took 22,182 bytes, against 12,383 for version 1.

### What was tried
- Rule 8, with files from the builds of 0840ea0, 99b3182, 8b89d88 and c32d9ff. Twelve charts from each
  opened exactly. The same twelve packed to the same bytes, and unpacked, under valgrind, which has no
  AVX-512.
- About 37,000 lines of `explain`, in versions 1 to 4, each worked out again by a separate script. Their
  places, turns, swaps and numbers of departures matched the charts, as did each share copied.
- About 3,100 generated pairs of 262,144 to 4,000,000 stitches, many of them long and thin, in 2 to 256
  threads. Each was packed alone, with the base and with `--same-notes`. All came back exactly, neither
  option made a file larger, and none took over four seconds.
- Charts built from a known answer: a design twice over in each orientation, pinwheels, tiled
  blocks, and a base that was itself, turned, recolored, rearranged or a row or column short.
- Ribbons of 1 to 63 stitches, triangles, bargello, diagonal stripes, and motifs on patterned ground.
- File names that are very long, begin with a dash or aren't UTF-8, a private output file, closed
  standard streams, swapped arguments, and text in UTF-16 or with bare CRs.

## 2027-01-08, of d41706c
One bug, which costs bytes. No wrong chart, lost file or panic was found.

### Bug: `--base` finds nothing in a patchwork of solid squares that has been trimmed or mirrored
This draws a quilt of 2,000 by 2,000 in squares of 4 by 4, and the same one without its top row:

    import random
    def squares(count, side):
        r = random.Random(1)
        rows = ["".join(r.choice("abcdefghijkl") * side for _ in range(count)) for _ in range(count)]
        return [row + "\n" for row in rows for _ in range(side)]
    old = squares(500, 4)
    open("old.txt", "w").writelines(old)
    open("new.txt", "w").writelines(old[1:])

Then run `pack --base old.txt new.txt new.stc`, and `explain new.stc`.

- **The right answer** is one rectangle from the base, in about 60 bytes. The whole chart is an exact,
  upright piece of the base, and without its *bottom* row it does take 58. Finding a chart's exact
  copy is what `--base` is for, and none of the limits that NOTES.md gives for a base applies: it has
  detailed 6 by 6 squares, repeats no motif, and costs nearly three bits for ten stitches.
- **The program** writes 141,859 bytes, and says `0% copied, by 0 rectangles`. The chart comes back exactly.

Each of these is also given no rectangle. With squares of 3, 5, 6, 7 or 10, the same changes took under
100 bytes at the sizes tried (500 to 1,000 a side). An enlarged picture can fail as patchwork does.

| Base | New chart | Bytes |
|-|-|-:|
| `squares(250, 4)` | without its top row | 35,911 |
| `squares(150, 4)` | a cushion of 200 by 200, cut out 100 rows and columns in | 1,720 |
| `squares(250, 8)` | mirrored | 54,774 |
| `squares(75, 8)` | in a border of 10 stitches | 5,127 |

### For the owner to decide
NOTES.md names each of these gaps.
- **Repeated patchwork isn't found without a base either.** The block `squares(10, 8)` takes 130 bytes.
  Tiled 12 by 12, upright and in the same colors, it takes 8,616, with 0% copied. `squares(125, 8)` takes
  13,896, and twice over 27,122. NOTES.md allows missing a motif "whose every square is common", but
  rule 4 says that a repeat is found, and this is an ordinary kind of quilt. Should it be?
- **A file from `--same-notes` is refused once the receiver's base is saved another way,** with CR LF or
  without its last line ending, though its key reads the same. The message says only "different
  notes". It's safe, but the chart has to be sent again. This is NOTES.md's open question.
- **With over 255 threads, a base is slower than NOTES.md says.** Noise of 2,000 by 2,000 in 300 threads
  took 8 seconds alone, and 16 with an unrelated base. NOTES.md calls such charts slow, but also gives
  "about three seconds" for "any other chart of that size".

### What was tried
- About 6,000 generated pairs of a chart and a base, of 1 to about 800,000 stitches in 1 to 300 threads, with
  odd symbols, either line ending, byte-order marks and binary notes. Each was packed alone, with the
  base and with `--same-notes`. All came back exactly and kept rules 10 and 12. A third were also
  packed with the base by the build from before the switch, which gave the same bytes (rule 11).
- The limits: 64 by 1,048,576 and the reverse, 63 stitches wide or high, 65,536 symbols and 1 MiB of
  notes, and one more of each of the last two.
- Corrections, crops, borders, turns and new colors of checks, stripes, tartan, lace, wallpaper and pictures.
- About 120,000 forged files with a right checksum, made from samples/, and others that were damaged or cut short.
- Links, pipes, a full disk, piping the program into itself, killing it at work, 1 to 4 cores, and wrong
  uses of the switch.
