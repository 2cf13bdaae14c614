# Reviews

## 2027-01-08, of d41706c
One bug, which costs bytes. No wrong chart, lost file or panic was found.

### Bug: `--base` finds nothing in a patchwork of solid squares that has been trimmed or mirrored
This draws a quilt of 2,000 by 2,000 in squares of 4 by 4, and the same one without its top row:

    import random
    def squares(count, side):
        r = random.Random(1)
        rows = ["".join(r.choice("abcdefghijkl") * side for _ in range(count)) for _ in range(count)]
        return [row + "\n" for row in rows for _ in range(side)]
    old = squares(500, 4)
    open("old.txt", "w").writelines(old)
    open("new.txt", "w").writelines(old[1:])

Then run `pack --base old.txt new.txt new.stc`, and `explain new.stc`.

- **The right answer** is one rectangle from the base, in about 60 bytes. The whole chart is an exact,
  upright piece of the base, and without its *bottom* row it does take 58. Finding a chart's exact
  copy is what `--base` is for, and none of the limits that NOTES.md gives for a base applies: it has
  detailed 6 by 6 squares, repeats no motif, and costs nearly three bits for ten stitches.
- **The program** writes 141,859 bytes, and says `0% copied, by 0 rectangles`. The chart comes back exactly.

Each of these is also given no rectangle. With squares of 3, 5, 6, 7 or 10, the same changes took under
100 bytes at the sizes tried (500 to 1,000 a side). An enlarged picture can fail as patchwork does.

| Base | New chart | Bytes |
|-|-|-:|
| `squares(250, 4)` | without its top row | 35,911 |
| `squares(150, 4)` | a cushion of 200 by 200, cut out 100 rows and columns in | 1,720 |
| `squares(250, 8)` | mirrored | 54,774 |
| `squares(75, 8)` | in a border of 10 stitches | 5,127 |

### For the owner to decide
NOTES.md names each of these gaps.
- **Repeated patchwork isn't found without a base either.** The block `squares(10, 8)` takes 130 bytes.
  Tiled 12 by 12, upright and in the same colors, it takes 8,616, with 0% copied. `squares(125, 8)` takes
  13,896, and twice over 27,122. NOTES.md allows missing a motif "whose every square is common", but
  rule 4 says that a repeat is found, and this is an ordinary kind of quilt. Should it be?
- **A file from `--same-notes` is refused once the receiver's base is saved another way,** with CR LF or
  without its last line ending, though its key reads the same. The message says only "different
  notes". It's safe, but the chart has to be sent again. This is NOTES.md's open question.
- **With over 255 threads, a base is slower than NOTES.md says.** Noise of 2,000 by 2,000 in 300 threads
  took 8 seconds alone, and 16 with an unrelated base. NOTES.md calls such charts slow, but also gives
  "about three seconds" for "any other chart of that size".

### What was tried
- About 6,000 generated pairs of a chart and a base, of 1 to about 800,000 stitches in 1 to 300 threads, with
  odd symbols, either line ending, byte-order marks and binary notes. Each was packed alone, with the
  base and with `--same-notes`. All came back exactly and kept rules 10 and 12. A third were also
  packed with the base by the build from before the switch, which gave the same bytes (rule 11).
- The limits: 64 by 1,048,576 and the reverse, 63 stitches wide or high, 65,536 symbols and 1 MiB of
  notes, and one more of each of the last two.
- Corrections, crops, borders, turns and new colors of checks, stripes, tartan, lace, wallpaper and pictures.
- About 120,000 forged files with a right checksum, made from samples/, and others that were damaged or cut short.
- Links, pipes, a full disk, piping the program into itself, killing it at work, 1 to 4 cores, and wrong
  uses of the switch.
