# Notes

## Rules that must always hold
1. I get my chart back exactly, with every stitch, even where I strayed from a repeat. A missing or
   wrong base never gives me a wrong chart, or wrong notes.
2. A copy reads only stitches that are inside the base, or that are in the chart and that the decoder
   already knows.
3. A rectangle is used only when its description costs less than the estimated cost of the new
   stitches that it covers.
4. A motif that I repeat is found, however I turn it, flip it or change its colors, and even if none
   of its stitches is like the one beside it. A block of patchwork counts as a motif. Finding it, in
   the base or earlier in the chart, doesn't hang on a lucky size of square, or on where I cut it.
5. Packing a large chart doesn't take all day: the search never compares every pair of positions,
   whatever the texture. With a base, its work stays in step with the two charts' sizes.
6. A file that was damaged on the phone line is refused. It never gives me a wrong chart, and it's
   never reported as having the wrong base.
7. A run that fails leaves my files as they were.
8. Every file that an earlier release wrote still opens.
9. Neither `--base` nor `--same-notes` ever makes my file larger. Unless a switch makes it smaller, I
   get the very file that I'd get without that switch. So I do from `--same-notes` unless my notes are
   byte for byte the base's.

## Other rules

### Charts and files
- The program converts nothing else into a chart. Backstitch and part stitches need symbols of their own.
- A stitch is one Unicode code point, and a space is a stitch like any other.
- The rows may be separated by LF or by CR LF, but not by a mix. A byte-order mark is kept.
- A chart with no stitches is refused.
- An existing output file is replaced. One that's the input or the base is refused, but with `>` the
  shell has emptied it before the program starts.
- `explain` counts rows and columns from 1, and names each rectangle by its top left corner.
- A color substitution may send two threads to the same one.
- An older copy of the program refuses a file that uses something newer than itself, whether that's the
  fast format, `--base` or `--same-notes`.

### Bases
- A base is always read, under the rules and limits of any chart, even for a file that needs none.
  It may be the input, and it may be `-` unless the input is.
- If the base isn't a chart and the packed file is damaged too, it's the base that's reported.
- A base's byte-order mark never matters.
- A file spends about 20 bytes on naming its base, so the base has to save more than that. An unrelated
  chart may, if it happens to share some shapes. Naming the notes takes 16 more, so very short notes
  stay in.

### Time
| Chart | To pack | To unpack |
|-|-|-|
| a corrected quilt or patchwork of 2,000 by 2,000, with its base | a quarter of a second | a quarter of a second |
| a patchwork, a plaid or checked ground of that size | three seconds | one second |
| any other chart of that size with a base, even one that's no help | about three seconds | |
| a patchwork, a plaid or checked ground of the largest size | a minute | |

- A corrected chart also takes the time to pack it without a base if it has more than about 40
  corrections or over 255 threads. So does a plaid or checked ground, to keep rule 9.
- With over 255 threads, the three seconds don't apply. A quilt of 2,000 by 2,000 then takes a second
  to pack by itself, and noise of the largest size takes two minutes.

### What the search may miss
- A rectangle isn't always found, since the search takes shortcuts. That costs bytes, never stitches.
  - Unless it's patchwork, a repeat has to have an exact 6 by 6 square with some detail, where the search
    looks: at every third row and column. A chart that's under 6 stitches wide or high gets no copies.
  - In a large chart the squares are 8 by 8, and the search looks at about one in 32 of the detailed
    ones. So on busy ground, a motif that's under about 20 stitches a side may be missed, and so may
    one that's nearly all straight lines. A border has to be at least 6 stitches deep.
  - Small motifs can cost more in a large chart than in the compact format, even on bare ground.
    Sprigs of 7 to 20 stitches a side that stand close together usually take 15% to 30% more. If
    they're very small, or speckled and recolored, they've taken up to two and a half times as much.
  - In a large chart, a match stops at a cluster of slips. With one stitch in a hundred astray, the
    file is about as small as in the compact format. With one in fifty, it's 12% to 20% larger.
  - At most eight squares of each pattern are kept, so a motif whose every square is common in the
    chart may be missed. In a large chart, so may one that repeats itself every two or four rows.
  - A copy that changes more than about 60 well-mixed threads at once may be missed, and so may one
    that merges two threads.
  - Cells are decoded row by row. A motif that's turned or upside down, in the same rows as its only
    source, can be copied only in part. A mirrored or upright one can be copied whole.
- *Patchwork* is solid patches that meet edge to edge, each at least 2 stitches a side. Log cabin blocks,
  bricks and enlarged pictures count too. Patches with a one-stitch line between them don't, and are
  found only as motifs are.
  - A copy of patchwork, from the chart or the base, has to span 4 by 4 patches, or 6 by 6 small ones
    in two threads. If nearly all of those have different threads, they have to keep their colors.
  - It may be passed over if it's under about a sixteenth of the chart's cost, or if the whole chart
    is just a few dozen patches, which can't always pay for a rectangle (rule 3).
- A copy from the base isn't always found either.
  - It has to have an exact 6 by 6 square with some detail, unless it's patchwork or in the same place
    as in the base. If either chart has 262,144 stitches or more, a motif that's under about 16 a side may
    be missed.
  - If the base has a motif hundreds of times, only some of those places are tried. So a block that's
    made of such motifs may be copied in pieces, or from a place that needs swaps.
  - Apart from patchwork, a part that's very cheap to code, at under about a bit for ten stitches, may be
    passed over.

### What a large chart costs
- In a large chart, copies are cheapest on the one ground that most of its motifs are worked on,
  whatever outline or frame is around them. Small motifs on any other, as on patchwork, take about
  half as much again, and very small ones about twice as much.
- A dithered picture and the repeats around it take about what they would apart. A large chart has
  one model for both, which costs up to about 15%.
- A large chart is also packed in the compact format if about an eighth or more of its detail is a
  woven plaid or checked ground. The weave has to repeat within 32 stitches, and the checks have to be
  in two or three threads and reach about 100 stitches each way. This is skipped if the file is under
  512 bytes already. Sprigs on plain stripes don't count, and can take two and a half times what the
  compact format would.
