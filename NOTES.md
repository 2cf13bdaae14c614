# Notes

## Open questions
None.

## Rules that must always hold
1. I get my chart back exactly, with every stitch, even where I strayed from a repeat.
2. A copy reads only stitches that are inside the base, or that are in the chart and that the decoder
   already knows.
3. A rectangle is used only when its description costs less than the estimated cost of the new
   stitches that it covers.
4. A motif that I repeat is found, however I turn it, flip it or change its colors, and even if none
   of its stitches is like the one beside it. A block of patchwork counts as a motif.
5. Packing a large chart doesn't take all day: the search never compares every pair of positions,
   whatever the texture. With a base, its work stays in step with the two charts' sizes.
6. A file that was damaged on the phone line is refused. It never gives me a wrong chart, and it's
   never reported as having the wrong base.
7. A run that fails leaves my files as they were.
8. Every file that an earlier release wrote still opens.
9. A missing or wrong base never gives me a wrong chart, or wrong notes. With the right one, I get
   mine back exactly.
10. Giving a base never makes my file larger. Unless it makes it smaller, I get the very file that
    I'd get without it.
11. (Ended. A chart may pack to other bytes than it did in an earlier release.)
12. `--same-notes` never makes my file larger. Unless my notes are byte for byte the base's, and
    leaving them out makes the file smaller, I get the very file that I'd get without the switch.
13. Whether my patchwork is found, in the base or earlier in the chart, doesn't hang on a lucky size of
    square, or on where I cut it.

## Other rules
- A chart is *large* if it has at least 262,144 stitches (512 by 512), at least 64 each way, and at
  most 255 threads. Any other is packed in version 1, by slower code that looks harder. A file that
  needs a base is in version 3 or 4, or in 5 or 6 if it takes its notes from the base.
- A large chart is also packed in version 1, and the smaller file is kept, if about an eighth or more
  of its detail is a woven plaid or checked ground. The weave has to repeat within 32 stitches, and
  the checks have to be in two or three threads and reach about 100 stitches each way. This is skipped
  if the file is under 512 bytes already. Sprigs on plain stripes don't count, and can take two and a
  half times what version 1 would.
- At 2,000 by 2,000, a patchwork, a plaid or a chart on checked ground takes up to three seconds to
  pack, and under one to unpack. At the largest size it takes up to a minute to pack.
- A copy of the program from before version 2 refuses most large charts' files, and has to be updated.
- A chart in over 255 threads is slow. A king-size quilt takes a second to pack, and noise of the
  largest size takes two minutes.
- A chart is a grid of text, and the program converts nothing else into one. Backstitch and part
  stitches need symbols of their own.
- A chart packs to the same file on any number of cores.
- A rectangle isn't always found, since the search takes shortcuts. That costs bytes, never stitches.
  - Unless it's patchwork, a repeat has to have an exact 6 by 6 square with some detail, where the search
    looks: at every third row and column. A chart that's under 6 stitches wide or high gets no copies.
  - In a large chart the squares are 8 by 8, and the search looks at about one in 32 of the detailed
    ones. So on busy ground, a motif that's under about 20 stitches a side may be missed, and so may
    one that's nearly all straight lines. A border has to be at least 6 stitches deep.
  - Small motifs can cost more in a large chart than in version 1, even on bare ground. Sprigs
    of 7 to 20 stitches a side that stand close together usually take 15% to 30% more. If they're
    very small, or speckled and recolored, they've taken up to two and a half times as much.
  - In a large chart, a match stops at a cluster of slips. With one stitch in a hundred astray, the
    file is about as small as version 1 would make it. With one in fifty, it's 12% to 20% larger.
  - At most eight squares of each pattern are kept, so a motif whose every square is common in the
    chart may be missed. In a large chart, so may one that repeats itself every two or four rows.
  - A copy that changes more than about 60 well-mixed threads at once may be missed, and so may one
    that merges two threads.
  - Cells are decoded row by row. A motif that's turned or upside down, in the same rows as its only
    source, can be copied only in part. A mirrored or upright one can be copied whole.
- *Patchwork* is solid patches that meet edge to edge, each at least 2 stitches a side. Log cabin blocks,
  bricks and enlarged pictures count too. Patches with a one-stitch line between them don't, and are
  found only as motifs are.
  - A copy of patchwork, from the chart or the base, has to span 4 by 4 patches, or 6 by 6 small ones
    in two threads. If nearly all of those have different threads, they have to keep their colors.
  - It may be passed over if it's under about a sixteenth of the chart's cost, or if the whole chart
    is just a few dozen patches, which can't always pay for a rectangle (3).
- In a large chart, copies are cheapest on the one ground that most of its motifs are worked on,
  whatever outline or frame is around them. Small motifs on any other, as on patchwork, take about
  half as much again, and very small ones about twice as much.
- A dithered picture and the repeats around it take about what they would apart. A large chart has
  one model for both, which costs up to about 15%.
- A version 2 file whose rectangles give one stitch different threads is refused. `pack` never
  writes one.
- A color substitution may send two threads to the same one.
- If the copies wouldn't make the whole file smaller, the chart is packed without them.
- A stitch is one Unicode code point, and a space is a stitch like any other.
- The rows may be separated by LF or by CR LF, but not by a mix. A byte-order mark is kept.
- A chart with no stitches is refused.
- An existing output file is replaced, unless it's the input or the base, which is refused. That
  holds for a redirected `-` too, though with `>` the shell has emptied the file before the program
  starts.
- `explain` counts rows and columns from 1, and names each rectangle by its top left corner.
- The bits that `explain` gives for a rectangle are those that the file spends on it. A large chart's
  file also lists, once, the slips in motifs that are often copied. Those bits are in no rectangle's.
- A base is its width, its height and the symbol in each place. Its line endings, byte-order mark and
  notes don't matter, and one that differs in any stitch is refused, even if nothing copies that one.
  But a file that leaves its notes out also needs the base's notes, byte for byte. They begin with the
  last row's line ending, so a base that's saved with other line endings is refused.
- A base is always read, under the rules and limits of any chart, even for a file that needs none.
  It may be the input, and it may be `-` unless the input is.
- A copy of the program from before `--base` refuses a file that needs a base, and one from before
  `--same-notes` refuses a file that leaves its notes out.
- A corrected quilt or patchwork of 2,000 by 2,000 packs, and unpacks, in a quarter of a second. With
  over 255 threads, or more than about 40 corrections, the time to pack it without a base comes on top.
  So it does for a plaid or checked ground, to keep rule 10.
- Any other chart of that size takes up to about three seconds to pack with a base, even one that
  turns out to be no help. The three seconds don't apply with over 255 threads.
- A file that needs a base spends about 20 bytes on naming it, so the base has to save more than that.
  An unrelated chart may, if it happens to share some shapes. `explain` says whether it's needed.
- A file that leaves its notes out spends 16 more bytes on naming them, so very short notes stay in.
- `--same-notes` doesn't change which rectangles are copied.
- If the base isn't a chart and the packed file is damaged too, it's the base that's reported.
- A copy from the base isn't always found either.
  - It has to have an exact 6 by 6 square with some detail, unless it's patchwork or in the same place
    as in the base. If either chart has 262,144 stitches or more, a motif that's under about 16 a side may
    be missed.
  - If the base has a motif hundreds of times, only some of those places are tried. So a block that's
    made of such motifs may be copied in pieces, or from a place that needs swaps.
  - Apart from patchwork, a part that's very cheap to code, at under about a bit for ten stitches, may be
    passed over.
