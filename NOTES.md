# Notes

## Open questions
- SPEC.md doesn't say what a chart file looks like. This program reads a grid of text, with one
  character for each stitch (see README.md). If the members keep their charts in a design program's
  own format, or as pictures, they need a converter. Backstitch and part stitches have no place in
  the grid, unless they're given symbols of their own.
- SPEC.md gives no sizes. A few bytes of packed file can describe a huge chart, so there have to be
  limits: 67,108,864 stitches (8,192 by 8,192), 65,536 symbols, and 1 MiB of notes. A king-size
  quilt is about 2,000 by 2,000. Are these enough?
- Large charts are now packed in version 2 of the format, which is where nearly all of their speed
  comes from. Old files still open, but an old copy of the program refuses the new files, and says
  that it doesn't know their format. Can the members all update?
- A large chart's search overrates copies in ordered dithering, or in a texture of a few small tiles.
  If a chart has both that and motifs, those copies can lose all that the motifs' save. Spending less
  work on common patterns helps, but costs crowded sprigs up to 10%. Which do members have more of?
- In a large chart, copies cost more on a ground that isn't the color of the top left stitch. Small
  motifs inside an outline, or on patchwork, take up to about half as much again. Numbering the
  ground first should cure the outline, but patchwork needs a new format. Is either wanted?
- A motif in which no two adjacent stitches are alike is mostly missed, in either version. A quilt of
  six such blocks took 112 KB, and about 5 KB would do. Finding them needs a second kind of hash.
  Does anyone stitch like that?
- A chart in over 255 threads gets the slow code whatever its size. A king-size quilt takes a second,
  but noise of the largest size takes two minutes. Is that acceptable?

## Rules that must always hold
1. I get my chart back exactly, with every stitch, even where I strayed from a repeat.
2. A copy reads only stitches that are in the chart, and that the decoder already knows.
3. A rectangle is used only when its description costs less than the estimated cost of the new
   stitches that it covers.
4. A motif that I repeat is found, however I turn it, flip it or change its colors.
5. Packing a large chart doesn't take all day: the search never compares every pair of positions.
6. A file that was damaged on the phone line is refused. It never gives me a wrong chart.
7. A run that fails leaves my files as they were.

## Other rules
- A chart is *large* if it has at least 262,144 stitches (512 by 512), at least 64 each way, and at
  most 255 threads. Any other is packed in version 1, by slower code that looks harder.
- A chart packs to the same file on any number of cores.
- A rectangle isn't always found, since the search takes shortcuts. That costs bytes, never stitches.
  - A repeat has to have an exact 6 by 6 square with some detail, where the search looks: at every
    third row and column. A chart that's under 6 stitches wide or high gets no copies.
  - In a large chart the squares are 8 by 8, and the search looks at about one in 32 of the detailed
    ones. So on busy ground, a motif that's under about 20 stitches a side may be missed, and so may
    one that's nearly all straight lines. A border has to be at least 6 stitches deep.
  - Small motifs can cost more in a large chart than in version 1, even on bare ground. Sprigs
    of 7 to 20 stitches a side that stand close together usually take 15% to 30% more. If they're
    very small, or speckled and recolored, they've taken up to two and a half times as much.
  - In a large chart, a match stops at a cluster of slips. With one stitch in a hundred astray, the
    file is about as small as version 1 would make it. With one in fifty, it's about 12% larger.
  - Squares are hashed by which adjacent cells differ, and at most eight of each pattern are kept.
    So a motif in which no two adjacent stitches are alike may be missed.
  - Cells are decoded row by row. A motif that's turned or upside down, in the same rows as its only
    source, can be copied only in part. A mirrored or upright one can be copied whole.
- A version 2 file whose rectangles give one stitch different threads is refused. `pack` never
  writes one.
- A color substitution may send two threads to the same one.
- If the copies wouldn't make the whole file smaller, the chart is packed without them.
- A stitch is one Unicode code point, and a space is a stitch like any other.
- The rows may be separated by LF or by CR LF, but not by a mix. A byte-order mark is kept.
- A chart with no stitches is refused.
- An existing output file is replaced, unless it's the input, which is refused. That holds for a
  redirected `-` too, though with `>` the shell has emptied the file before the program starts.
- `explain` counts rows and columns from 1, and names each rectangle by its top left corner.
- The bits that `explain` gives for a rectangle are those that the file spends on it. A large chart's
  file also lists, once, the slips in motifs that are often copied. Those bits are in no rectangle's.
