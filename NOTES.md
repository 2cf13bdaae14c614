# Notes

## Open questions
- SPEC.md doesn't say what a chart file looks like. This program reads a grid of text, with one
  character for each stitch (see README.md). If the members keep their charts in a design program's
  own format, or as pictures, they need a converter. Backstitch and part stitches have no place in
  the grid, unless they're given symbols of their own.
- SPEC.md gives no sizes. A few bytes of packed file can describe a huge chart, so there have to be
  limits: 67,108,864 stitches (8,192 by 8,192), 65,536 symbols, and 1 MiB of notes. A king-size
  quilt is about 2,000 by 2,000. Are these enough?

## Rules that must always hold
1. I get my chart back exactly, with every stitch, even where I strayed from a repeat.
2. A copy reads only stitches that are in the chart, and that the decoder already knows.
3. A rectangle is used only when its description costs less than the estimated cost of the new
   stitches that it covers.
4. A motif that I repeat is found, however I turn it, flip it or change its colors.
5. Packing a large chart doesn't take all day: the search never compares every pair of positions.
6. A file that was damaged on the phone line is refused. It never gives me a wrong chart.
7. A run that fails leaves my files as they were.
