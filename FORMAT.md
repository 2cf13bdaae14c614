# The packed format, version 1

| Bytes | What they hold |
|-|-|
| 3 | `STC` |
| 1 | the version, 1 |
| any | the header and the repeats, as bits, highest first, padded with zeros to a whole byte |
| any | the stitches that no repeat covers, and then the notes, as one arithmetic code |
| 4 | the CRC-32 of all the bytes before it, lowest byte first |

`below(n)` is a number in the fewest bits that can hold n - 1. `varying(k)` is an exponential Golomb
code of order k. A *position* is a cell's index in reading order, and a *thread* is `below(threads)`.

## The header
| Field | Code |
|-|-|
| width - 1, and height - 1 | `varying(6)` each |
| threads - 1 | `varying(2)` |
| each thread's symbol, as a code point | `varying(7)` |
| whether the text has a byte-order mark, and whether CR LF separates its rows | a bit each |
| the size of the notes, which are all the bytes after the last stitch | `varying(1)` |
| the number of repeats | `varying(2)` |

## A repeat
| Field | Code |
|-|-|
| start: the position of the rectangle's top left cell | `below(cells)` |
| the position that this cell reads | `below(start)` |
| the orientation: 4 to swap the axes, plus 1 to negate x, plus 2 to negate y | 3 bits |
| width - 1, and height - 1 | `varying(4)` each |
| the number of swaps | `varying(0)` |
| for each, in order: the source's thread, and what it becomes | two threads |
| the number of departures | `varying(0)` |
| for each: the rectangle's cells that were skipped since the last one, and its thread | `varying(k)`, a thread |

For departures, k is the bit width of area / count / 2. A step (x, y) in the rectangle is a step in
the source, once the axes have been swapped and then negated as the orientation says.

## Decoding
Cells are filled in reading order. A cell belongs to the first repeat that covers it, and takes that
repeat's departure if it has one there, or else its source's thread after the swaps. Any other cell
comes from the arithmetic code, by the model in src/neighbors.stet and src/predictor.stet. Their
constants are part of the format. Those of the search aren't.

A file is refused if a rectangle leaves the chart, if any of its cells would read one that's off the
chart or not earlier, or if the rectangles' total area is over 16 times the chart's.
