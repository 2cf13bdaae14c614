# The packed format
There are six versions, which src/versions.stet lists for the code. Only a large chart is packed in
the fast format, and any chart may be in the compact one.

| What the file takes from a base | Compact (`small` in the code) | Fast (`large`) |
|-|-|-|
| nothing | 1 | 2 |
| stitches | 3 | 4 |
| any stitches, and the notes | 5 | 6 |

# Version 1
| Bytes | What they hold |
|-|-|
| 3 | `STC` |
| 1 | the version, 1 |
| any | the header and the repeats, as bits, highest first, padded with zeros to a whole byte |
| any | the stitches that no repeat covers, and then the notes, as one arithmetic code |
| 4 | the CRC-32 of all the bytes before it, lowest byte first |

`below(n)` is a number in the fewest bits that can hold n - 1. `varying(k)` is an exponential Golomb
code of order k. A *position* is a cell's index in reading order, and a *thread* is `below(threads)`.

## The header
| Field | Code |
|-|-|
| width - 1, and height - 1 | `varying(6)` each |
| threads - 1 | `varying(2)` |
| each thread's symbol, as a code point | `varying(7)` |
| whether the text has a byte-order mark, and whether CR LF separates its rows | a bit each |
| the size of the notes, which are all the bytes after the last stitch | `varying(1)` |
| the number of repeats | `varying(2)` |

## A repeat
| Field | Code |
|-|-|
| start: the position of the rectangle's top left cell | `below(cells)` |
| the position that this cell reads | `below(start)` |
| the orientation: 4 to swap the axes, plus 1 to negate x, plus 2 to negate y | 3 bits |
| width - 1, and height - 1 | `varying(4)` each |
| the number of swaps | `varying(0)` |
| for each, in order: the source's thread, and what it becomes | two threads |
| the number of departures | `varying(0)` |
| for each: the rectangle's cells that were skipped since the last one, and its thread | `varying(k)`, a thread |

For departures, k is the bit width of area / count / 2. A step (x, y) in the rectangle is a step in
the source, once the axes have been swapped and then negated as the orientation says.

## Decoding
Cells are filled in reading order. A cell belongs to the first repeat that covers it, and takes that
repeat's departure if it has one there, or else its source's thread after the swaps. Any other cell
comes from the arithmetic code, by the model in src/neighbors.stet and src/predictor.stet. Their
constants are part of the format. Those of the search aren't.

A file is refused if a rectangle leaves the chart, if any of its cells would read one that's off the
chart or not earlier, or if the rectangles' total area is over 16 times the chart's.

# Version 2
This is made to be decoded 64 cells at a time, on several cores. The chart has to be at least 64
stitches each way, in at most 255 threads. The constants of the modules that are named here, which
are all in src/large, are part of the format.

| Bytes | What they hold |
|-|-|
| 4 | `STC`, and the version, 2 |
| any | the header, the flaws, the repeats and the list of bands, as bits, padded to a whole byte |
| any | the model, as bits, padded to a whole byte |
| any | the code of each band |
| any | the notes, as in version 1 |
| 4 | the CRC-32 |

The header is version 1's, up to the size of the notes.

## Flaws and repeats
A *flaw* is a stray stitch in a source, with the thread that copies may read in its place. Its *rank*
numbers the cells by blocks of 64 by 64, with the blocks and each one's cells in reading order.

| Field | Code |
|-|-|
| the number of flaws | `varying(4)` |
| for each: the ranks skipped since the last one, and its thread | `varying(10)`, a thread |
| the number of repeats, and then for each: | `varying(2)` |
| whether it starts soon after the last one, or after 0 for the first | a bit |
| if so, how far after, or else its start | `below(2 * width)` but no longer than the other, `below(cells)` |
| the rest of a repeat of version 1 | |
| whether it mends flaws | a bit |
| if so, for each flaw in its source, by rank: whether it's mended | a bit |

A mended flaw is one more departure, whose thread is the flaw's after the swaps. A cell can't have two.

The uncovered cells are decoded first, and then the repeats. They're held to version 1's rules, but
each gives all of its rectangle, and a file is refused if two of them give one cell different threads.
So their order doesn't matter, and the chart is the one that filling in by reading order would give.

## Bands
A *strip* is 64 rows. For each band, until the strips are used up, the list has its strips - 1 as
`varying(2)`, and the bytes of its code as `varying(12)`.

Row k of a strip is *lane* k, and at step t it's at column t - 3k. As a neighbor, a cell reads as
thread 0 if it's covered or outside the band (wavefront.stet). An uncovered cell has up to four
*guesses*, which are the different threads among ten of its neighbors, and each guess has a context
(guesses.stet, and plainly in guesses.tests).

Each lane has a 32-bit rANS state, whose low 15 bits are the slot of its next outcome. The guesses
take the slots in turn, and those that are left mean a *miss* (bands.stet). A code begins with the 64
states, each as its number of bits less 17, in 4 bits, and then all but its top bit. After padding to
a byte come 16-bit words, lowest byte first, and a state takes one whenever it falls below 2^16. In a
step, the lanes first decode their guesses, from lane 0 up, and then those that missed spell their
threads, in the same order. In the end, every state has to be 2^16, with no word left.

## The model
First comes a binary tree for each guess, over its 2^14, 64, 64 or 64 contexts. A 1 is a fork, which is
followed by its lower half and then its upper. A 0 is a leaf, with 6 bits for its chance (odds.stet).

Then come the tables for spelling (spelling.stet). For each thread as the first guess:

| Field | Code |
|-|-|
| its common table | a table |
| the number of second guesses that have their own | `varying(0)` |
| for each: the threads skipped since the last one, and its table | `varying(0)`, a table |

A table is a count as `varying(1)`, and for each entry the threads skipped and then its level - 1, as
`varying(0)` each. A thread's weight is about the square of its level. Those that were guessed have none.

# Versions 3 and 4
Version 3 is version 1, and version 4 is version 2, with these fields just after the size of the notes.
A large chart may be in either. An *excerpt* is a rectangle that's copied from the base.

| Field | Code |
|-|-|
| the base's width - 1, and its height - 1 | `varying(6)` each |
| its fingerprint | 16 bytes |
| the number of excerpts, and then for each: | `varying(2)` |
| the position of the rectangle's top left cell | `below(cells)` |
| the position in the base that this cell reads | `below(the base's cells)` |
| the orientation, the width and the height | as in a repeat |
| the number of swaps | `varying(0)` |
| for each, in order: the base's thread, and what it becomes | `below(the base's threads)`, a thread |
| the departures | as in a repeat of version 1 |

The base's threads are numbered in the order that they first appear in it. Its fingerprint is the start
of the SHA-256 of its width, its height, its number of threads and each one's code point, in 4 bytes
each, and then each cell's thread, in 2. All have their lowest byte first.

A thread with no swap becomes the chart's thread that has the same symbol. A file is refused if there's
none, if an excerpt leaves the chart or reads outside the base, or if the excerpts' total area is over
16 times the chart's. The checksum is tested before the fingerprint.

A cell that excerpts cover takes its stitch from the first of them, and isn't in the code. A repeat may
read it like any other earlier cell. Where a repeat covers it too, the excerpt's stitch stands in
version 3, and the repeat's in version 4. In a file from `pack` of version 4, they always agree.

# Versions 5 and 6
These take their notes from the base. Version 5 is version 3, and version 6 is version 4, with 16 more
bytes just after the base's fingerprint: the start of the SHA-256 of the base's notes. There may be
no excerpts.

The file's own notes are empty, and it's refused if their size isn't 0. A base is refused if either
fingerprint differs, and that of its stitches is tested first.
