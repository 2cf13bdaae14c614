import ./fitting { Fitter }
import ./placement { Placement, Point, Rectangle }
import ./repeats { Departure, Swap }
import ./chart_helpers { Side, Threads, any_excerpts, base_of, drawn, grid_of, lettered, noise }

test "a chart comes back" (
  width: Side,
  height: Side,
  threads: Threads,
  seed: u16,
  notes: List<u8>,
) {
  var original = lettered(noise(width, height, threads, seed))
  original.lettering.notes = notes
  original.lettering.has_crlf = seed % 2 == 1
  original.lettering.has_byte_order_mark = seed % 4 >= 2
  expect read(write(original, [])).chart == original
}

test "a chart with the most threads comes back" {
  original = lettered(noise(20, 20, max_threads, 1))
  expect read(write(original, [])).chart == original
}

test "a header can't ask for more cells than a chart may have" {
  var pen = Pen.new()
  put_varying(edit pen, 8192, length_scale)
  put_varying(edit pen, 8191, length_scale)
  pen.put_fixed(0xffff_ffff, 32)
  expect read(envelope.seal(pen.finish())) fails :malformed
}

test "bytes after the last stitch are refused" {
  file = write(lettered(noise(5, 5, 3, 1)), [])
  expect read(envelope.seal(concat([envelope.open(file), [0]]))) fails :malformed
}

// The second repeat reads what the first one wrote, and overlaps it by a column.
const two_repeats = [
  Repeat {
    placement: Placement(Rectangle.at(Point { x: 3, y: 0 }, 3, 4), :mirrored, Point { x: 2, y: 0 }),
    departures: [Departure { offset: 2, thread: 1 }],
  },
  Repeat {
    placement: Placement(Rectangle.at(Point { x: 1, y: 2 }, 3, 2), :half_turned, Point {
      x: 5,
      y: 1,
    }),
    swaps: [Swap { from: 1, to: 2 }],
  },
]

const two_repeats_chart = lettered(grid_of(".xooxx\nxx..xx\noooooo\n.oooo.\n"))

test "repeats come back, and fill in their cells" {
  contents = read(write(two_repeats_chart, two_repeats))
  expect contents == Contents { chart: two_repeats_chart, repeats: two_repeats.list() }
}

test "repeats can't cover a chart more than 16 times over" {
  whole = Repeat {
    placement: Placement(Rectangle.at(Point { x: 0, y: 1 }, 8, 4), :upright, Point { x: 0, y: 0 }),
  }

  ground = lettered(drawn(8, 5, 1, (_, _) => 0))
  expect read(write(ground, List.filled(20, whole))).chart == ground
  expect read(write(ground, List.filled(21, whole))) fails :malformed
}

// Damage that the checksum can't see, as in a file that someone forged.
test "contents with any bit flipped are read or refused, without a panic" {
  contents = copy envelope.open(write(two_repeats_chart, two_repeats))
  for bit in 0..contents.size * 8 {
    var forged = copy contents
    forged[bit / 8] ^= u8(1) << (bit % 8)
    _ = read(envelope.seal(forged)).chart.render() catch reason {
      expect reason is Unreadable(:malformed)
    }
  }
}

test "the cells' costs add up to what the file spends on them, and each is its own" (seed: u8) {
  speckles = noise(60, 40, 16, seed)
  chart = lettered(drawn(60, 40, 16, (x, y) => if x < 30 { 0 } else { speckles.cells[y * 60 + x] }))
  var costs = List<Cost>(), header = Pen.new()
  file = write_watching(chart, [], watch: cost => costs.push(cost))
  write_header(edit header, chart.grid.shape, chart.lettering)
  spent = file.size - envelope.seal(header.finish()).size
  expect costs.size == 2400 and (costs.sum() / range_coder.one_bit / 8 - spent).abs() <= 3

  // A speckle holds four bits, and the plain half holds none.
  rows = costs.chunks(60).list()
  expect rows.sum(row => row[30..].sum()) > 1200 * 4 * range_coder.one_bit
  expect rows.sum(row => row[..30].sum()) < 1200 * range_coder.one_bit / 4
}

// The repeat reads cells of every kind: its own, an excerpt's and uncovered ones.
test "a chart comes back with its excerpts and repeats" (threads: Threads, seed: u16) {
  original = lettered(noise(9, 8, threads, seed))
  base = base_of(noise(5, 6, 4, 1))
  borrowed = any_excerpts(original, base, 12)
  placement = Placement(Rectangle.at(Point { x: 1, y: 3 }, 7, 4), :mirrored, Point { x: 8, y: 1 })
  var fitter = Fitter(original.grid)
  repeat = fitter.fit(original.grid, List.filled(72, u16(0)), placement)
  expect read(write(original, [repeat], borrowed), base)
    == Contents { chart: original, repeats: [repeat], excerpts: borrowed }
}

test "forged excerpts are read or refused, without a panic" {
  base = bases.parse("xo.\n.xo")
  excerpt = Repeat {
    placement: Placement(Rectangle.at(Point { x: 0, y: 0 }, 3, 1), :mirrored, Point { x: 2, y: 0 }),
    swaps: [Swap { from: 0, to: 2 }],
    departures: [Departure { offset: 1, thread: 1 }],
  }

  contents = copy envelope.open(write(lettered(grid_of("abc\ncab")), [], Excerpts(base, [excerpt])))
  for bit in 0..contents.size * 8 {
    var forged = copy contents
    forged[bit / 8] ^= u8(1) << (bit % 8)
    _ = read(envelope.seal(forged, :small_with_base), base).chart.render() catch reason {
      expect reason is Unreadable(:malformed) | Mismatch(:different(_, _))
    }
  }
}

test "a chart comes back with the base's notes, and with the rectangles that it had" (tries: Side) {
  base = bases.parse("xo.\n.xo\n\nx DMC 321\n")
  var original = two_repeats_chart
  original.lettering.notes = base.notes
  borrowed: Excerpts? = if tries % 2 == 0 { none } else { any_excerpts(original, base, tries) }
  file = write_without_notes(read(write(original, two_repeats, borrowed), base), base)
  contents = read(file, base)
  expect file[3] == 5 and contents.chart == original
  expect all_copies(contents.excerpts, contents.repeats) == all_copies(borrowed, two_repeats)
  expect read(file) fails :missing(3, 2)
  expect read(file, bases.parse("xo.\n.xo\n\nx DMC 312\n")) fails :different_notes(3, 2)
}

test "a file can't take the base's notes and have its own too" {
  base = bases.parse("x\n")
  file = write(chart.parse("x\n"), [], excerpts.with_notes(none, base))
  expect read(file, base) fails :malformed
}

test "a forged file that takes the base's notes gives those or is refused, without a panic" {
  base = bases.parse("xo.\n.xo\n\nx DMC 321\n")
  file = write(two_repeats_chart, two_repeats, excerpts.with_notes(none, base))
  contents = envelope.open(file)
  for bit in 0..contents.size * 8 {
    var forged = copy contents
    forged[bit / 8] ^= u8(1) << (bit % 8)
    accepted = read(envelope.seal(forged, :small_with_base_notes), base) catch _ { continue }
    expect accepted.chart.render().ends_with(base.notes)
  }
}
