import ../placement { Placement, Point, Rectangle }
import ../repeats { Swap }
import ../chart_helpers { any_excerpts, base_of, drawn, noise }
import ./helpers { any_repeats, large_chart_of }

test "a chart comes back with its repeats and notes, in one band or several" (
  seed: u16,
  notes: List<u8>,
) {
  grid = noise(64 + seed % 9, 65 + seed % 70, [2, 7, 100][seed % 3], seed)
  var chart = large_chart_of(grid)
  chart.lettering.notes = notes
  repeats = any_repeats(grid, 10)
  strips = strip_count(grid.shape)
  layout = Layout(grid.shape, repeats, if seed % 2 == 0 { [0, strips] } else { [0, 1, strips] })
  contents = read(write_in_bands(chart, repeats, layout))
  expect contents.chart == chart and contents.repeats == repeats
}

test "a chart comes back with its excerpts too, which its repeats may read and overlap" (
  seed: u16,
) {
  grid = noise(64 + seed % 9, 65, [2, 7, 100][seed % 3], seed)
  (chart, base) = (large_chart_of(grid), base_of(noise(20, 30, [3, 300][seed % 2], 1)))
  (borrowed, repeats) = (any_excerpts(chart.widened(), base, 12), any_repeats(grid, 6))
  file = write_with_base(chart, repeats, borrowed, Baseline(chart.canvas, 0))
  contents = read(file, base)
  expect contents.chart == chart and contents.repeats == repeats and contents.excerpts == borrowed
  expect read(file) fails :missing(20, 30)
}

test "a chart comes back with the base's notes, and with the rectangles and the code that it had" (
  seed: u16,
) {
  grid = noise(64 + seed % 9, 65, [2, 7, 100][seed % 3], seed)
  base = bases.parse("xo.\n.xo\n\nx DMC 321\n")
  var chart = large_chart_of(grid)
  chart.lettering.notes = base.notes
  borrowed: Excerpts? = if seed % 2 == 0 { none } else { any_excerpts(chart.widened(), base, 12) }
  repeats = any_repeats(grid, 6)
  layout =
    Layout(grid.shape, all_copies(borrowed, repeats), if seed % 4 < 2 { [0, 2] } else { [0, 1, 2] })
  whole = write_in_bands(chart, repeats, layout, borrowed)
  file = write_without_notes(whole, read(whole, base), base)
  contents = read(file, base)
  expect file[3] == 6 and contents.chart == chart
  expect all_copies(contents.excerpts, contents.repeats) == all_copies(borrowed, repeats)

  // The last five bytes are the empty notes and the checksum.
  expect whole.contains(file[4 + contents.sections.tables_start..file.size - 5])
  expect read(file) fails :missing(3, 2)
  expect read(file, bases.parse("xo.\n.xo\n\nx DMC 312\n")) fails :different_notes(3, 2)
}

test "no file is under the least size, even if one repeat leaves nothing to code" (
  seed: u16,
  notes: List<u8>,
) {
  var chart = large_chart_of(drawn(64, 64, [1, 2, 255][seed % 3], (_, _) => 0))
  chart.lettering.notes = notes
  rest =
    Placement(Rectangle { left: 0, top: 1, right: 64, bottom: 64 }, :upright, Point { x: 0, y: 0 })
  repeats: List<Repeat> = if seed % 2 == 0 { [] } else { [Repeat { placement: rest }] }
  expect least_size(chart) <= write(chart, repeats).size
}

test "a repeat is kept just if it makes the file smaller, whether it covers little or much" {
  side = each(20, 32)
  corner = Point { x: 32, y: 32 }
  repeat = Repeat { placement: Placement.of_squares(corner, :upright, Point { x: 0, y: 0 }, side) }
  unit = noise(32, 32, each(1, 4), 1)
  chart = large_chart_of(drawn(64, 64, 4, (x, y) => unit.cells[y % 32 * 32 + x % 32]))

  // The estimate may be far out either way.
  plain_cost = each(low_estimate(chart.canvas), 0, 1 << 40)
  contents = read(write_smaller(chart, [repeat], Baseline(chart.canvas, plain_cost)))
  expect contents.chart == chart and contents.repeats.size == Int(unit.shape.threads > 1)
}

test "a chart with no repeats is said to exceed a size only if it does, and is if it's twice that" {
  speckles = noise(640, 400, each(2, 50), 1)
  top = each(0, 300)
  chart = large_chart_of(drawn(640, 400, 50, (x, y) => if y < top {
    0
  } else {
    speckles.cells[y * 640 + x]
  }))

  baseline = Baseline(chart.canvas, 1 << 40)
  plain = baseline.write(chart)
  expect baseline.layout.band_count() > 1 and plain == write(chart, [])
  expect not baseline.exceeds(chart.canvas.cells, plain.size)
  expect baseline.exceeds(chart.canvas.cells, plain.size / 2)
}

test "a file whose repeats disagree where they overlap is refused, whichever is listed first" {
  chart = large_chart_of(drawn(64, 64, 2, (_, _) => 0))
  copies = [(20, 20), (28, 28)].map(((x, y)) => {
    Repeat { placement: Placement.of_squares(Point { x, y }, :upright, Point { x: 0, y: 0 }, 9) }
  })

  expect read(write(chart, copies)).chart == chart

  recolored = Repeat { ..copies[1], swaps: [Swap { from: 0, to: 1 }] }
  expect read(write(chart, each([copies[0], recolored], [recolored, copies[0]]))) fails :malformed
}

test "a chart with the most threads comes back" {
  chart = large_chart_of(noise(64, 64, canvas.max_threads, 1))
  expect read(write(chart, [])).chart == chart
}

test "a shape that this version isn't for is refused" {
  grid = each(noise(63, 64, 2, 1), noise(64, 63, 2, 1), noise(64, 64, 256, 1))
  var pen = Pen.new()
  packed.write_header(edit pen, grid.shape, large_chart_of(grid).lettering)
  pen.put_fixed(0xffff_ffff, 32)
  expect read(envelope.seal(pen.finish(), :large)) fails :malformed
}

// Damage that the checksum can't see. It spares the chart's size, since a larger one is only slow.
test "a forged file is read or refused, without a panic" (changes: [(u16, u8); 3], seed: u16) {
  speckle = noise(8, 8, 5, seed)
  grid = drawn(64, 64, 5, (x, y) => if x < 8 { speckle.cells[y % 8 * 8 + x] } else { 0 })
  contents = copy envelope.open(write(large_chart_of(grid), any_repeats(grid, 5)))
  expect read(envelope.seal(contents + [0], :large)) fails :malformed
  for (at, byte) in changes {
    var forged = copy contents
    forged[2 + at % (forged.size - 2)] = byte
    _ = read(envelope.seal(forged, :large)).chart.render(add: _ => {}) catch reason {
      expect reason is Unreadable(:malformed)
    }
  }
}
