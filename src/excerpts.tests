import ./repeats { Swap }
import ./chart_helpers { Side, Threads, any_excerpts, base_of, lettered, noise }

fn reread(excerpts: Excerpts, shape: Shape, symbols: [Char], base: read Base?) -> Pasted {
  var pen = Pen.new()
  excerpts.write(edit pen, shape)
  bytes = pen.finish()
  var reader = bits.reader(bytes)
  read(edit reader, shape, symbols, base, excerpts.takes_notes())
}

test "excerpts come back, and give the chart's stitches in their rectangles" (
  width: Side,
  height: Side,
  threads: Threads,
  base_threads: Threads,
) {
  chart = lettered(noise(width, height, threads, 1))
  base = base_of(noise(7, 5, base_threads, 2))
  excerpts = any_excerpts(chart, base, 16)
  pasted = reread(excerpts, chart.grid.shape, chart.lettering.symbols, base)
  expect pasted.excerpts == excerpts
  for at, thread in chart.grid.cells {
    cell = Point { x: at % width, y: at / width }
    is_covered = excerpts.listed.any(excerpt => excerpt.placement.target.has(cell))
    expect pasted.cells[at] == if is_covered { thread } else { 0 }
  }
}

const tall = Shape { width: 2, height: 3, threads: 3 }

const whole = Repeat {
  placement: Placement(Rectangle.whole(tall), :turned_right, Point { x: 0, y: 1 }),
  swaps: [Swap { from: 2, to: 0 }],
}

fn pasted_from(text: Str, listed: [Repeat]) -> List<Thread> {
  base = bases.parse(text)
  reread(Excerpts(base, copy listed), tall, ['#', 'o', 'x'], base).cells
}

test "a thread keeps its symbol, unless it's swapped or departed from" {
  expect pasted_from("xo.\noox", [whole]) == [1, 2, 1, 1, 2, 0]

  strayed = Repeat { ..whole, departures: [Departure { offset: 2, thread: 0 }] }
  expect pasted_from("xo.\noox", [strayed, whole]) == [1, 2, 0, 1, 2, 0]
}

test "an excerpt is refused if it leaves the base, or copies a thread that the chart lacks" {
  expect pasted_from("xo\n.o\nox", [whole]) fails :malformed
  expect pasted_from("xo.\noox", [Repeat { ..whole, swaps: [] }]) fails :malformed
}

test "excerpts can't cover a chart more than 16 times over" {
  base = base_of(noise(5, 5, 1, 1))
  all_of_it = Repeat {
    placement: Placement(Rectangle.whole(base.grid.shape), :upright, Point { x: 0, y: 0 }),
  }

  _ = reread(Excerpts(base, List.filled(16, all_of_it)), base.grid.shape, base.symbols, base)
  expect reread(
    Excerpts(base, List.filled(17, all_of_it)),
    base.grid.shape,
    base.symbols,
    base,
  ) fails :malformed
}

test "a base that's missing or different is refused, with the right one's size" {
  excerpts = Excerpts(bases.parse("xo.\noox"), [])
  expect reread(excerpts, tall, [], none) fails :missing(3, 2)
  expect reread(excerpts, tall, [], bases.parse(each("xo.\nooo", "x"))) fails :different(3, 2)
}

test "a base gives its notes only to a file that names them" {
  base = bases.parse("xo.\noox\n\nx DMC 321\n")
  expect reread(Excerpts(base, []), tall, [], base).notes is none

  resaved = bases.parse("\u{feff}xo.\r\noox\n\nx DMC 321\n")
  pasted = reread(with_notes(none, base), tall, [], each(base, resaved))
  expect pasted.excerpts == with_notes(none, base)
  expect pasted.notes is some(notes) and notes == "\n\nx DMC 321\n".bytes
}

test "a file that names the notes refuses a base with any others, or with other stitches" {
  excerpts = with_notes(none, bases.parse("xo.\noox\n\nx DMC 321\n"))
  expect reread(excerpts, tall, [], none) fails :missing(3, 2)
  expect reread(excerpts, tall, [], bases.parse("xo.\nooo\n\nx DMC 321\n")) fails :different(3, 2)

  notes = each("", "\n\nx DMC 312\n", "\n\nx DMC 321", "\n\nx DMC 321\n\n", "\r\n\nx DMC 321\n")
  expect reread(excerpts, tall, [], bases.parse("xo.\noox{notes}")) fails :different_notes(3, 2)
}
