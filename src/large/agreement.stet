// Checks that a finished chart is what its repeats say.
//
// Pasting doesn't go in reading order, and where repeats overlap, the last to be pasted wins. If
// each repeat holds afterward, then neither of those has made any difference.
import masks
import parallel
import ../placement { Point, is_in, source_position }
import ../repeats {
  Repeat, are_well_formed, copied, has_departure, is_taken, is_well_formed, source_is_earlier,
}
import ./canvas { Canvas }
import ./lookup { Lookup }
import ./pasting { colors_of, has_swaps }
import ./tiles { Source, cell_at, cells_in, load_tile }

// Whether each cell of the rectangle is what the repeat makes of its source.
pub spec fn holds_in(repeat: Repeat, canvas: Canvas) -> Bool {
  target = repeat.placement.target
  every y in target.top..target.bottom {
    every x in target.left..target.right { is_copy(repeat, canvas, x, y) }
  }
}

spec fn is_copy(repeat: Repeat, canvas: Canvas, x: Int, y: Int) -> Bool {
  from = cell_at(canvas.cells, source_position(repeat.placement, canvas.shape, x, y))
  cell_at(canvas.cells, y * canvas.shape.width + x) == copied(repeat, x, y, from)
}

pub fn all_agree(repeats: [Repeat], canvas: Canvas) -> Bool {
  proved require are_well_formed(repeats, canvas.shape)
  claim if result {
    every repeat in repeats { holds_in(repeat, canvas) }
  }

  not parallel.filled_by(repeats.size, k => agrees(repeats[k], canvas)).has(false)
}

simd fn agrees(repeat: Repeat, canvas: Canvas) -> Bool {
  proved require is_well_formed(repeat, canvas.shape)
  claim if result { holds_in(repeat, canvas) }

  if not has_departures(repeat, canvas) { return false }
  target = repeat.placement.target
  source = Source(repeat.placement, canvas.shape)
  colors = colors_of(repeat, canvas.shape)
  for row in 0..target.height().ceil_div(8) {
    invariant holds_over(
      repeat,
      canvas,
      target.left,
      target.top,
      target.right - target.left,
      8 * row,
    )

    y = target.top + 8 * row
    for column in 0..target.width().ceil_div(8) {
      invariant holds_over(repeat, canvas, target.left, y, 8 * column, 8)

      x = target.left + 8 * column
      if not tile_agrees(repeat, canvas, source, colors, x, y) { return false }
    }
  }

  true
}

fn has_departures(repeat: Repeat, canvas: Canvas) -> Bool {
  proved require is_well_formed(repeat, canvas.shape)
  claim if result { keeps_departures(repeat, canvas) }

  target = repeat.placement.target
  repeat.departures.all(departure => {
    (x, y) = (departure.offset % target.width(), departure.offset / target.width())
    cell = Point { x: target.left + x, y: target.top + y }
    canvas.cells[cell.index(canvas.shape)] == departure.thread
  })
}

// Each cell that's unlike its source has to be a departure. `colors` can't be trusted with a thread
// that the chart doesn't have, so one of those counts as unlike.
inline fn tile_agrees(
  repeat: Repeat,
  canvas: Canvas,
  source: Source,
  colors: Lookup,
  x: Int,
  y: Int,
) -> Bool {
  proved require keeps_departures(repeat, canvas)
  proved require source.follows(repeat.placement, canvas.shape)
  proved require has_swaps(colors, repeat, canvas.shape)
  claim if result { holds_over(repeat, canvas, x, y, 8, 8) }

  from = source.tile_for(canvas.cells, i32(x), i32(y))
  expected = colors.get_all(from)
  found = load_tile(canvas.cells, y * canvas.shape.width + x, u32(canvas.shape.width))
  last_thread = u8(canvas.shape.threads - 1)
  unlike = cells_in(repeat.placement.target, x, y)
    & masks.bitmask_x64(k => (expected[k] != found[k]) | (from[k] > last_thread))
  var left = unlike
  while left != 0 {
    invariant every k in 0..64 {
      if has_bit(unlike, k) and not has_bit(left, k) { has_departure(repeat, x + k % 8, y + k / 8) }
    }

    k = left.trailing_zeros()
    if not repeat.departs_at(x + k % 8, y + k / 8) { return false }
    left &= left - 1
  }

  prove every down in y..y + 8 {
    every across in x..x + 8 {
      if is_in(repeat.placement.target, across, down) { is_copy(repeat, canvas, across, down) }
    }
  } by {
    spec k = 8 * (down - y) + across - x
    tiles.reads_the_source(source, repeat.placement, canvas.shape, x, y, k)
    departure_is_kept(repeat, canvas, across, down)
  }

  true
}

// Whether the repeat holds in those cells, apart from any that are outside its rectangle.
spec fn holds_over(
  repeat: Repeat,
  canvas: Canvas,
  left: Int,
  top: Int,
  width: Int,
  height: Int,
) -> Bool {
  every y in top..top + height {
    every x in left..left + width {
      if is_in(repeat.placement.target, x, y) { is_copy(repeat, canvas, x, y) }
    }
  }
}

spec fn keeps_departures(repeat: Repeat, canvas: Canvas) -> Bool {
  target = repeat.placement.target
  width = max(target.right - target.left, 1)
  every departure in repeat.departures {
    (x, y) = (target.left + departure.offset % width, target.top + departure.offset / width)
    cell_at(canvas.cells, y * canvas.shape.width + x) == departure.thread
  }
}

proof fn departure_is_kept(repeat: Repeat, canvas: Canvas, x: Int, y: Int) {
  require keeps_departures(repeat, canvas), is_in(repeat.placement.target, x, y)
  claim if has_departure(repeat, x, y) { is_copy(repeat, canvas, x, y) }
}

// The uncovered cells leave just one chart that the repeats hold in. So the order of pasting
// can't change what a file gives.
pub proof fn only_one_chart_agrees(repeats: [Repeat], a: Canvas, b: Canvas) {
  require a.shape == b.shape
  require every repeat in repeats {
    is_well_formed(repeat, a.shape) and holds_in(repeat, a) and holds_in(repeat, b)
  }

  require every at in 0..a.cells.size {
    is_taken(repeats, at % a.shape.width, at / a.shape.width) or a.cells[at] == b.cells[at]
  }

  claim a.cells == b.cells

  prove every at in 0..a.cells.size { a.cells[at] == b.cells[at] } by {
    spec x = at % a.shape.width
    spec y = at / a.shape.width
    if repeats.find_where(repeat => is_in(repeat.placement.target, x, y)) is some(k) {
      source_is_earlier(repeats[k], a.shape, x, y)
      prove is_copy(repeats[k], a, x, y) and is_copy(repeats[k], b, x, y)
    }
  }
}
