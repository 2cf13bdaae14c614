// Fills in the cells that repeats cover, once all the others are known.
//
// Each repeat gives all of its rectangle, so those that overlap agree. That lets one whose source
// is wholly above it be pasted at once, in tiles, as soon as its top row is reached.
import ../chart { Shape }
import ../placement { Point }
import ../repeats { Repeat, swapped, swaps_rise }
import ./lookup { Lookup }
import ./tiles { Source, store_tile }

// A repeat that reads from its own rows, and so is pasted one row at a time.
data Open { index: Int, left: Int, next_departure: Int = 0, colors: Lookup }

const late_parts = 4

pub fn paste_all(repeats: [Repeat], shape: Shape, edit cells: [u8]) {
  // Most motifs first appear near the top. Once that's complete, each core can take some of the
  // rest.
  early_rows = shape.height / (late_parts + 1)
  part_rows = (shape.height - early_rows).ceil_div(late_parts)
  var waiting = List<Int>(), by_part = List.filled(late_parts, List<Int>()), open = List<Open>()
  for index, repeat in reverse repeats {
    target = repeat.placement.target
    part = (target.top - early_rows) / part_rows
    is_in_part = target.top >= early_rows and target.bottom <= early_rows + (part + 1) * part_rows
    if is_in_part and can_paste_whole(repeat, early_rows) {
      by_part[part].push(index)
    } else {
      waiting.push(index)
    }
  }

  waiting.sort_by(index => -repeats[index].placement.target.top)
  for y in 0..shape.height {
    if y == early_rows {
      split = y * shape.width
      paste_parts(repeats, by_part, shape, cells[..split], edit cells[split..], part_rows)
    }

    before = open.size
    while waiting.last() is some(index) and repeats[index].placement.target.top == y {
      waiting.pop()
      repeat = repeats[index]
      target = repeat.placement.target
      if can_paste_whole(repeat, y) {
        split = y * shape.width
        paste_whole(repeat, shape, cells[..split], edit cells[split..], split)
      } else {
        open.push(Open { index, left: target.left, colors: colors_of(repeat, shape) })
      }
    }

    // From left to right, each finds the row complete up to where it begins.
    if open.size > before { open.sort_by(entry => entry.left) }
    for edit entry in open { entry.paste_row(repeats[entry.index], shape, y, edit cells) }
    open.retain(entry => repeats[entry.index].placement.target.bottom > y + 1)
  }
}

fn can_paste_whole(repeat: Repeat, known_rows: Int) -> Bool {
  target = repeat.placement.target
  repeat.placement.source().bottom <= known_rows and min(target.width(), target.height()) >= 8
}

fn paste_parts(
  repeats: [Repeat],
  by_part: [List<Int>],
  shape: Shape,
  known: [u8],
  edit rest: [u8],
  part_rows: Int,
) {
  part_size = part_rows * shape.width
  rest.parallel_chunks(part_size, (start, edit part) => {
    for index in by_part[start / part_size] {
      paste_whole(repeats[index], shape, known, edit part, known.size + start)
    }
  })
}

pub spec fn has_swaps(colors: Lookup, repeat: Repeat, shape: Shape) -> Bool {
  every key: u8 {
    colors.get(key) == swapped(repeat.swaps, key) and (key >= shape.threads or colors.allows(key))
  }
}

pub inline fn colors_of(repeat: Repeat, shape: Shape) -> Lookup {
  claim if swaps_rise(repeat.swaps) { has_swaps(result, repeat, shape) }

  var colors = Lookup.identity(shape.threads)
  for swap in repeat.swaps { colors.set(u8(swap.from), u8(swap.to)) }
  colors
}

// The last tile of each row and column is moved back, so that it ends with the rectangle.
// `known` begins with the chart's first cell, and `cells` with the one at `start`.
simd fn paste_whole(repeat: Repeat, shape: Shape, known: [u8], edit cells: [u8], start: Size) {
  target = repeat.placement.target
  source = Source(repeat.placement, shape)
  colors = colors_of(repeat, shape)
  (last_x, last_y) = (i32(target.right - 8), i32(target.bottom - 8))
  for top in target.top..target.bottom by 8 {
    y = min(i32(top), last_y)
    for left in target.left..target.right by 8 {
      x = min(i32(left), last_x)
      tile = colors.get_all(source.tile_for(known, x, y))
      store_tile(edit cells, y * shape.width + x - start, u32(shape.width), tile)
    }
  }

  for departure in repeat.departures {
    step = Point { x: departure.offset % target.width(), y: departure.offset / target.width() }
    cells[target.corner().index(shape) + step.index(shape) - start] = u8(departure.thread)
  }
}

fn Open.paste_row(edit self, repeat: Repeat, shape: Shape, y: Int, edit cells: [u8]) {
  target = repeat.placement.target
  step = i32(repeat.placement.orientation.source_step(Point { x: 1, y: 0 }).index(shape))
  var from = repeat.placement.source_of(target.left, y).index(shape)
  var at = y * shape.width + target.left
  end = at + target.width()
  offset_to_position = at - (y - target.top) * target.width()
  loop {
    departure = repeat.departures.get(@next_departure)
    stop = if departure is some(next) { min(next.offset + offset_to_position, end) } else { end }
    for to in at..stop {
      cells[to] = @colors.get(cells[from])
      from += step
    }

    if stop == end { return }
    cells[stop] = u8(repeat.departures[@next_departure].thread)
    @next_departure += 1
    (at, from) = (stop + 1, from + step)
  }
}
