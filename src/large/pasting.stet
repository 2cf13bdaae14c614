// Fills in the cells that repeats cover, once all the others are known.
//
// Each repeat gives all of its rectangle, so those that overlap agree. That lets one whose source
// is wholly above it be pasted at once, in tiles, as soon as its top row is reached.
import ../chart { Shape }
import ../placement { Point }
import ../repeats { Repeat }
import ./lookup { Lookup }
import ./tiles { Source, store_tile }

// A repeat that reads from its own rows, and so is pasted one row at a time.
data Open { index: Int, left: Int, next_departure: Int = 0, colors: Lookup }

pub fn paste_all(repeats: [Repeat], shape: Shape, edit cells: [u8]) {
  var waiting = List.filled_by(repeats.size, index => index), open = List<Open>()
  waiting.sort_by_int(index => -repeats[index].placement.target.top)
  for y in 0..shape.height {
    before = open.size
    while waiting.last() is some(index) and repeats[index].placement.target.top == y {
      waiting.pop()
      repeat = repeats[index]
      target = repeat.placement.target
      if repeat.placement.source().bottom <= y and min(target.width(), target.height()) >= 8 {
        paste_whole(repeat, shape, edit cells)
      } else {
        open.push(Open { index, left: target.left, colors: colors_of(repeat, shape) })
      }
    }

    // From left to right, each finds the row complete up to where it begins.
    if open.size > before { open.sort_by(entry => entry.left) }
    for edit entry in open { entry.paste_row(repeats[entry.index], shape, y, edit cells) }
    open.retain(entry => repeats[entry.index].placement.target.bottom > y + 1)
  }
}

inline fn colors_of(repeat: Repeat, shape: Shape) -> Lookup {
  var colors = Lookup.identity(shape.threads)
  for swap in repeat.swaps { colors.set(u8(swap.from), u8(swap.to)) }
  colors
}

// The last tile of each row and column is moved back, so that it ends with the rectangle.
simd fn paste_whole(repeat: Repeat, shape: Shape, edit cells: [u8]) {
  target = repeat.placement.target
  source = Source(repeat.placement, shape)
  colors = colors_of(repeat, shape)
  (last_x, last_y) = (i32(target.right - 8), i32(target.bottom - 8))
  for top in target.top..target.bottom by 8 {
    y = min(i32(top), last_y)
    for left in target.left..target.right by 8 {
      x = min(i32(left), last_x)
      tile = colors.get_all(source.tile_for(cells, x, y))
      store_tile(edit cells, y * shape.width + x, u32(shape.width), tile)
    }
  }

  for departure in repeat.departures {
    step = Point { x: departure.offset % target.width(), y: departure.offset / target.width() }
    cells[target.corner().index(shape) + step.index(shape)] = u8(departure.thread)
  }
}

fn Open.paste_row(edit self, repeat: Repeat, shape: Shape, y: Int, edit cells: [u8]) {
  target = repeat.placement.target
  step = i32(repeat.placement.orientation.source_step(Point { x: 1, y: 0 }).index(shape))
  var from = repeat.placement.source_of(target.left, y).index(shape)
  var at = y * shape.width + target.left
  end = at + target.width()
  offset_to_position = at - (y - target.top) * target.width()
  loop {
    departure = repeat.departures.get(@next_departure)
    stop = if departure is some(next) { min(next.offset + offset_to_position, end) } else { end }
    for to in at..stop {
      cells[to] = @colors.get(cells[from])
      from += step
    }

    if stop == end { return }
    cells[stop] = u8(repeat.departures[@next_departure].thread)
    @next_departure += 1
    (at, from) = (stop + 1, from + step)
  }
}
