// Fills in the cells that repeats cover, once all the others are known.
//
// Each repeat gives all of its rectangle, so those that overlap agree. That lets one whose source
// is wholly above it be pasted at once, in tiles, as soon as its top row is reached.
part pasting_order

import ../chart { Shape }
import ../placement { Placement, Point, is_in, source_column, source_row }
import ../repeats { Repeat, are_well_formed, swapped, swaps_rise }
import ./lookup { Lookup }
import ./tiles { Source, store_tile }

// A repeat that reads from its own rows, and so is pasted one row at a time.
data Open { index: Int, left: Int, next_departure: Int = 0, colors: Lookup }

// Most motifs first appear near the top. Once those early rows are complete, each core can take the
// late repeats in a part of the rest. The others wait for their top row, with the next one last.
type Schedule {
  early_rows: Int,
  part_rows: Int,
  by_part: List<List<Int>>,
  waiting: List<Int>,
  open: List<Open> = [],
}

const late_parts = 4

// For each repeat, the row that it has been pasted down to. Only the proofs keep this.
type Progress { reached: ProofOnly<List<Int>> }

pub fn paste_all(repeats: [Repeat], shape: Shape, edit cells: [u8]) {
  proved require are_well_formed(repeats, shape)

  var schedule = Schedule(repeats, shape)
  var progress = Progress { reached: proof_only(repeats.map(_ => 0)) }
  for y in 0..shape.height {
    invariant schedule.is_at(repeats, progress, y) and go_rightward(schedule.open)

    if y == schedule.early_rows { progress.paste_late(repeats, schedule, shape, edit cells) }
    schedule.begin_row(repeats, edit progress, shape, y, edit cells)
    schedule.finish_row(repeats, edit progress, shape, y, edit cells)
  }

  // No repeat has been left out.
  prove every k in 0..repeats.size { has_reached(progress, k, bottom_of(repeats, k)) }
}

fn Schedule.new(repeats: [Repeat], shape: Shape) -> Schedule {
  proved require are_well_formed(repeats, shape)
  claim are_waiting(result.waiting, repeats, 0) and result.open.is_empty()
  claim are_late(result.by_part, repeats, result.early_rows)
    and 0 <= result.early_rows < shape.height
  claim every k in 0..repeats.size { result.waiting.has(k) or is_late(result.by_part, k) }

  early_rows = shape.height / (late_parts + 1)
  part_rows = (shape.height - early_rows).ceil_div(late_parts)
  var waiting = List<Int>(), by_part = List.filled(late_parts, List<Int>())
  for index, repeat in reverse repeats {
    invariant every k in index..repeats.size { waiting.has(k) or is_late(by_part, k) }

    target = repeat.placement.target
    part = (target.top - early_rows) / part_rows
    is_in_part = target.top >= early_rows and target.bottom <= early_rows + (part + 1) * part_rows
    if is_in_part and can_paste_whole(repeat, early_rows) {
      by_part[part].push(index)
    } else {
      waiting.push(index)
    }
  }

  waiting.sort_by(index => -repeats[index].placement.target.top)
  Schedule { early_rows, part_rows, by_part, waiting }
}

// Pastes or opens each repeat that begins in the row.
fn Schedule.begin_row(
  edit self,
  repeats: [Repeat],
  edit progress: Progress,
  shape: Shape,
  y: Int,
  edit cells: [u8],
) {
  proved require are_well_formed(repeats, shape)
  proved require @is_at(repeats, progress, y) and go_rightward(@open)
  proved require y != @early_rows or late_are_pasted(@by_part, repeats, progress)
  claim @is_at(repeats, progress, y)
    and go_rightward(@open)
    and are_waiting(@waiting, repeats, y + 1)
  claim y != @early_rows or late_are_pasted(@by_part, repeats, progress)

  before = @open.size
  while @waiting.last() is some(index) and repeats[index].placement.target.top == y {
    invariant @is_at(repeats, progress, y)

    @waiting.pop()
    repeat = repeats[index]
    if can_paste_whole(repeat, y) {
      progress.paste_whole(repeats, index, shape, edit cells)
    } else {
      left = repeat.placement.target.left
      @open.push(Open { index, left, colors: colors_of(repeat, shape) })
    }
  }

  if @open.size > before { @open.sort_by(entry => entry.left) }
}

// From left to right, each open repeat finds the row complete up to where it begins.
fn Schedule.finish_row(
  edit self,
  repeats: [Repeat],
  edit progress: Progress,
  shape: Shape,
  y: Int,
  edit cells: [u8],
) {
  proved require are_well_formed(repeats, shape)
  proved require @is_at(repeats, progress, y)
    and go_rightward(@open)
    and are_waiting(@waiting, repeats, y + 1)
  proved require y != @early_rows or late_are_pasted(@by_part, repeats, progress)
  claim @is_at(repeats, progress, y + 1) and go_rightward(@open)

  for at in 0..@open.size {
    invariant @is_at(repeats, progress, y) and go_rightward(@open)
    invariant y != @early_rows or late_are_pasted(@by_part, repeats, progress)
    invariant every earlier in 0..at { has_reached(progress, @open[earlier].index, y + 1) }

    progress.paste_row(repeats, edit @open[at], shape, y, edit cells)
  }

  @open.retain(entry => repeats[entry.index].placement.target.bottom > y + 1)
}

// All pasting goes through the next three, and each requires that what it reads is filled in.
fn Progress.paste_whole(edit self, repeats: [Repeat], index: Int, shape: Shape, edit cells: [u8]) {
  proved require 0 <= index < repeats.size == @reached.size
  proved require reads_above(repeats[index].placement, top_of(repeats, index))
  proved require source_is_filled(repeats, self, repeats[index].placement)
  claim is_advanced(self, old self, index, bottom_of(repeats, index))

  target = repeats[index].placement.target
  split = target.top * shape.width
  paste_tiles(repeats[index], shape, cells[..split], edit cells[split..], split)
  @reached = proof_only(@reached.with_item_at(index, max(@reached[index], target.bottom)))
}

fn Progress.paste_row(
  edit self,
  repeats: [Repeat],
  edit entry: Open,
  shape: Shape,
  y: Int,
  edit cells: [u8],
) {
  proved require 0 <= entry.index < repeats.size == @reached.size
  proved require top_of(repeats, entry.index) <= y < bottom_of(repeats, entry.index)
  proved require row_source_is_filled(repeats, self, repeats[entry.index].placement, y)
  claim is_advanced(self, old self, entry.index, y + 1)

  entry.paste_row(repeats[entry.index], shape, y, edit cells)
  @reached = proof_only(@reached.with_item_at(entry.index, max(@reached[entry.index], y + 1)))
}

// The sources are filled in before any core starts, so none has to wait for another.
fn Progress.paste_late(
  edit self,
  repeats: [Repeat],
  schedule: Schedule,
  shape: Shape,
  edit cells: [u8],
) {
  proved require @reached.size == repeats.size
  proved require are_late(schedule.by_part, repeats, schedule.early_rows)
  proved require every k in 0..repeats.size {
    if is_late(schedule.by_part, k) { source_is_filled(repeats, self, repeats[k].placement) }
  }

  claim @reached.size == repeats.size and late_are_pasted(schedule.by_part, repeats, self)
  claim every k in 0..repeats.size { @reached[k] >= old @reached[k] }

  split = schedule.early_rows * shape.width
  paste_parts(
    repeats,
    schedule.by_part,
    shape,
    cells[..split],
    edit cells[split..],
    schedule.part_rows,
  )
  @reached = proof_only(with_late(@reached, schedule.by_part, repeats))
}

fn can_paste_whole(repeat: Repeat, known_rows: Int) -> Bool {
  claim if result { reads_above(repeat.placement, known_rows) }

  target = repeat.placement.target
  repeat.placement.source().bottom <= known_rows and min(target.width(), target.height()) >= 8
}

fn paste_parts(
  repeats: [Repeat],
  by_part: [List<Int>],
  shape: Shape,
  known: [u8],
  edit rest: [u8],
  part_rows: Int,
) {
  part_size = part_rows * shape.width
  rest.parallel_chunks(part_size, (start, edit part) => {
    for index in by_part[start / part_size] {
      paste_tiles(repeats[index], shape, known, edit part, known.size + start)
    }
  })
}

pub spec fn has_swaps(colors: Lookup, repeat: Repeat, shape: Shape) -> Bool {
  every key: u8 {
    colors.get(key) == swapped(repeat.swaps, key) and (key >= shape.threads or colors.allows(key))
  }
}

pub inline fn colors_of(repeat: Repeat, shape: Shape) -> Lookup {
  claim if swaps_rise(repeat.swaps) { has_swaps(result, repeat, shape) }

  var colors = Lookup.identity(shape.threads)
  for swap in repeat.swaps { colors.set(u8(swap.from), u8(swap.to)) }
  colors
}

// The last tile of each row and column is moved back, so that it ends with the rectangle.
// `known` begins with the chart's first cell, and `cells` with the one at `start`.
simd fn paste_tiles(repeat: Repeat, shape: Shape, known: [u8], edit cells: [u8], start: Size) {
  target = repeat.placement.target
  source = Source(repeat.placement, shape)
  colors = colors_of(repeat, shape)
  (last_x, last_y) = (i32(target.right - 8), i32(target.bottom - 8))
  for top in target.top..target.bottom by 8 {
    y = min(i32(top), last_y)
    for left in target.left..target.right by 8 {
      x = min(i32(left), last_x)
      tile = colors.get_all(source.tile_for(known, x, y))
      store_tile(edit cells, y * shape.width + x - start, u32(shape.width), tile)
    }
  }

  for departure in repeat.departures {
    step = Point { x: departure.offset % target.width(), y: departure.offset / target.width() }
    cells[target.corner().index(shape) + step.index(shape) - start] = u8(departure.thread)
  }
}

fn Open.paste_row(edit self, repeat: Repeat, shape: Shape, y: Int, edit cells: [u8]) {
  target = repeat.placement.target
  step = i32(repeat.placement.orientation.source_step(Point { x: 1, y: 0 }).index(shape))
  var from = repeat.placement.source_of(target.left, y).index(shape)
  var at = y * shape.width + target.left
  end = at + target.width()
  offset_to_position = at - (y - target.top) * target.width()
  loop {
    departure = repeat.departures.get(@next_departure)
    stop = if departure is some(next) { min(next.offset + offset_to_position, end) } else { end }
    for to in at..stop {
      cells[to] = @colors.get(cells[from])
      from += step
    }

    if stop == end { return }
    cells[stop] = u8(repeat.departures[@next_departure].thread)
    @next_departure += 1
    (at, from) = (stop + 1, from + step)
  }
}
