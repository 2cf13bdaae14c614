// A rectangle that's copied from earlier in the chart, and its description in a packed file.
import cursor/bits { Reader }
import ./chart { Shape, Thread }
import ./fields {
  Sink, Tally, Unreadable, below_bits, digits, put_varying, read_below, read_varying, varying_bits,
  width_below,
}
import ./placement {
  Orientation, Placement, Point, Rectangle, is_in, is_inside, reads_only_known, source_position,
}

// Where the source has one thread, the copy has another.
pub data Swap { from: Thread, to: Thread }

// A stitch that doesn't follow the repeat. Its offset is in reading order, within the target.
pub data Departure { offset: Int, thread: Thread }

// The swaps are in order of `from`, and the departures in order of their offsets.
pub data Repeat { placement: Placement, swaps: List<Swap> = [], departures: List<Departure> = [] }

// What a decoder needs of a repeat.
pub spec fn is_well_formed(repeat: Repeat, shape: Shape) -> Bool {
  is_inside(repeat.placement.target, shape)
    and reads_only_known(repeat.placement, shape)
    and swaps_rise(repeat.swaps)
    and offsets_rise(repeat.departures)
}

pub spec fn are_well_formed(repeats: [Repeat], shape: Shape) -> Bool {
  every repeat in repeats { is_well_formed(repeat, shape) }
}

pub spec fn is_taken(repeats: [Repeat], x: Int, y: Int) -> Bool {
  repeats.any(repeat => is_in(repeat.placement.target, x, y))
}

pub spec fn swaps_rise(swaps: [Swap]) -> Bool {
  every j in 0..swaps.size {
    every i in 0..j { swaps[i].from < swaps[j].from }
  }
}

pub spec fn offsets_rise(departures: [Departure]) -> Bool {
  every j in 0..departures.size {
    every i in 0..j { departures[i].offset < departures[j].offset }
  }
}

// The thread that the repeat gives the cell (x, y), if its source has `from`.
pub spec fn copied(repeat: Repeat, x: Int, y: Int, from: Int) -> Int {
  offset = offset_in(repeat.placement.target, x, y)
  at = repeat.departures.find_where(departure => departure.offset == offset)
  if at is some(k) { repeat.departures[k].thread } else { swapped(repeat.swaps, from) }
}

pub spec fn swapped(swaps: [Swap], from: Int) -> Int {
  if swaps.find_where(swap => swap.from == from) is some(k) { swaps[k].to } else { from }
}

pub spec fn has_departure(repeat: Repeat, x: Int, y: Int) -> Bool {
  repeat.departures.any(departure => departure.offset == offset_in(repeat.placement.target, x, y))
}

spec fn offset_in(target: Rectangle, x: Int, y: Int) -> Int {
  (y - target.top) * (target.right - target.left) + x - target.left
}

pub const length_scale = 4

// The size of a description, as FORMAT.md gives it.
pub spec fn described_bits(repeat: Repeat, shape: Shape) -> Int {
  below_bits(shape.width * shape.height)
    + copy_bits(repeat.placement.target, repeat.swaps.size, shape)
    + listed_bits(repeat.departures, repeat.placement.target, shape)
}

pub spec fn copy_bits(target: Rectangle, swap_count: Int, shape: Shape) -> Int {
  below_bits(target.top * shape.width + target.left)
    + 3
    + varying_bits(target.right - target.left - 1, 4)
    + varying_bits(target.bottom - target.top - 1, 4)
    + varying_bits(swap_count, 0)
    + swap_count * 2 * below_bits(shape.threads)
}

pub spec fn listed_bits(departures: [Departure], target: Rectangle, shape: Shape) -> Int {
  area = (target.right - target.left) * (target.bottom - target.top)
  scale = digits(area / max(departures.size, 1) / 2)
  varying_bits(departures.size, 0) + entries_bits(departures, scale, shape)
}

spec fn entries_bits(departures: [Departure], scale: Int, shape: Shape) -> Int {
  last = departures.last() else return 0
  earlier = departures[..departures.size - 1]
  skipped = last.offset - (earlier.last()?.offset else -1) - 1
  entries_bits(earlier, scale, shape) + varying_bits(skipped, scale) + below_bits(shape.threads)
}

pub fn Repeat.bits(self, shape: Shape) -> Int {
  claim result == described_bits(self, shape)

  var tally = Tally {}
  @write(edit tally, shape)
  tally.bits
}

pub fn Repeat.write<S: Sink>(self, edit sink: S, shape: Shape) {
  // The file spends just the bits that the repeat is charged.
  claim sink.bits_put() == (old sink).bits_put() + described_bits(self, shape)

  sink.put_fixed(@placement.target.corner().index(shape), width_below(shape.area()))
  @write_copy(edit sink, shape)
  write_departures(edit sink, shape, @placement.target, @departures)
}

// Writes all that comes between the start and the departures.
pub fn Repeat.write_copy<S: Sink>(self, edit sink: S, shape: Shape) {
  claim sink.bits_put() == (old sink).bits_put() + copy_bits(@placement.target, @swaps.size, shape)

  target = @placement.target
  start = target.corner().index(shape)
  sink.put_fixed(@placement.source_of(target.left, target.top).index(shape), width_below(start))
  sink.put_fixed(Int(@placement.orientation), width_below(Orientation.all.size))
  put_varying(edit sink, target.width() - 1, length_scale)
  put_varying(edit sink, target.height() - 1, length_scale)

  put_varying(edit sink, @swaps.size, 0)
  spec before = sink.bits_put()
  for k, swap in @swaps {
    invariant sink.bits_put() == before + k * 2 * below_bits(shape.threads)

    sink.put_fixed(swap.from, shape.thread_bits())
    sink.put_fixed(swap.to, shape.thread_bits())
  }
}

pub fn write_departures<S: Sink>(
  edit sink: S,
  shape: Shape,
  target: Rectangle,
  departures: [Departure],
) {
  claim sink.bits_put() == (old sink).bits_put() + listed_bits(departures, target, shape)

  put_varying(edit sink, departures.size, 0)
  if departures.is_empty() { return }

  scale = gap_scale(target, departures.size)
  var next = 0
  spec before = sink.bits_put()
  for k, departure in departures {
    invariant next == if k == 0 { 0 } else { departures[k - 1].offset + 1 }
    invariant sink.bits_put() == before + entries_bits(departures[..k], scale, shape)

    put_varying(edit sink, departure.offset - next, scale)
    sink.put_fixed(departure.thread, shape.thread_bits())
    next = departure.offset + 1
  }
}

pub fn departure_bits(shape: Shape, target: Rectangle, departures: [Departure]) -> Int {
  claim result == listed_bits(departures, target, shape)

  var tally = Tally {}
  write_departures(edit tally, shape, target, departures)
  tally.bits
}

// The gaps between departures are coded to suit their average.
fn gap_scale(target: Rectangle, departure_count: Int) -> Int {
  u64(target.area() / departure_count / 2).bit_width()
}

pub fn read(edit reader: Reader, shape: Shape) -> Repeat fails Unreadable {
  start = read_below(edit reader, shape.area())
  read_at(edit reader, shape, start)
}

// Reads all that follows the start. Every repeat in a file of any version comes from here.
pub fn read_at(edit reader: Reader, shape: Shape, start: Int) -> Repeat fails Unreadable {
  // No file, whoever wrote it, can make a copy read a cell that the decoder doesn't know yet.
  claim if succeeds { is_well_formed(result, shape) }

  if not (0 < start < shape.area()) { fail Unreadable.malformed }
  first_source = Point.of_index(read_below(edit reader, start), shape)
  orientation = Orientation.all[read_below(edit reader, Orientation.all.size)]
  width = read_varying(edit reader, length_scale, shape.width) + 1
  height = read_varying(edit reader, length_scale, shape.height) + 1
  target = Rectangle.at(Point.of_index(start, shape), width, height)
  placed = Placement(target, orientation, first_source)
  if not placed.is_decodable(shape) { fail Unreadable.malformed }

  swaps = read_swaps(edit reader, shape, shape)
  Repeat { placement: placed, swaps, departures: read_departures(edit reader, shape, target) }
}

fn read_thread(edit reader: Reader, shape: Shape) -> Thread fails Unreadable {
  Thread(read_below(edit reader, shape.threads))
}

// `source` is the shape of the chart that's copied from.
pub fn read_swaps(edit reader: Reader, source: Shape, shape: Shape) -> List<Swap> fails Unreadable {
  claim if succeeds { swaps_rise(result) }

  var swaps = List<Swap>()
  for _ in 0..read_varying(edit reader, 0, source.threads + 1) {
    from = read_thread(edit reader, source)
    if swaps.last() is some(last) and last.from >= from { fail Unreadable.malformed }
    swaps.push(Swap { from, to: read_thread(edit reader, shape) })
  }

  swaps
}

pub fn read_departures(edit reader: Reader, shape: Shape, target: Rectangle) -> List<Departure>
    fails Unreadable {
  claim if succeeds { offsets_rise(result) }

  var departures = List<Departure>(), next = 0
  count = read_varying(edit reader, 0, target.area() + 1)
  if count == 0 { return departures }

  scale = gap_scale(target, count)
  for _ in 0..count {
    invariant offsets_rise(departures) and every earlier in departures { earlier.offset < next }

    offset = next + read_varying(edit reader, scale, target.area() - next)
    departures.push(Departure { offset, thread: read_thread(edit reader, shape) })
    next = offset + 1
  }

  departures
}

pub fn Repeat.recolor(self, thread: Thread) -> Thread {
  claim if swaps_rise(@swaps) { result == swapped(@swaps, thread) }

  at = @swaps.partition_point(swap => swap.from < thread)
  if @swaps.get(at) is some(swap) and swap.from == thread { swap.to } else { thread }
}

pub fn Repeat.departs_at(self, x: Int, y: Int) -> Bool {
  claim if result { has_departure(self, x, y) }

  target = @placement.target
  offset = (y - target.top) * target.width() + x - target.left
  at = @departures.partition_point(departure => departure.offset < offset)
  @departures.get(at)?.offset == offset
}

// Whether the cell (x, y) is what the repeat makes of its source, and `known` had that source
// first.
spec fn is_stitched(repeat: Repeat, known: [Thread], shape: Shape, x: Int, y: Int) -> Bool {
  source = source_position(repeat.placement, shape, x, y)
  at = y * shape.width + x
  0 <= source < at < known.size and known[at] == copied(repeat, x, y, known[source])
}

pub proof fn source_is_earlier(repeat: Repeat, shape: Shape, x: Int, y: Int) {
  require is_well_formed(repeat, shape), is_in(repeat.placement.target, x, y)
  claim 0 <= source_position(repeat.placement, shape, x, y) < y * shape.width + x
}

// Adds `count` stitches of one of the target's rows. `known` has every cell before `start`, and
// nothing else, so there's no unknown cell that a mistake could read.
pub fn Repeat.stitch(self, edit known: List<Thread>, shape: Shape, start: Point, count: Int) {
  require known.size == start.index(shape)
  require @placement.target.has(start), 0 <= count <= @placement.target.right - start.x
  proved require is_well_formed(self, shape)
  claim known.size == old known.size + count and known[..old known.size] == old known
  claim every x in start.x..start.x + count { is_stitched(self, known, shape, x, start.y) }

  target = @placement.target
  first = (start.y - target.top) * target.width() + start.x - target.left
  step = @placement.orientation.source_step(Point { x: 1, y: 0 }).index(shape)
  var source = @placement.source_of(start.x, start.y).index(shape)
  var next = @departures.partition_point(departure => departure.offset < first)
  for offset in first..first + count {
    invariant known.size == old known.size + offset - first and known[..old known.size] == old known
    invariant source == source_position(@placement, shape, start.x + offset - first, start.y)
    invariant every k in 0..@departures.size { (k < next) == (@departures[k].offset < offset) }
    invariant every x in start.x..start.x + offset - first {
      is_stitched(self, known, shape, x, start.y)
    }

    // The read below can't fail.
    prove 0 <= source < known.size
    if @departures.get(next) is some(departure) and departure.offset == offset {
      known.push(departure.thread)
      next += 1
    } else {
      known.push(@recolor(known[source]))
    }

    source += step
  }
}
