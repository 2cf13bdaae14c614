// The list of repeats in version 2, which is shorter than version 1's in two ways. A repeat may
// begin a short way after the last one, and it may leave departures to the list of flaws.
import cursor/bits { Reader }
import ../chart { Shape }
import ../fields { Pen, Unreadable, put_varying, read_below, read_fixed, read_varying, width_below }
import ../repeats { Departure, Repeat, are_well_formed, described_bits, offsets_rise }
import ../runs
import ./canvas { Canvas }
import ./flaws { Flaws }

const count_scale = 2

// Each shortcut takes a bit to announce, and is taken only if it's no longer.
pub fn most_bits(repeat: Repeat, shape: Shape) -> Int { repeat.bits(shape) + 2 }

// Most repeats are beside the last, and begin in the same row or one of the next few.
fn near_bits(shape: Shape) -> Int { min(width_below(shape.width) + 1, width_below(shape.area())) }

// Their order doesn't matter to a decoder, and they're shortest to list in that of their starts.
pub fn in_order(take listed: List<Repeat>, shape: Shape) -> List<Repeat> {
  claim is_permutation(result, old listed)

  listed.sort_by_int(repeat => repeat.placement.target.corner().index(shape))
  listed
}

pub fn write(edit pen: Pen, canvas: Canvas, listed: [Repeat]) {
  known = flaws.find(canvas, listed)
  known.write(edit pen)
  put_varying(edit pen, listed.size, count_scale)
  var scribe = Scribe { shape: canvas.shape }
  for repeat in listed { scribe.write(edit pen, repeat, known) }
}

// What `write` would spend on each repeat, apart from the flaws that they share.
pub fn bits_of(canvas: Canvas, listed: [Repeat]) -> List<Int> {
  known = flaws.find(canvas, listed)
  var pen = Pen.new(), scribe = Scribe { shape: canvas.shape }
  listed.map(repeat => {
    before = pen.bits
    scribe.write(edit pen, repeat, known)
    pen.bits - before
  })
}

// The lists are only kept for their room.
type Scribe {
  shape: Shape,
  last_start: Int = 0,
  unmended: List<Departure> = [],
  mends: List<Bool> = [],
}

fn Scribe.write(edit self, edit pen: Pen, repeat: Repeat, known: Flaws) {
  // The file spends no more on the repeat than it's charged.
  claim pen.bits <= old pen.bits + described_bits(repeat, @shape) + 2

  start = repeat.placement.target.corner().index(@shape)
  gap = start - replace(edit @last_start, start)
  is_near = 0 <= gap < 1 << near_bits(@shape)
  pen.put_fixed(Int(is_near), 1)
  if is_near {
    pen.put_fixed(gap, near_bits(@shape))
  } else {
    pen.put_fixed(start, width_below(@shape.area()))
  }

  @mends.clear()
  @unmended.clear()
  @unmended.extend(repeat.departures)
  known.for_each_mend(repeat, mend => {
    at = repeat.departures.partition_point(departure => departure.offset < mend.offset)
    is_mended = repeat.departures.get(at) == mend
    if is_mended { @unmended[at].offset = -1 }
    @mends.push(is_mended)
  })

  @unmended.retain(departure => departure.offset >= 0)
  target = repeat.placement.target
  uses_flaws = @unmended.size < repeat.departures.size
    and repeats.departure_bits(@shape, target, @unmended) + @mends.size
      <= repeats.departure_bits(@shape, target, repeat.departures)

  repeat.write_copy(edit pen, @shape)
  repeats.write_departures(
    edit pen,
    @shape,
    target,
    if uses_flaws { @unmended[..] } else { repeat.departures[..] },
  )
  pen.put_fixed(Int(uses_flaws), 1)
  if uses_flaws {
    for is_mended in @mends { pen.put_fixed(Int(is_mended), 1) }
  }
}

// `bits` has what the file spends on each repeat. The flaws that they share aren't counted.
pub data Listing { repeats: List<Repeat>, bits: List<Int> }

pub fn read(edit reader: Reader, shape: Shape) -> Listing fails Unreadable {
  // No file, whoever wrote it, can make a copy read a cell that the decoder doesn't know yet.
  claim if succeeds { are_well_formed(result.repeats, shape) }

  known = flaws.read(edit reader, shape)
  var listed = Listing { repeats: [], bits: [] }
  var start = 0, total_area = 0, mends = List<Departure>()
  for _ in 0..read_varying(edit reader, count_scale, shape.area()) {
    first_bit = reader.position
    start = if read_fixed(edit reader, 1) == 1 {
      start + read_fixed(edit reader, near_bits(shape))
    } else {
      read_below(edit reader, shape.area())
    }

    var repeat = repeats.read_at(edit reader, shape, start)
    total_area += repeat.placement.target.area()
    if total_area > runs.max_total_area(shape) { fail Unreadable.malformed }
    if read_fixed(edit reader, 1) == 1 {
      mends.clear()
      known.for_each_mend(repeat, mend => {
        if read_fixed(edit reader, 1) == 1 { mends.push(mend) }
      })

      add_departures(edit repeat.departures, mends)
    }

    listed.repeats.push(repeat)
    listed.bits.push(reader.position - first_bit)
  }

  listed
}

fn add_departures(edit departures: List<Departure>, more: [Departure]) fails Unreadable {
  claim if succeeds { offsets_rise(departures) }

  departures.extend(more)
  departures.sort_by(departure => departure.offset)
  for k in 1..departures.size {
    if departures[k].offset == departures[k - 1].offset { fail Unreadable.malformed }
  }
}
