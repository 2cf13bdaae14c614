// An excerpt is a rectangle that's copied from a base, and not from the chart itself.
//
// It's held as a Repeat whose source is in the base, as is the `from` of each swap. A thread with
// no swap keeps its symbol. Excerpts read nothing of the new chart, so they're all pasted first.
import cursor/bits { Reader }
import ./bases { Base, Fingerprint, Mismatch, fingerprint_size }
import ./chart { Shape, Thread, max_cells }
import ./fields {
  Pen, Sink, Tally, Unreadable, below_bits, put_varying, read_below, read_fixed, read_varying,
  varying_bits, width_below,
}
import ./placement {
  Orientation, Placement, Point, Rectangle, is_inside, reads_inside, source_position,
}
import ./repeats { Departure, Repeat, length_scale, listed_bits }
import ./runs

const base_length_scale = 6
const count_scale = 2

// All that a file says about its base.
pub data Excerpts {
  base: Shape,
  fingerprint: Fingerprint,
  listed: List<Repeat>,
  notes_fingerprint: Fingerprint? = none,  // A file has this if it takes its notes from the base.
}

pub fn Excerpts.new(base: Base, take listed: List<Repeat>) -> Excerpts {
  Excerpts { base: base.grid.shape, fingerprint: base.fingerprint, listed }
}

// What a file with these excerpts, or with none, says about its base once it takes the notes too.
pub fn with_notes(borrowed: read Excerpts?, base: Base) -> Excerpts {
  Excerpts {
    ..Excerpts(base, all_copies(borrowed, [])),
    notes_fingerprint: base.notes_fingerprint(),
  }
}

pub fn Excerpts.takes_notes(self) -> Bool { @notes_fingerprint is not none }

// The notes are the base's, and have the fingerprint that the file names.
pub spec fn are_named_notes(notes: [u8], borrowed: read Excerpts?, given: read Base?) -> Bool {
  given is some(base)
    and notes == base.notes
    and borrowed?.notes_fingerprint == base.notes_fingerprint()
}

// All of a file's rectangles, in the order that it lists them.
pub fn all_copies(excerpts: read Excerpts?, repeats: [Repeat]) -> List<Repeat> {
  if excerpts is some(borrowed) { borrowed.listed + repeats } else { copy repeats }
}

pub spec fn all_fit(excerpts: [Repeat], shape: Shape, base: Shape) -> Bool {
  every excerpt in excerpts {
    is_inside(excerpt.placement.target, shape) and reads_inside(excerpt.placement, base)
  }
}

// The size of a description, as FORMAT.md gives it.
pub spec fn described_bits(excerpt: Repeat, shape: Shape, base: Shape) -> Int {
  target = excerpt.placement.target
  below_bits(shape.width * shape.height)
    + below_bits(base.width * base.height)
    + 3
    + varying_bits(target.right - target.left - 1, 4)
    + varying_bits(target.bottom - target.top - 1, 4)
    + varying_bits(excerpt.swaps.size, 0)
    + excerpt.swaps.size * (below_bits(base.threads) + below_bits(shape.threads))
    + listed_bits(excerpt.departures, target, shape)
}

pub fn bits_of(excerpt: Repeat, shape: Shape, base: Shape) -> Int {
  claim result == described_bits(excerpt, shape, base)

  var tally = Tally {}
  write_excerpt(edit tally, excerpt, shape, base)
  tally.bits
}

pub fn Excerpts.write(self, edit pen: Pen, shape: Shape) {
  put_varying(edit pen, @base.width - 1, base_length_scale)
  put_varying(edit pen, @base.height - 1, base_length_scale)
  write_fingerprint(edit pen, @fingerprint)
  if @notes_fingerprint is some(fingerprint) { write_fingerprint(edit pen, fingerprint) }
  put_varying(edit pen, @listed.size, count_scale)
  for excerpt in @listed { write_excerpt(edit pen, excerpt, shape, @base) }
}

fn write_fingerprint(edit pen: Pen, fingerprint: Fingerprint) {
  for byte in fingerprint { pen.put_fixed(byte, 8) }
}

fn write_excerpt<S: Sink>(edit sink: S, excerpt: Repeat, shape: Shape, base: Shape) {
  // The file spends just the bits that the excerpt is charged.
  claim sink.bits_put() == (old sink).bits_put() + described_bits(excerpt, shape, base)

  target = excerpt.placement.target
  first_source = excerpt.placement.source_of(target.left, target.top)
  sink.put_fixed(target.corner().index(shape), width_below(shape.area()))
  sink.put_fixed(first_source.index(base), width_below(base.area()))
  sink.put_fixed(Int(excerpt.placement.orientation), width_below(Orientation.all.size))
  put_varying(edit sink, target.width() - 1, length_scale)
  put_varying(edit sink, target.height() - 1, length_scale)

  put_varying(edit sink, excerpt.swaps.size, 0)
  spec before = sink.bits_put()
  for k, swap in excerpt.swaps {
    invariant sink.bits_put() == before + k * (below_bits(base.threads) + below_bits(shape.threads))

    sink.put_fixed(swap.from, base.thread_bits())
    sink.put_fixed(swap.to, shape.thread_bits())
  }

  repeats.write_departures(edit sink, shape, target, excerpt.departures)
}

// `cells` are the whole chart's, and are 0 wherever no excerpt covers them. `notes` are the base's,
// if the file takes them.
pub data Pasted { excerpts: Excerpts, cells: List<Thread>, notes: List<u8>? }

// `symbols` are the new chart's.
pub fn read(
  edit reader: Reader,
  shape: Shape,
  symbols: [Char],
  given: read Base?,
  takes_notes: Bool = false,
) -> Pasted fails Unreadable | Mismatch {
  // No file, whoever wrote it, can make an excerpt read outside the base.
  claim if succeeds {
    given is some(base) and all_fit(result.excerpts.listed, shape, base.grid.shape)
  }

  claim if succeeds and takes_notes {
    result.notes is some(taken) and are_named_notes(taken, result.excerpts, given)
  }

  width = read_varying(edit reader, base_length_scale, max_cells) + 1
  height = read_varying(edit reader, base_length_scale, max_cells) + 1
  fingerprint = read_fingerprint(edit reader)
  base = given else fail Mismatch.missing(width, height)
  if base.fingerprint != fingerprint { fail Mismatch.different(width, height) }

  var notes_fingerprint: Fingerprint? = none, notes: List<u8>? = none
  if takes_notes {
    notes_fingerprint = read_fingerprint(edit reader)
    if notes_fingerprint != base.notes_fingerprint() {
      fail Mismatch.different_notes(width, height)
    }

    notes = base.notes
  }

  source = base.grid.shape
  if source.width != width or source.height != height { fail Unreadable.malformed }
  var listed = List<Repeat>(), total_area = 0
  for _ in 0..read_varying(edit reader, count_scale, runs.max_total_area(shape) + 1) {
    excerpt = read_excerpt(edit reader, shape, source)
    total_area += excerpt.placement.target.area()
    if total_area > runs.max_total_area(shape) { fail Unreadable.malformed }
    listed.push(excerpt)
  }

  cells = paste_all(listed, shape, symbols, base)
  Pasted {
    excerpts: Excerpts { base: source, fingerprint, listed, notes_fingerprint },
    cells,
    notes,
  }
}

fn read_fingerprint(edit reader: Reader) -> Fingerprint fails Unreadable {
  var fingerprint = [u8(0); fingerprint_size]
  for edit byte in fingerprint { byte = u8(read_fixed(edit reader, 8)) }
  fingerprint
}

fn read_excerpt(edit reader: Reader, shape: Shape, base: Shape) -> Repeat fails Unreadable {
  claim if succeeds {
    is_inside(result.placement.target, shape) and reads_inside(result.placement, base)
  }

  corner = Point.of_index(read_below(edit reader, shape.area()), shape)
  first_source = Point.of_index(read_below(edit reader, base.area()), base)
  orientation = Orientation.all[read_below(edit reader, Orientation.all.size)]
  width = read_varying(edit reader, length_scale, shape.width) + 1
  height = read_varying(edit reader, length_scale, shape.height) + 1
  target = Rectangle.at(corner, width, height)
  placed = Placement(target, orientation, first_source)
  if not placed.fits_base(shape, base) { fail Unreadable.malformed }

  swaps = repeats.read_swaps(edit reader, base, shape)
  Repeat {
    placement: placed,
    swaps,
    departures: repeats.read_departures(edit reader, shape, target),
  }
}

// The first is pasted last, since a cell belongs to the first excerpt that covers it.
fn paste_all(excerpts: [Repeat], shape: Shape, symbols: [Char], base: Base) -> List<Thread>
    fails Unreadable {
  proved require all_fit(excerpts, shape, base.grid.shape)

  unswapped = base.threads_in(symbols)
  var cells = List.filled(shape.area(), Thread(0)), becomes = copy unswapped
  for excerpt in reverse excerpts {
    for swap in excerpt.swaps { becomes[swap.from] = swap.to }
    paste(excerpt, shape, base, becomes, edit cells)
    for swap in excerpt.swaps { becomes[swap.from] = unswapped[swap.from] }
  }

  cells
}

fn paste(excerpt: Repeat, shape: Shape, base: Base, becomes: [Thread?], edit cells: [Thread])
    fails Unreadable {
  proved require reads_inside(excerpt.placement, base.grid.shape)

  (placed, target) = (excerpt.placement, excerpt.placement.target)
  step = placed.orientation.source_step(Point { x: 1, y: 0 }).index(base.grid.shape)
  for y in target.top..target.bottom {
    var source = placed.source_of(target.left, y).index(base.grid.shape)
    for x in target.left..target.right {
      invariant source == source_position(placed, base.grid.shape, x, y)

      // The read below can't fail.
      prove 0 <= source < base.grid.cells.size
      cells[y * shape.width + x] = becomes[base.grid.cells[source]] else fail Unreadable.malformed
      source += step
    }
  }

  for Departure { offset, thread } in excerpt.departures {
    (x, y) = (target.left + offset % target.width(), target.top + offset / target.width())
    cells[y * shape.width + x] = thread
  }
}
