// Writes and reads the contents of a packed file of version 1, which FORMAT.md describes, or of
// version 3, which also has excerpts from a base, or of version 5, which takes its notes too.
import cursor/bits { Reader }
import ./bases { Base, Mismatch }
import ./chart { Chart, Grid, Lettering, Shape, Thread, max_cells, max_notes, max_threads }
import ./envelope
import ./excerpts { Excerpts, Pasted, all_copies, are_named_notes }
import ./fields { Pen, Unreadable, put_varying, read_fixed, read_varying }
import ./neighbors
import ./predictor { Predictor }
import ./range_coder { Coder, Cost, Decoder, Encoder }
import ./repeats { Repeat, are_well_formed }
import ./runs
import ./versions { Version }

// The scale of each varying number in the header.
const length_scale = 6
const threads_scale = 2
const symbol_scale = 7
const notes_scale = 1
const repeats_scale = 2

const code_point_limit = 0x11_0000

pub data Contents { chart: Chart, repeats: List<Repeat>, excerpts: Excerpts? = none }

// Each repeat and excerpt has to give exactly the chart's stitches, in the cells that belong to it.
pub fn write(chart: Chart, repeats: [Repeat], excerpts: read Excerpts? = none) -> List<u8> {
  write_watching(chart, repeats, excerpts, _ => {})
}

// Also passes on the cost of each stitch that nothing covers, in reading order.
pub fn write_watching(
  chart: Chart,
  repeats: [Repeat],
  excerpts: read Excerpts? = none,
  watch: fn(Cost),
) -> List<u8> {
  var pen = Pen.new(), encoder = Encoder.new()
  write_header(edit pen, chart.grid.shape, chart.lettering)
  if excerpts is some(borrowed) { borrowed.write(edit pen, chart.grid.shape) }
  put_varying(edit pen, repeats.size, repeats_scale)
  for repeat in repeats { repeat.write(edit pen, chart.grid.shape) }

  write_stitches(edit encoder, chart.grid, all_copies(excerpts, repeats), watch)
  _ = code_notes(edit encoder, chart.lettering.notes)
  envelope.seal(pen.finish() + encoder.finish(), version_for(excerpts))
}

fn version_for(excerpts: read Excerpts?) -> Version {
  borrowed = excerpts else return :small
  if borrowed.takes_notes() { :small_with_base_notes } else { :small_with_base }
}

// Writes a file's contents again with the same rectangles, to take their notes from the base.
pub fn write_without_notes(take contents: Contents, base: Base) -> List<u8> {
  contents.chart.lettering.notes.clear()
  write(contents.chart, contents.repeats, excerpts.with_notes(contents.excerpts, base))
}

pub fn read(file: [u8], base: read Base? = none) -> Contents fails Unreadable | Mismatch {
  claim if succeeds and versions.takes_notes(file[3]) {
    are_named_notes(result.chart.lettering.notes, result.excerpts, base)
  }

  contents = envelope.open(file)
  var reader = bits.reader(contents)
  shape = read_shape(edit reader)
  var lettering = read_lettering(edit reader, shape)
  pasted = read_borrowed(edit reader, file, shape, lettering.symbols, base)
  listed = read_repeats(edit reader, shape)
  if reader.align() != 0 { fail Unreadable.malformed }

  var decoder = Decoder.new(contents[reader.position / 8..])
  grid = read_stitches(edit decoder, shape, listed, pasted)
  lettering.notes = read_notes(edit decoder, lettering.notes, pasted)
  Contents { chart: Chart { grid, lettering }, repeats: listed, excerpts: pasted?.excerpts }
}

// Every version begins with this.
pub fn write_header(edit pen: Pen, shape: Shape, lettering: Lettering) {
  put_varying(edit pen, shape.width - 1, length_scale)
  put_varying(edit pen, shape.height - 1, length_scale)
  put_varying(edit pen, shape.threads - 1, threads_scale)
  for symbol in lettering.symbols { put_varying(edit pen, Int(symbol), symbol_scale) }
  pen.put_fixed(Int(lettering.has_byte_order_mark), 1)
  pen.put_fixed(Int(lettering.has_crlf), 1)
  put_varying(edit pen, lettering.notes.size, notes_scale)
}

pub fn read_shape(edit reader: Reader) -> Shape fails Unreadable {
  width = read_varying(edit reader, length_scale, max_cells) + 1
  height = read_varying(edit reader, length_scale, max_cells) + 1
  if width * height > max_cells { fail Unreadable.malformed }
  Shape { width, height, threads: read_varying(edit reader, threads_scale, max_threads) + 1 }
}

// The notes come last in the file, so this fills their place with zeros.
pub fn read_lettering(edit reader: Reader, shape: Shape) -> Lettering fails Unreadable {
  symbols = List.filled_by(shape.threads, _ => {
    code_point = read_varying(edit reader, symbol_scale, code_point_limit)
    Char.of(u32(code_point)) else fail Unreadable.malformed
  })

  has_byte_order_mark = read_fixed(edit reader, 1) == 1
  has_crlf = read_fixed(edit reader, 1) == 1
  notes = List.filled(read_varying(edit reader, notes_scale, max_notes + 1), u8(0))
  Lettering { symbols, has_byte_order_mark, has_crlf, notes }
}

// Reads whatever the file's version takes from the base. That follows the lettering.
pub fn read_borrowed(
  edit reader: Reader,
  file: [u8],
  shape: Shape,
  symbols: [Char],
  base: read Base?,
) -> Pasted? fails Unreadable | Mismatch {
  version = envelope.stated_version(file) else fail Unreadable.unknown_version
  if not version.needs_base { return none }
  excerpts.read(edit reader, shape, symbols, base, version.takes_notes)
}

fn read_repeats(edit reader: Reader, shape: Shape) -> List<Repeat> fails Unreadable {
  claim if succeeds { are_well_formed(result, shape) }

  var listed = List<Repeat>(), total_area = 0
  for _ in 0..read_varying(edit reader, repeats_scale, shape.area()) {
    repeat = repeats.read(edit reader, shape)
    total_area += repeat.placement.target.area()
    if total_area > runs.max_total_area(shape) { fail Unreadable.malformed }
    listed.push(repeat)
  }

  listed
}

fn write_stitches(edit encoder: Encoder, grid: Grid, repeats: [Repeat], watch: fn(Cost)) {
  var model = neighbors.Model.new(grid.shape)
  runs.for_each(repeats, grid.shape, (start, count, owner) => {
    if owner is not none { return }
    first = start.index(grid.shape)
    for k in 0..count {
      spent = encoder.spent
      _ = model.code(edit encoder, grid.cells[..first + k], start.x + k, grid.cells[first + k])
      watch(encoder.spent - spent)
    }
  })
}

fn read_stitches(
  edit decoder: Decoder,
  shape: Shape,
  repeats: [Repeat],
  pasted: read Pasted?,
) -> Grid fails Unreadable {
  proved require are_well_formed(repeats, shape)

  var model = neighbors.Model.new(shape), known = List<Thread>()
  known.reserve_exact(shape.area())
  copies = all_copies(pasted?.excerpts, repeats)
  first_repeat = copies.size - repeats.size
  runs.for_each(copies, shape, (start, count, owner) => {
    if owner is some(index) {
      if pasted is some(borrowed) and index < first_repeat {
        known.extend(borrowed.cells[known.size..known.size + count])
      } else {
        repeats[index - first_repeat].stitch(edit known, shape, start, count)
      }

      return
    }

    for x in start.x..start.x + count {
      thread = model.code(edit decoder, known, x, 0)
      if thread >= shape.threads { fail Unreadable.malformed }
      known.push(thread)
    }
  })

  Grid { shape, cells: known }
}

// Reads the end of a file. `blank` is what `read_lettering` left in place of the notes.
pub fn read_notes(edit decoder: Decoder, blank: [u8], pasted: read Pasted?) -> List<u8>
    fails Unreadable {
  own = code_notes(edit decoder, blank)
  if not decoder.is_at_end() { fail Unreadable.malformed }

  from_base = pasted?.notes else return own
  if not own.is_empty() { fail Unreadable.malformed }
  from_base
}

// Codes each byte from the three before it. A decoder uses only the size of `notes`.
pub fn code_notes<C: Coder>(edit coder: C, notes: [u8]) -> List<u8> {
  var predictor = Predictor.new(8, notes.size), recent = u64(0)
  notes.map(byte => {
    coded = u8(predictor.code_number(edit coder, byte, 8, (recent & 0xff, recent)))
    recent = (recent << 8 | u64(coded)) & 0xff_ffff
    coded
  })
}
