// Writes and reads the contents of a packed file of version 2, which FORMAT.md describes, or of
// version 4, which also has excerpts from a base, or of version 6, which takes its notes too.
import parallel
import cursor/bits { Reader }
import ../bases { Base, Mismatch }
import ../envelope
import ../excerpts { Excerpts, Pasted, all_copies, are_named_notes }
import ../fields { Pen, Unreadable, put_varying, read_varying }
import ../packed
import ../range_coder { Cost, one_bit }
import ../repeats { Repeat, is_well_formed }
import ../versions { Version }
import ./agreement { holds_in }
import ./bands
import ./canvas { Canvas, LargeChart }
import ./lane_coder { least_code_size }
import ./layout { Layout, max_bands }
import ./listing { Listing }
import ./model { Model }
import ./pasting
import ./wavefront { strip_count }

// The model is counted on about this many steps, which is a third of a king-size picture.
const surveyed_steps = 20_000
const glanced_steps = 1000

// A very simple chart is quick to code on one core, and more bands would be most of its file.
const cost_per_band = 4096 * 8 * one_bit

// Repeats are few if they cover less than one cell in this many, and save as small a share.
const cells_per_covered_cell = 8
const bytes_per_saved_byte = 8

// The scale of each varying number in the list of bands.
const strips_scale = 2
const size_scale = 12

pub data Contents {
  chart: LargeChart,
  repeats: List<Repeat>,
  repeat_bits: List<Int>,
  excerpts: Excerpts?,
  sections: Sections,
}

// Where the cells' code is in a file's contents, in bytes. `band_starts` ends with the notes'
// start.
pub type Sections { layout: Layout, tables_start: Int, band_starts: List<Int> }

// How the chart's cells are coded if it has no repeats. This doesn't have to wait for the search.
pub type Baseline { most_bands: Int, layout: Layout, tables: List<u8>, pub readonly model: Model }

// `plain_cost` is from `low_estimate`.
pub fn Baseline.new(canvas: Canvas, plain_cost: Cost) -> Baseline {
  most_bands = (plain_cost / cost_per_band).clamp(1, max_bands)
  layout = Layout.balanced(canvas.shape, [], most_bands)
  (tables, counted) = count_model(canvas.cells, layout)
  Baseline { most_bands, layout, tables, model: counted }
}

pub fn Baseline.estimated(canvas: Canvas) -> Baseline { Baseline(canvas, low_estimate(canvas)) }

// Writes the chart with its repeats, unless it's no larger without them. Each has to give exactly
// the chart's stitches, in all of its rectangle.
pub fn write_smaller(chart: LargeChart, repeats: [Repeat], baseline: Baseline) -> List<u8> {
  if repeats.is_empty() { return baseline.write(chart) }

  shape = chart.canvas.shape
  if repeats.sum(repeat => repeat.placement.target.area()) < shape.area() / cells_per_covered_cell
      and write_with_few(chart, repeats, baseline) is some(file) {
    return file
  }

  with_repeats = write(chart, repeats, baseline.most_bands)
  if baseline.exceeds(chart.canvas.cells, with_repeats.size) { return with_repeats }

  plain = baseline.write(chart)
  if with_repeats.size < plain.size { with_repeats } else { plain }
}

fn Baseline.write(self, chart: LargeChart) -> List<u8> {
  coded = parallel.filled_by(
    @layout.band_count(),
    band => encode(chart.canvas.cells, @layout, band, @model),
  )
  each_band = coded.map(bytes => bytes[..])
  join(
    finish_head(begin_head(chart, []), @layout, each_band),
    @tables,
    each_band,
    coded_notes(chart),
  )
}

// Returns true only if the file would be larger than that. Each band is coded just until it has had
// its share of the size, or failing that all of it, so this is quick where the repeats save much.
fn Baseline.exceeds(self, cells: [u8], size: Int) -> Bool {
  (bounds, count) = (@layout.cell_bounds(), @layout.band_count())
  [size / count + 1, size + 1].any(enough => {
    sizes = parallel.filled_by(count, band => {
      bands.least_size(cells[bounds[band]..bounds[band + 1]], @layout, band, @model, enough)
    })

    sizes.sum() > size
  })
}

// A few repeats hardly change the model, so only the bands that they're in are coded both ways.
// Returns none if they save so much that they do change it, as those of a design in a margin do.
fn write_with_few(chart: LargeChart, repeats: [Repeat], baseline: Baseline) -> List<u8>? {
  cells = chart.canvas.cells[..]
  Baseline { layout: whole, tables, model: counted, .. } = baseline
  holed = Layout(whole.shape, repeats, whole.bounds)
  count = whole.band_count()
  coded = parallel.filled_by(2 * count, k => {
    if k % 2 == 0 { return encode(cells, whole, k / 2, counted) }
    if holed.has_same_band(whole, k / 2) {
      List<u8>()
    } else {
      encode(cells, holed, k / 2, counted)
    }
  })

  plain = List.filled_by(count, band => coded[2 * band][..])
  around =
    List.filled_by(count, band => coded[2 * band + Int(not coded[2 * band + 1].is_empty())][..])
  plain_head = finish_head(begin_head(chart, []), whole, plain)
  head = finish_head(begin_head(chart, repeats), whole, around)
  plain_size = plain_head.size + plain.sum(bytes => bytes.size)
  saved = plain_size - head.size - around.sum(bytes => bytes.size)
  if saved > plain_size / bytes_per_saved_byte { return none }

  notes = coded_notes(chart)
  if saved > 0 { join(head, tables, around, notes) } else { join(plain_head, tables, plain, notes) }
}

fn write(chart: LargeChart, repeats: [Repeat], most_bands: Int = max_bands) -> List<u8> {
  write_in_bands(chart, repeats, Layout.balanced(chart.canvas.shape, repeats, most_bands))
}

// Each excerpt and repeat has to give exactly the chart's stitches, in all of its rectangle.
pub fn write_with_base(
  chart: LargeChart,
  repeats: [Repeat],
  excerpts: Excerpts,
  baseline: Baseline,
) -> List<u8> {
  layout = Layout.balanced(chart.canvas.shape, all_copies(excerpts, repeats), baseline.most_bands)
  write_in_bands(chart, repeats, layout, excerpts)
}

fn write_in_bands(
  chart: LargeChart,
  repeats: [Repeat],
  layout: Layout,
  excerpts: read Excerpts? = none,
) -> List<u8> {
  ((tables, coded), (pen, notes)) = parallel.both_complete(
    () => code_cells(chart.canvas.cells, layout),
    () => (begin_head(chart, repeats, excerpts), coded_notes(chart)),
  )

  each_band = coded.map(bytes => bytes[..])
  head = finish_head(pen, layout, each_band)
  join(head, tables, each_band, notes, if excerpts is none { :large } else { :large_with_base })
}

// Writes a file again, to take its notes from the base. `contents` are what `read` gave for it. The
// cells keep their code, since coding them afresh could lose more than the notes save.
pub fn write_without_notes(file: [u8], take contents: Contents, base: Base) -> List<u8>
    fails Unreadable {
  var chart = take contents.chart
  chart.lettering.notes.clear()

  bytes = envelope.open(file)
  Sections { layout, tables_start, band_starts: starts } = contents.sections
  coded = List.filled_by(starts.size - 1, band => bytes[starts[band]..starts[band + 1]])
  pen = begin_head(chart, contents.repeats, excerpts.with_notes(contents.excerpts, base))
  tables = bytes[tables_start..starts[0]]
  join(finish_head(pen, layout, coded), tables, coded, coded_notes(chart), :large_with_base_notes)
}

// Returns the model's tables, and the bytes of each band.
fn code_cells(cells: [u8], layout: Layout) -> (List<u8>, List<List<u8>>) {
  (tables, counted) = count_model(cells, layout)
  (tables, parallel.filled_by(layout.band_count(), band => encode(cells, layout, band, counted)))
}

// The encoder reads its model from the tables, just as the decoder will.
fn count_model(cells: [u8], layout: Layout) -> (List<u8>, Model) {
  tables = model.survey(cells, layout, surveyed_steps).bytes
  var reader = bits.reader(tables)
  counted = model.read(edit reader, u8(layout.shape.threads)) catch _ {
    panic("a model can be read back")
  }

  (tables, counted)
}

fn encode(cells: [u8], layout: Layout, band: Int, counted: Model) -> List<u8> {
  bounds = layout.cell_bounds()
  bands.encode(cells[bounds[band]..bounds[band + 1]], layout, band, counted)
}

fn begin_head(chart: LargeChart, repeats: [Repeat], excerpts: read Excerpts? = none) -> Pen {
  var pen = Pen.new()
  packed.write_header(edit pen, chart.canvas.shape, chart.lettering)
  if excerpts is some(borrowed) { borrowed.write(edit pen, chart.canvas.shape) }
  listing.write(edit pen, chart.canvas, repeats)
  pen
}

fn finish_head(take pen: Pen, layout: Layout, coded: [[u8]]) -> List<u8> {
  for band, bytes in coded {
    put_varying(edit pen, layout.bounds[band + 1] - layout.bounds[band] - 1, strips_scale)
    put_varying(edit pen, bytes.size, size_scale)
  }

  pen.finish()
}

fn coded_notes(chart: LargeChart) -> List<u8> {
  var encoder = range_coder.Encoder.new()
  _ = packed.code_notes(edit encoder, chart.lettering.notes)
  encoder.finish()
}

fn join(
  head: [u8],
  tables: [u8],
  coded: [[u8]],
  notes: [u8],
  version: Version = :large,
) -> List<u8> {
  var pieces: List<[u8]> = [head, tables]
  pieces.extend(coded)
  pieces.push(notes)
  envelope.seal_pieces(pieces, version)
}

// No file of this chart is smaller, whatever its repeats are.
pub fn least_size(chart: LargeChart) -> Int {
  join(begin_head(chart, []).finish(), [], [], coded_notes(chart)).size + least_code_size
}

// Estimates what the cells would cost with no repeats. A model fits its own small sample too well,
// so they usually cost more. It can be far out either way, so it only limits the number of bands.
fn low_estimate(canvas: Canvas) -> Cost {
  model.survey(canvas.cells, Layout.balanced(canvas.shape, []), glanced_steps).cost
}

pub fn read(file: [u8], base: read Base? = none) -> Contents fails Unreadable | Mismatch {
  // Each copied stitch is what its source has in the finished chart, whoever wrote the file.
  claim if succeeds {
    every repeat in result.repeats {
      is_well_formed(repeat, result.chart.canvas.shape) and holds_in(repeat, result.chart.canvas)
    }
  }

  claim if succeeds and versions.takes_notes(file[3]) {
    are_named_notes(result.chart.lettering.notes, result.excerpts, base)
  }

  contents = envelope.open(file)
  var reader = bits.reader(contents)
  shape = packed.read_shape(edit reader)
  if min(shape.width, shape.height) < canvas.least_side or shape.threads > canvas.max_threads {
    fail Unreadable.malformed
  }

  var lettering = packed.read_lettering(edit reader, shape)
  borrowed = packed.read_borrowed(edit reader, file, shape, lettering.symbols, base)
  Listing { repeats, bits: repeat_bits } = listing.read(edit reader, shape)
  (bounds, starts) = read_bands(edit reader, strip_count(shape), contents.size)
  tables_start = reader.position / 8
  counted = model.read(edit reader, u8(shape.threads))
  coded_start = reader.position / 8
  coded = contents[coded_start..]
  notes = coded.slice(starts[starts.size - 1], coded.size) else fail Unreadable.malformed

  var decoder = range_coder.Decoder.new(notes)
  lettering.notes = packed.read_notes(edit decoder, lettering.notes, borrowed)

  layout = if borrowed is none {
    Layout(shape, repeats, bounds)
  } else {
    Layout(shape, all_copies(borrowed?.excerpts, repeats), bounds)
  }

  var cells = List.filled(shape.area(), u8(0))
  parallel.parts(edit cells, layout.cell_bounds(), (band, edit part) => {
    bands.decode(coded[starts[band]..starts[band + 1]], edit part, layout, band, counted)
  })

  // The bands leave 0 in each covered cell, and the excerpts leave it in all that aren't theirs.
  if borrowed is some(known) {
    for at, edit cell in cells { cell |= u8(known.cells[at]) }
  }

  pasting.paste_all(repeats, shape, edit cells)
  pasted = Canvas { shape, cells }
  if not agreement.all_agree(repeats, pasted) { fail Unreadable.malformed }
  Contents {
    chart: LargeChart { canvas: pasted, lettering },
    repeats,
    repeat_bits,
    excerpts: borrowed?.excerpts,
    sections: Sections {
      layout,
      tables_start,
      band_starts: starts.map(start => coded_start + start),
    },
  }
}

// Returns where the bands begin and the last one ends, in strips and in bytes.
fn read_bands(edit reader: Reader, strips: Int, most_bytes: Int) -> (List<Int>, List<Int>)
    fails Unreadable {
  var bounds: List<Int> = [0], starts: List<Int> = [0], strip = 0, start = 0
  while strip < strips {
    strip += read_varying(edit reader, strips_scale, strips - strip) + 1
    start += read_varying(edit reader, size_scale, most_bytes)
    bounds.push(strip)
    starts.push(start)
  }

  if reader.align() != 0 { fail Unreadable.malformed }
  (bounds, starts)
}
