// Writes and reads the contents of a packed file of version 2, which FORMAT.md describes.
import parallel
import cursor/bits { Reader, Writer }
import ../envelope { Version }
import ../fields { Unreadable, put_varying, read_varying }
import ../packed
import ../range_coder { Cost }
import ../repeats { Repeat }
import ./bands
import ./canvas { Canvas, LargeChart }
import ./layout { Layout }
import ./listing
import ./model
import ./pasting
import ./wavefront { strip_count }

pub const version: Version = 2

// In a narrower or shorter chart, most lanes would be idle.
pub const least_side = 64

// The model is counted on about this many steps, which is a third of a king-size picture.
const surveyed_steps = 20_000
const glanced_steps = 1000

// The scale of each varying number in the list of bands.
const strips_scale = 2
const size_scale = 12

pub data Contents { chart: LargeChart, repeats: List<Repeat> }

// Each repeat has to give exactly the chart's stitches, in all of its rectangle.
pub fn write(chart: LargeChart, repeats: [Repeat]) -> List<u8> {
  write_in_bands(chart, repeats, Layout.balanced(chart.canvas.shape, repeats))
}

fn write_in_bands(chart: LargeChart, repeats: [Repeat], layout: Layout) -> List<u8> {
  cells = chart.canvas.cells[..]
  tables = model.survey(cells, layout, surveyed_steps).bytes
  var reader = bits.reader(tables)
  counted = model.read(edit reader, u8(layout.shape.threads)) catch _ {
    panic("a model can be read back")
  }

  bounds = layout.cell_bounds()
  coded = parallel.filled_by(layout.band_count(), band => {
    bands.encode(cells[bounds[band]..bounds[band + 1]], layout, band, counted)
  })

  var writer = Writer.new(), encoder = range_coder.Encoder.new()
  packed.write_header(edit writer, layout.shape, chart.lettering)
  listing.write(edit writer, chart.canvas, repeats)
  for band, bytes in coded {
    put_varying(edit writer, layout.bounds[band + 1] - layout.bounds[band] - 1, strips_scale)
    put_varying(edit writer, bytes.size, size_scale)
  }

  _ = packed.code_notes(edit encoder, chart.lettering.notes)
  var contents = writer.finish() + tables
  for bytes in coded { contents.extend(bytes) }
  contents.extend(encoder.finish())
  envelope.seal(contents, version)
}

// Estimates what the cells would cost with no repeats. A model fits its own small sample
// too well, so they nearly always cost more.
pub fn low_estimate(canvas: Canvas) -> Cost {
  model.survey(canvas.cells, Layout.balanced(canvas.shape, []), glanced_steps).cost
}

pub fn read(file: [u8]) -> Contents fails Unreadable {
  contents = envelope.open(file)
  var reader = bits.reader(contents)
  shape = packed.read_shape(edit reader)
  if min(shape.width, shape.height) < least_side or shape.threads > canvas.max_threads {
    fail Unreadable.malformed
  }

  var lettering = packed.read_lettering(edit reader, shape)
  repeats = listing.read(edit reader, shape)
  (bounds, starts) = read_bands(edit reader, strip_count(shape), contents.size)
  counted = model.read(edit reader, u8(shape.threads))
  coded = contents[reader.position / 8..]
  notes = coded.slice(starts[starts.size - 1], coded.size) else fail Unreadable.malformed

  var decoder = range_coder.Decoder.new(notes)
  lettering.notes = packed.code_notes(edit decoder, lettering.notes)
  if not decoder.is_at_end() { fail Unreadable.malformed }

  layout = Layout(shape, repeats, bounds)
  var cells = List.filled(shape.area(), u8(0))
  parallel.parts(edit cells, layout.cell_bounds(), (band, edit part) => {
    bands.decode(coded[starts[band]..starts[band + 1]], edit part, layout, band, counted)
  })

  pasting.paste_all(repeats, shape, edit cells)
  Contents { chart: LargeChart { canvas: Canvas { shape, cells }, lettering }, repeats }
}

// Returns where the bands begin and the last one ends, in strips and in bytes.
fn read_bands(edit reader: Reader, strips: Int, most_bytes: Int) -> (List<Int>, List<Int>)
    fails Unreadable {
  var bounds: List<Int> = [0], starts: List<Int> = [0], strip = 0, start = 0
  while strip < strips {
    strip += read_varying(edit reader, strips_scale, strips - strip) + 1
    start += read_varying(edit reader, size_scale, most_bytes)
    bounds.push(strip)
    starts.push(start)
  }

  if reader.align() != 0 { fail Unreadable.malformed }
  (bounds, starts)
}
