// A chart with a byte for each cell, and a fast way to read and write its text.
import masks
import parallel
import random
import ../chart { Chart, Grid, Lettering, Shape, Thread, byte_order_mark, max_cells, max_notes }
import ../placement { Point }
import ./lookup { Lookup, load, store }
import ./tiles { Tile, load_tile }

// One value of a byte is kept to mean no thread.
pub const max_threads = 255
pub const no_thread: u8 = 255

// In a narrower or shorter chart, most lanes would be idle.
pub const least_side = 64

// The cells are in reading order.
pub data Canvas { shape: Shape, cells: List<u8> } where cells.size == shape.area()

const cells_per_sample = 2048
const least_samples = 2048

// Visits tiles from all over the chart, each with its first cell. The seed is fixed, so a chart
// always packs to the same file.
pub inline fn Canvas.sample_tiles(self, visit: fn(Point, Tile)) {
  (columns, rows) = (max(@shape.width - 7, 0), max(@shape.height - 7, 0))
  var rng = random.new(1)
  for _ in 0..min(max(@cells.size / cells_per_sample, least_samples), columns * rows / 64) {
    (x, y) = (rng.below(columns), rng.below(rows))
    visit(Point { x, y }, load_tile(@cells, y * @shape.width + x, u32(@shape.width)))
  }
}

pub data LargeChart { canvas: Canvas, lettering: Lettering }

pub fn LargeChart.widened(self) -> Chart {
  cells = @canvas.cells.map(thread => Thread(thread))
  Chart { grid: Grid { shape: @canvas.shape, cells }, lettering: @lettering }
}

// The text is read and written in pieces of whole rows, with about this many cells in each.
const piece_cells = 1 << 17

// Where the rows are in a file, before their stitches have been read.
pub data Outline { rows: List<[u8]>, width: Int, lettering: Lettering }

// Returns none unless this may be a chart with at least `shortest` stitches each way.
pub fn outline(file: [u8], shortest: Int = least_side) -> Outline? {
  require shortest >= 1

  text = file.strip_prefix(byte_order_mark) else file
  var rows = List<[u8]>(), has_crlf = false, start = 0, rows_end = 0, line_size = 0
  while start < text.size {
    // A line that has a break where the first one did isn't searched. Reading it would notice
    // another, which a valid chart has only at either end: an empty line, or a last row with no CR.
    end = start + line_size
    line = if text.get(end) == '\n' and text[start] > '\r' and text[end - 1] != '\n' {
      text[start..end]
    } else {
      text[start..].cut('\n').0
    }

    if start == 0 and line.is_ascii() { line_size = line.size }
    row = line.strip_suffix("\r") else line
    if row.is_empty() { break }

    follows_crlf = start - rows_end == 2
    if rows.size == 1 { has_crlf = follows_crlf }
    if follows_crlf != has_crlf or row.size < shortest { return none }

    rows.push(row)
    rows_end = start + row.size
    start += line.size + 1
  }

  if rows.size < shortest or text.size - rows_end > max_notes { return none }
  width = (try rows[0].utf8()).char_count()
  if width < shortest or width > max_cells / rows.size { return none }
  lettering = Lettering {
    symbols: [],
    has_byte_order_mark: text.size < file.size,
    has_crlf,
    notes: copy text[rows_end..],
  }

  Outline { rows, width, lettering }
}

// Returns none if there are too many threads or a row is wrong, which `chart.parse` can tell apart.
pub fn Outline.parse(self, piece_size: Int = piece_cells) -> LargeChart? {
  width = @width
  rows = @rows[..]
  piece_rows = piece_size.ceil_div(width)
  var cells = List.filled(width * rows.size, u8(0))

  // Each piece numbers its threads by itself, and then they're all given the chart's numbers.
  var found: List<List<Char>?> = List.filled(rows.size.ceil_div(piece_rows), none)
  parallel.each_index(found.size, k => {
    edit piece = cells.chunk_up_to(k, piece_rows * width)
    found[k] = read_rows(rows.chunk_up_to(k, piece_rows), width, edit piece)
  })

  var palette = Palette {}, numberings = List<Lookup>()
  for symbols in found {
    var threads = List<u8>()
    for symbol in try symbols { threads.push(try palette.thread_for(symbol)) }
    numberings.push(Lookup.of(threads))
  }

  parallel.each_index(numberings.size, k => {
    numberings[k].replace_all(edit cells.chunk_up_to(k, piece_rows * width))
  })

  shape = Shape { width, height: rows.size, threads: palette.symbols.size }
  LargeChart {
    canvas: Canvas { shape, cells },
    lettering: Lettering { ..@lettering, symbols: palette.symbols },
  }
}

// Returns the symbols in the order that they first appear.
simd fn read_rows(rows: [[u8]], width: Size, edit cells: [u8]) -> List<Char>? {
  var palette = Palette {}, ascii = Lookup.filled(256, no_thread)
  for y, row in rows {
    edit stitches = cells.chunk(y, width)
    if row.size != width or width < 64 {
      if not palette.read_row(try row.utf8(), edit stitches) { return none }
      continue
    }

    for x in 0..width by 64 {
      at = min(x, width - 64)
      var threads = ascii.get_all(load(row, at))
      while masks.bitmask_x64(k => threads[k] == no_thread) != 0 {
        byte = row[at + masks.bitmask_x64(k => threads[k] == no_thread).trailing_zeros()]
        if byte >= 0x80 { return none }
        ascii.set(byte, try palette.thread_for(Char(byte)))
        threads = ascii.get_all(load(row, at))
      }

      store(edit stitches, at, threads)
    }
  }

  palette.symbols
}

type Palette { symbols: List<Char> = [], by_code_point: List<u8> = [] }

// Returns whether the row has just the right width, and its threads fit.
fn Palette.read_row(edit self, row: Str, edit stitches: [u8]) -> Bool {
  var x = 0
  for symbol in row.chars {
    if x == stitches.size { return false }
    stitches[x] = @thread_for(symbol) else return false
    x += 1
  }

  x == stitches.size
}

inline fn Palette.thread_for(edit self, symbol: Char) -> u8? {
  code_point = Int(symbol)
  if @by_code_point.get(code_point) is some(known) and known != no_thread { return known }
  if @symbols.size == max_threads or symbol == '\n' { return none }

  @by_code_point.grow_to(code_point + 1, no_thread)
  @by_code_point[code_point] = u8(@symbols.size)
  @symbols.push(symbol)
  @by_code_point[code_point]
}

// Gives each of two threads the other's number, which doesn't change the chart's text.
pub fn LargeChart.swap_threads(edit self, a: u8, b: u8) {
  var numbering = Lookup.identity(@canvas.shape.threads)
  numbering.set(a, b)
  numbering.set(b, a)
  @canvas.cells.parallel_chunks(piece_cells, (_, edit piece) => numbering.replace_all(edit piece))
  @lettering.symbols.swap(a, b)
}

// Passes the chart's text to `add`, a piece at a time.
pub fn LargeChart.render<E>(self, piece_size: Int = piece_cells, add: fn([u8]) fails E) {
  press = Press(self, piece_size)
  var text = List<u8>()
  for piece in 0..press.piece_count {
    end = press.print(self, piece, edit text)
    add(text[..end])
  }
}

// Has each thread's symbol in UTF-8, lowest byte first, and its size.
type Press {
  piece_size: Size,
  piece_count: Size,
  ending: List<u8>,
  spellings: [u32; 256] = [0; 256],
  sizes: [u8; 256] = [0; 256],
  longest: Int = 1,
  ascii: Lookup,
}

fn Press.new(chart: LargeChart, rough_size: Int) -> Press {
  shape = chart.canvas.shape
  rows = rough_size.ceil_div(shape.width)
  var press = Press {
    piece_size: rows * shape.width,
    piece_count: shape.height.ceil_div(rows),
    ending: if chart.lettering.has_crlf { ['\r', '\n'] } else { ['\n'] },
    ascii: Lookup.filled(shape.threads, 0),
  }

  for thread, symbol in chart.lettering.symbols {
    press.spellings[thread] = u32("{symbol}".bytes.load_le64_padded())
    press.sizes[thread] = u8(symbol.utf8_size())
    press.ascii.set(u8(thread), u8.wrap(Int(symbol)))
    press.longest = max(press.longest, symbol.utf8_size())
  }

  press
}

// What comes before a piece's first row, and after its last.
fn Press.margins(self, lettering: Lettering, piece: Int) -> ([u8], [u8]) {
  before = if piece == 0 and lettering.has_byte_order_mark { byte_order_mark } else { "" }
  (before.bytes, if piece == @piece_count - 1 { lettering.notes[..] } else { @ending[..] })
}

// Returns how much of `text` the piece has filled.
simd fn Press.print(self, chart: LargeChart, piece: Int, edit text: List<u8>) -> Int {
  cells = chart.canvas.cells.chunk_up_to(piece, @piece_size)
  width = chart.canvas.shape.width
  (before, after) = @margins(chart.lettering, piece)
  text.grow_to(before.size + cells.size * @longest + cells.size / width * 2 + after.size + 3, 0)
  edit out = text[..]
  var at: Size = 0
  for y in 0..cells.size / width {
    for byte in if y == 0 { before } else { @ending[..] } {
      out[at] = byte
      at += 1
    }

    row = cells.chunk(y, width)
    if @longest == 1 and width >= 64 {
      for x in 0..width by 64 {
        from = min(x, width - 64)
        store(edit out, at + from, @ascii.get_all(load(row, from)))
      }

      at += width
    } else {
      for thread in row {
        out.store_le32(at, @spellings[thread])
        at += @sizes[thread]
      }
    }
  }

  out[at..at + after.size].copy_from(after)
  at + after.size
}
