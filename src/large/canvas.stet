// A chart with a byte for each cell, and a fast way to read and write its text.
import masks
import parallel
import ../chart { Lettering, Shape, byte_order_mark, max_cells, max_notes }
import ./lookup { Lookup, load, store }

// One value of a byte is kept to mean no thread.
pub const max_threads = 255
pub const no_thread: u8 = 255

// The cells are in reading order.
pub data Canvas { shape: Shape, cells: List<u8> } where cells.size == shape.area()

pub data LargeChart { canvas: Canvas, lettering: Lettering }

// The text is read and written in pieces of whole rows, with about this many cells in each.
const piece_cells = 1 << 18

// Where the rows are in a file, before their stitches have been read.
pub data Outline { rows: List<[u8]>, width: Int, lettering: Lettering }

// Returns none unless this may be a chart with `least_side` stitches each way.
pub fn outline(file: [u8], least_side: Int) -> Outline? {
  require least_side >= 1

  text = file.strip_prefix(byte_order_mark) else file
  var rows = List<[u8]>(), has_crlf = false, start = 0, rows_end = 0
  while start < text.size {
    (line, _) = text[start..].cut('\n')
    row = line.strip_suffix("\r") else line
    if row.is_empty() { break }

    follows_crlf = start - rows_end == 2
    if rows.size == 1 { has_crlf = follows_crlf }
    if follows_crlf != has_crlf or row.size < least_side { return none }

    rows.push(row)
    rows_end = start + row.size
    start += line.size + 1
  }

  if rows.size < least_side or text.size - rows_end > max_notes { return none }
  width = (try rows[0].utf8()).char_count()
  if width < least_side or width > max_cells / rows.size { return none }
  lettering = Lettering {
    symbols: [],
    has_byte_order_mark: text.size < file.size,
    has_crlf,
    notes: copy text[rows_end..],
  }

  Outline { rows, width, lettering }
}

// Returns none if there are too many threads or a row is wrong, which `chart.parse` can tell apart.
pub fn Outline.parse(self, piece_size: Int = piece_cells) -> LargeChart? {
  width = @width
  rows = @rows[..]
  piece_rows = piece_size.ceil_div(width)
  var cells = List.filled(width * rows.size, u8(0))

  // Each piece numbers its threads by itself, and then they're all given the chart's numbers.
  var found: List<List<Char>?> = List.filled(rows.size.ceil_div(piece_rows), none)
  parallel.each_index(found.size, k => {
    edit piece = cells.chunk_up_to(k, piece_rows * width)
    found[k] = read_rows(rows.chunk_up_to(k, piece_rows), width, edit piece)
  })

  var palette = Palette {}, numberings = List<Lookup>()
  for symbols in found {
    var threads = List<u8>()
    for symbol in try symbols { threads.push(try palette.thread_for(symbol)) }
    numberings.push(Lookup.of(threads))
  }

  parallel.each_index(numberings.size, k => {
    numberings[k].replace_all(edit cells.chunk_up_to(k, piece_rows * width))
  })

  shape = Shape { width, height: rows.size, threads: palette.symbols.size }
  LargeChart {
    canvas: Canvas { shape, cells },
    lettering: Lettering { ..@lettering, symbols: palette.symbols },
  }
}

// Returns the symbols in the order that they first appear.
simd fn read_rows(rows: [[u8]], width: Size, edit cells: [u8]) -> List<Char>? {
  var palette = Palette {}, ascii = Lookup.filled(256, no_thread)
  for y, row in rows {
    edit stitches = cells.chunk(y, width)
    if row.size != width or width < 64 {
      if not palette.read_row(try row.utf8(), edit stitches) { return none }
      continue
    }

    for x in 0..width by 64 {
      at = min(x, width - 64)
      var threads = ascii.get_all(load(row, at))
      while masks.bitmask_x64(k => threads[k] == no_thread) != 0 {
        byte = row[at + masks.bitmask_x64(k => threads[k] == no_thread).trailing_zeros()]
        if byte >= 0x80 { return none }
        ascii.set(byte, try palette.thread_for(Char(byte)))
        threads = ascii.get_all(load(row, at))
      }

      store(edit stitches, at, threads)
    }
  }

  palette.symbols
}

type Palette { symbols: List<Char> = [], by_code_point: List<u8> = [] }

// Returns whether the row has just the right width, and its threads fit.
fn Palette.read_row(edit self, row: Str, edit stitches: [u8]) -> Bool {
  var x = 0
  for symbol in row.chars {
    if x == stitches.size { return false }
    stitches[x] = @thread_for(symbol) else return false
    x += 1
  }

  x == stitches.size
}

inline fn Palette.thread_for(edit self, symbol: Char) -> u8? {
  code_point = Int(symbol)
  if @by_code_point.get(code_point) is some(known) and known != no_thread { return known }
  if @symbols.size == max_threads { return none }

  @by_code_point.grow_to(code_point + 1, no_thread)
  @by_code_point[code_point] = u8(@symbols.size)
  @symbols.push(symbol)
  @by_code_point[code_point]
}

// Passes the chart's text to `add`, a piece at a time.
pub fn LargeChart.render<E>(self, piece_size: Int = piece_cells, add: fn([u8]) fails E) {
  Shape { width, .. } = @canvas.shape
  if @lettering.has_byte_order_mark { add(byte_order_mark) }

  // Every row is written after a line ending, so the first one's is left out.
  ending = if @lettering.has_crlf { "\r\n" } else { "\n" }
  var text = List<u8>(), start = ending.size
  for cells in @canvas.cells.chunks(piece_size.ceil_div(width) * width) {
    end = write_rows(cells, width, @lettering.symbols, ending, edit text)
    add(text[start..end])
    start = 0
  }

  add(@lettering.notes)
}

// Returns how much of `text` it has filled.
simd fn write_rows(
  cells: [u8],
  width: Size,
  symbols: [Char],
  ending: [u8],
  edit text: List<u8>,
) -> Int {
  var spellings = [u32(0); 256], sizes = [u8(0); 256], longest = 1
  var ascii = Lookup.filled(symbols.size, 0)
  for thread, symbol in symbols {
    spellings[thread] = u32("{symbol}".bytes.load_le64_padded())
    sizes[thread] = u8(symbol.utf8_size())
    ascii.set(u8(thread), u8.wrap(spellings[thread]))
    longest = max(longest, symbol.utf8_size())
  }

  text.grow_to(cells.size * longest + cells.size / width * ending.size + 3, 0)
  edit out = text[..]
  var at: Size = 0
  for row in cells.chunks(width) {
    for k, byte in ending { out[at + k] = byte }
    at += ending.size
    if longest == 1 and width >= 64 {
      for x in 0..width by 64 {
        from = min(x, width - 64)
        store(edit out, at + from, ascii.get_all(load(row, from)))
      }

      at += width
    } else {
      for thread in row {
        out.store_le32(at, spellings[thread])
        at += sizes[thread]
      }
    }
  }

  at
}
