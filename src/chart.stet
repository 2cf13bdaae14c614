// A stitch chart, and the text file that holds one.
//
// Each line of the file is a row, and each character is a stitch. The rows end at the first empty
// line. Whatever follows, such as a key to the threads, is kept as it is.

pub const max_cells = 1 << 26
pub const max_threads = 1 << 16
pub const max_notes = 1 << 20

// A color. It's the position of a symbol in the chart's list of them.
pub type Thread = u16
pub type Length = Int where 1 <= it <= max_cells
pub type ThreadCount = Int where 1 <= it <= max_threads

pub data Shape { width: Length, height: Length, threads: ThreadCount }
  where width * height <= max_cells

pub fn Shape.area(self) -> Length { @width * @height }

// The number of bits that can name any of the threads.
pub fn Shape.thread_bits(self) -> Int { u64(@threads - 1).bit_width() }

// The cells are in reading order: row by row, from the top left.
pub data Grid { shape: Shape, cells: List<Thread> } where cells.size == shape.area()

// All that it takes, besides the grid, to write the file again byte for byte.
pub data Lettering {
  symbols: List<Char>,
  has_byte_order_mark: Bool = false,
  has_crlf: Bool = false,
  notes: List<u8> = [],  // Everything after the last stitch, beginning with its line's ending.
}

pub data Chart { grid: Grid, lettering: Lettering }

pub type Invalid =
  | no_stitches
  | not_utf8(line: Int)
  | uneven(line: Int, found: Int, expected: Int)
  | mixed_line_endings(line: Int)
  | too_many_stitches
  | too_many_symbols
  | notes_too_long

pub Invalid is Shown {
  fn text(self) -> LogLine {
    match self {
      :no_stitches => "the chart's first line has no stitches"
      :not_utf8(line) => "line {line} isn't UTF-8"
      :uneven(line, found, expected) => "line {line} has a width of {found}, not {expected}"
      :mixed_line_endings(line) => "line {line} doesn't have the same line ending as line 1"
      :too_many_stitches => "the chart has more than {max_cells} stitches"
      :too_many_symbols => "the chart has more than {max_threads} symbols"
      :notes_too_long => "the notes after the chart have more than {max_notes} bytes"
    }
  }
}

pub const byte_order_mark = "\u{feff}"

pub fn parse(file: [u8]) -> Chart fails Invalid {
  text = file.strip_prefix(byte_order_mark) else file
  var palette = Palette {}, cells = List<Thread>()
  var width = 0, height = 0, has_crlf = false
  var start = 0, rows_end = 0
  while start < text.size {
    (line, _) = text[start..].cut('\n')
    row = line.strip_suffix("\r") else line
    if row.is_empty() { break }

    // A line's ending only has to match if another row follows, since the last is in the notes.
    follows_crlf = start - rows_end == 2
    if height == 1 { has_crlf = follows_crlf }
    if follows_crlf != has_crlf { fail :mixed_line_endings(height) }

    height += 1
    symbols = row.utf8() else fail :not_utf8(height)
    found = symbols.char_count()
    if height == 1 { width = found }
    if found != width { fail :uneven(height, found, width) }
    if found > max_cells - cells.size { fail :too_many_stitches }
    for symbol in symbols.chars { cells.push(palette.thread_for(symbol)) }

    rows_end = start + row.size
    start += line.size + 1
  }

  if height == 0 { fail :no_stitches }
  if text.size - rows_end > max_notes { fail :notes_too_long }
  Chart {
    grid: Grid { shape: Shape { width, height, threads: palette.symbols.size }, cells },
    lettering: Lettering {
      symbols: palette.symbols,
      has_byte_order_mark: text.size < file.size,
      has_crlf,
      notes: copy text[rows_end..],
    },
  }
}

pub fn Chart.render(self) -> List<u8> {
  var text = if @lettering.has_byte_order_mark { copy byte_order_mark } else { "" }
  width = @grid.shape.width
  for y in 0..@grid.shape.height {
    if y > 0 {
      text.add(if @lettering.has_crlf { "\r\n" } else { "\n" })
    }

    for thread in @grid.cells[y * width..(y + 1) * width] {
      text.push_char(@lettering.symbols[thread])
    }
  }

  var file = text.into_bytes()
  file.extend(@lettering.notes)
  file
}

// Numbers the symbols in the order that they first appear.
type Palette { symbols: List<Char> = [], by_code_point: List<Thread?> = [] }

inline fn Palette.thread_for(edit self, symbol: Char) -> Thread fails Invalid {
  code_point = Int(symbol)
  if code_point >= @by_code_point.size { @by_code_point.grow_to(code_point + 1, none) }
  if @by_code_point[code_point] is some(known) { return known }

  thread = u16.of(@symbols.size) else fail :too_many_symbols
  @symbols.push(symbol)
  @by_code_point[code_point] = thread
  thread
}
