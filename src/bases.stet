// A base is a chart that the sender and the receiver both have. Only its stitches count, unless
// a file takes its notes too.
import sha256 { Sha256 }
import ./chart { Chart, Grid, Invalid, Length, Thread }
import ./large/canvas

pub const fingerprint_size = 16
pub type Fingerprint = [u8; fingerprint_size]

// Its threads are numbered in the order that they first appear, so any copy of it has the same.
pub type Base {
  pub readonly grid: Grid,
  pub readonly symbols: List<Char>,
  pub readonly fingerprint: Fingerprint,  // This is of the stitches alone.
  pub readonly notes: List<u8>,
}

pub data NotAChart { why: Invalid }

// Each has the width and the height of the base that a file needs.
pub type Mismatch =
  | missing(Length, Length)
  | different(Length, Length)
  | different_notes(Length, Length)

pub Mismatch is Shown {
  fn text(self) -> LogLine {
    match self {
      :missing(width, height) =>
        "its base is missing: give --base the right chart of {width} by {height}"
      :different(width, height) =>
        "the base is different from the chart of {width} by {height} that it needs"
      :different_notes(width, height) =>
        "the base has different notes from the chart of {width} by {height} that it needs"
    }
  }
}

pub fn parse(text: [u8]) -> Base fails NotAChart {
  parsed = canvas.outline(text)?.parse()?.widened()
    else (chart.parse(text) catch why { fail NotAChart { why } })

  Chart { grid, lettering } = take parsed
  fingerprint = fingerprint_of(grid, lettering.symbols)
  Base { grid, symbols: lettering.symbols, fingerprint, notes: lettering.notes }
}

const cells_per_piece = 4096

// FORMAT.md says what's hashed. A checksum would do for chance, but not for every pattern of
// changes.
fn fingerprint_of(grid: Grid, symbols: [Char]) -> Fingerprint {
  var hash = Sha256.new(), piece = List<u8>()
  for number in [Int(grid.shape.width), grid.shape.height, symbols.size] {
    piece.put_le32(u32(number))
  }

  for symbol in symbols { piece.put_le32(u32(Int(symbol))) }
  hash.add(piece)

  piece.grow_to(2 * cells_per_piece, 0)
  for cells in grid.cells.chunks(cells_per_piece) {
    edit bytes = piece[..2 * cells.size]
    for k, thread in cells { bytes.store_le16(2 * k, thread) }
    hash.add(bytes)
  }

  shortened(hash.digest())
}

pub fn Base.notes_fingerprint(self) -> Fingerprint { shortened(sha256.sha256(@notes)) }

fn shortened(digest: [u8; 32]) -> Fingerprint {
  var fingerprint = [u8(0); fingerprint_size]
  fingerprint.copy_from(digest[..fingerprint_size])
  fingerprint
}

// For each of the base's threads, the one with the same symbol in a chart that has these.
pub fn Base.threads_in(self, symbols: [Char]) -> List<Thread?> {
  var threads = Map<Int, Thread>()
  for thread, symbol in symbols { threads[Int(symbol)] = Thread(thread) }
  @symbols.map(symbol => threads.get(Int(symbol)))
}
