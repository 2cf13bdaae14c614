// The patterns of a chart's small squares, and a hash table of where each was last seen.
//
// A pattern only says which neighboring cells differ, so it's the same in any colors. It's held in
// two 8 by 8 boards of bits, with a byte for each row, which take a few instructions to turn.
import masks
import ./chart { Grid, Shape }
import ./motley { Hasher, is_motley }
import ./placement { Orientation, Point }

pub const side = 6

// Bit 8y + x says that the cell (x, y) differs from the next one across, or the next one down.
// Those say too little about a motley square, so it also has a key, which turning doesn't change.
pub data Pattern { across: u64 = 0, down: u64 = 0, motley_key: u32 = 0 }

pub fn Pattern.edge_count(self) -> Int { @across.count_ones() + @down.count_ones() }

// A square with fewer edges than this is too common to say where it came from.
const least_edges = 8

pub inline fn Pattern.is_detailed(self) -> Bool { @edge_count() >= least_edges }

// Adds its key to the pattern of the square at that corner, if it's motley.
pub inline fn Pattern.keyed(self, grid: Grid, corner: Point, edit hasher: Hasher) -> Pattern {
  if not is_motley(side, @edge_count()) { return self }

  at = corner.index(grid.shape)
  motley_key = hasher.key_of(side, (x, y) => grid.cells[at + y * grid.shape.width + x])
  Pattern { ..self, motley_key }
}

pub inline fn Pattern.hash(self) -> u64 {
  mixed = (@across *% 0x9e37_79b9_7f4a_7c15) +% @down +% u64(@motley_key)
  (mixed ^ (mixed >> 29)) *% 0xbf58_476d_1ce4_e5b9
}

// Returns the pattern that a square needs, for a copy of it in that orientation to have this one.
pub inline fn Pattern.source_for(self, orientation: Orientation) -> Pattern {
  var across = @across, down = @down
  if orientation.swaps_axes { (across, down) = (transpose(down), transpose(across)) }
  if orientation.negates_x {
    (across, down) = (mirror(across, side - 1), mirror(down, side))
  }

  if orientation.negates_y { (across, down) = (flip(across, side), flip(down, side - 1)) }
  Pattern { ..self, across, down }
}

inline fn mirror(board: u64, columns: Int) -> u64 {
  board.reverse_bits().swap_bytes() >> (8 - columns)
}

inline fn flip(board: u64, rows: Int) -> u64 { board.swap_bytes() >> (8 * (8 - rows)) }

// Swaps blocks across the diagonal: single bits, then blocks of 2 by 2, and then of 4 by 4.
pub fn transpose(board: u64) -> u64 {
  claim every y in 0..8 {
    every x in 0..8 { (result >> (8 * y + x)) & 1 == (board >> (8 * x + y)) & 1 }
  } by bits

  ones = swap_bits(board, 0x00aa_00aa_00aa_00aa, 7)
  twos = swap_bits(ones, 0x0000_cccc_0000_cccc, 14)
  swap_bits(twos, 0x0000_0000_f0f0_f0f0, 28)
}

inline fn swap_bits(board: u64, mask: u64, distance: Int) -> u64 {
  differing = (board ^ (board >> distance)) & mask
  board ^ differing ^ (differing <<% distance)
}

// Returns the edges of one square. For a whole row of them, `slide_down` is quicker.
pub inline fn pattern_at(grid: Grid, corner: Point) -> Pattern {
  var square = [u16(0); 72]
  for y in 0..side {
    at = corner.index(grid.shape) + y * grid.shape.width
    square[8 * y..8 * y + side].copy_from(grid.cells[at..at + side])
  }

  Pattern {
    across: masks.bitmask_x64(k => square[k] != square[k + 1]) & 0x1f1f_1f1f_1f1f,
    down: masks.bitmask_x64(k => square[k] != square[k + 8]) & 0x3f_3f3f_3f3f,
  }
}

// Moves a row of squares down by one, so that they end at row y. `squares[x]` begins at column x.
// They're whole once they've been given `side` rows.
pub fn slide_down(edit squares: [Pattern], grid: Grid, y: Int) {
  require squares.size == grid.shape.width - side + 1, squares.size >= 1

  width = grid.shape.width
  row = grid.cells[y * width..(y + 1) * width]
  above = if y == 0 { row } else { grid.cells[(y - 1) * width..y * width] }
  var across = u64(0), down = u64(0)
  for x in 0..width {
    across = across >> 1 | u64(x > 0 and row[x] != row[x - 1]) << (side - 2)
    down = down >> 1 | u64(row[x] != above[x]) << (side - 1)
    if x < side - 1 { continue }
    edit square = squares[x - (side - 1)]
    square.across = square.across >> 8 | across << (8 * (side - 1))
    square.down = square.down >> 8 | down << (8 * (side - 2))
  }
}

// A bucket fills one cache line. Only its newest squares are kept, which limits a lookup's work.
const bucket_size = 8

type BucketBits = Int where 8 <= it <= 22

// `tag` is more of the pattern's hash, and is 0 only in an empty entry.
data Entry { tag: u32 = 0, position: u32 = 0 }

pub type Index { bucket_bits: BucketBits, buckets: List<[Entry; bucket_size]> }

pub fn Index.new(shape: Shape) -> Index {
  bucket_bits = (u64(shape.area()).bit_width() - 4).clamp(8, 22)
  Index { bucket_bits, buckets: List.filled(1 << bucket_bits, [Entry {}; bucket_size]) }
}

// Returns the pattern's bucket and its tag.
inline fn Index.locate(self, pattern: Pattern) -> (Int, u32) {
  hash = pattern.hash()
  (Int(hash >> (64 - @bucket_bits)), u32.wrap(hash >> 8) | 1)
}

pub inline fn Index.prefetch(self, pattern: Pattern) { @buckets.prefetch(@locate(pattern).0) }

pub inline fn Index.add(edit self, pattern: Pattern, position: Int) {
  (at, tag) = @locate(pattern)
  edit bucket = @buckets[at]
  for k in reverse 1..bucket_size { bucket[k] = bucket[k - 1] }
  bucket[0] = Entry { tag, position: u32(position) }
}

// Visits the positions that were added with the pattern, newest first, and very rarely another.
pub inline fn Index.for_each_like(self, pattern: Pattern, visit: fn(Int)) {
  (at, tag) = @locate(pattern)
  for entry in @buckets[at] {
    if entry.tag == tag { visit(entry.position) }
  }
}
