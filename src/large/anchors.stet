// Picks the 8 by 8 squares that a large chart's search looks at, and remembers where they were.
//
// Whether a square is an anchor depends only on its pattern, and not on its colors or on which way
// it's turned. So every copy of a motif has its anchors in the same places, and one lookup finds a
// square in all eight orientations.
//
// Motley squares have too few patterns to be picked that way. One of those is an anchor if it's on
// a line of a lattice. However a copy is moved or turned, its lines cross those of its source.
import masks
import ../chart { Shape }
import ../motley { is_motley }
import ../patterns { transpose }
import ./canvas { Canvas }
import ./lookup { Vector, ahead, load, shuffle }
import ./tiles { Board, Tile, edges_of }

// About one detailed square in this many is an anchor.
const rarity = 32

// A scan looks at the squares that begin in this many columns.
pub const scan_width = 57

// Plain ground stays 0.
const scramble: Vector = make_scramble()

fn make_scramble() -> Vector {
  var values = [u8(0); 64]
  for k in 1..64 { values[k] = u8.wrap(mix(mix(u64(k)))) }
  values
}

inline fn mix(bits: u64) -> u64 {
  bits.mul_high(0x9e37_79b9_7f4a_7c15) ^ (bits *% 0x9e37_79b9_7f4a_7c15)
}

// Bit x of `squares[y]` stands for the square at (x, y) from `start`. This clears all but anchors.
//
// It hashes the squares of side 2, then 3, 5 and 8, each from the sum of the four in its corners.
pub simd fn keep_anchors(cells: [u8], start: u32, width: u32, edit squares: [u64]) {
  zeros = [u8(0); 64]
  var above = load(cells, start), twos = zeros, threes = [zeros; 2], fives = [zeros; 3]
  var motley_rows = [u8(0); 64]
  (left, top) = (start % width, Int(start / width))
  for y in 1..u16(squares.size + 7) {
    row = load(cells, start + Int(y) * width)
    counts = changes(above, row)
    motley_rows = lengthened(motley_rows, counts)
    new_twos = with_next(counts, 1)
    new_threes = with_next(sum(twos, new_twos), 2)
    new_fives = with_next(sum(threes[0], new_threes), 3)
    eights = sum(fives[0], new_fives)
    if y >= 7 {
      by_pattern = masks.bitmask_x64(k => eights[k] % rarity == 1)
      by_place = runs_of_seven(masks.bitmask_x64(k => motley_rows[k] == 7))
      squares[y - 7] &= (by_pattern & ~by_place) | (by_place & on_lattice(left, top + y - 7))
    }

    (above, twos, threes, fives) =
      (row, new_twos, [threes[1], new_threes], [fives[1], fives[2], new_fives])
  }
}

// For each 2 by 2 square, how many of its sides and how many of its diagonals join unlike threads.
inline fn changes(above: Vector, row: Vector) -> Vector {
  (above_right, right) = (ahead(above, 1), ahead(row, 1))
  var counts = [u8(0); 64]
  for k in 0..64 {
    var count: u8 = if above[k] != above_right[k] { 1 } else { 0 }
    count = if row[k] != right[k] { count +% 1 } else { count }
    count = if above[k] != row[k] { count +% 1 } else { count }
    count = if above_right[k] != right[k] { count +% 1 } else { count }
    count = if above[k] != right[k] { count +% 5 } else { count }
    counts[k] = if above_right[k] != row[k] { count +% 5 } else { count }
  }

  counts
}

// Counts up to seven motley squares of 2 by 2 down each column. By their `changes`, those have four
// unlike sides, or are two like pairs.
inline fn lengthened(runs: Vector, counts: Vector) -> Vector {
  var longer = [u8(0); 64]
  for k in 0..64 {
    most = [u8(0), 0, 0, 0, 7, 0, 0, 0, 0, 7, 0, 0, 7, 0, 7, 0][counts[k] & 15]
    longer[k] = min(runs[k] +% 1, most)
  }

  longer
}

// Returns the bits that begin a run of seven.
inline fn runs_of_seven(bits: u64) -> u64 {
  twos = bits & bits >> 1
  fours = twos & twos >> 2
  fours & fours >> 3
}

// The lattice has every eighth row and column, and so about one square in this many.
const lattice_rarity = 4

inline fn on_lattice(left: u32, y: Int) -> u64 {
  if y % 8 == 0 { u64.max_value() } else { u64(0x0101_0101_0101_0101).rotate_right(left % 8) }
}

// Scrambles each hash, and adds the one that's that far to its right.
inline fn with_next(hashes: Vector, distance: Int) -> Vector {
  scrambled = shuffle(scramble, hashes)
  sum(scrambled, ahead(scrambled, distance))
}

inline fn sum(a: Vector, b: Vector) -> Vector {
  var sums = [u8(0); 64]
  for k in 0..64 { sums[k] = a[k] +% b[k] }
  sums
}

// A square with fewer edges than this is too common to say where it came from.
const least_edges = 12

// Nor does one of straight lines or a regular texture, since it looks the same further along.
pub inline fn is_telling(across: Board, down: Board) -> Bool {
  (across.count_ones() + down.count_ones() >= least_edges)
    & (across != 0)
    & (down != 0)
    & (across != across.rotate_left(32))
    & ((across ^ across >> 9) & 0x003f_3f3f_3f3f_3f3f != 0)
    & ((across ^ across >> 7) & 0x007e_7e7e_7e7e_7e7e != 0)
}

// A motley square's threads may tell what its edges can't, unless it's a texture such as checks.
pub inline fn is_telling_motley(tile: Tile, edge_count: Int) -> Bool {
  other_half = ahead(tile, 32)
  is_motley(8, edge_count) and masks.bitmask_x64(k => tile[k] != other_half[k]) != 0
}

// Estimates how many anchors a chart may have, from a sample of it.
pub simd fn expected_anchors(canvas: Canvas) -> Size {
  var sampled = 0, by_place = 0
  canvas.sample_tiles((_, tile) => {
    (across, down) = edges_of(tile)
    sampled += 1
    if not is_telling(across, down)
        and is_telling_motley(tile, across.count_ones() + down.count_ones()) {
      by_place += 1
    }
  })

  area = canvas.shape.area()
  area / rarity + if by_place == 0 { 0 } else { area * by_place / sampled / lattice_rarity }
}

// Hashes a square's edges, in a way that turning it doesn't change.
pub inline fn key_of(across: Board, down: Board) -> u32 {
  u32.wrap(mix_flips(across) +% mix_flips(transpose(down)))
}

inline fn mix_flips(board: Board) -> u64 {
  half_turned = board.reverse_bits() >> 1
  mix(board) +% mix(board.swap_bytes()) +% mix(half_turned) +% mix(half_turned.swap_bytes())
}

// Only a bucket's newest squares are kept, which limits a lookup's work.
pub const bucket_size = 8

// An entry has a position in the bits of `position_mask`, and some of its key above them.
pub type Index { position_mask: u32, buckets: List<[u32; bucket_size]> }

pub fn Index.new(shape: Shape, anchor_count: Size) -> Index {
  Index {
    position_mask: u32((1 << u64(shape.area()).bit_width()) - 1),
    buckets: List.filled(anchor_count / 6 + 1, [u32(0); bucket_size]),
  }
}

// Returns the key's bucket, and a tag that no empty entry has.
inline fn Index.locate(self, key: u32) -> (Int, u32) {
  tag = (key *% 0x85eb_ca6b) & ~@position_mask
  (Int((u64(key) *% u64(@buckets.size)) >> 32), max(tag, @position_mask +% 1))
}

pub inline fn Index.prefetch(self, key: u32) { @buckets.prefetch(@locate(key).0) }

pub inline fn Index.add(edit self, key: u32, position: u32) {
  (at, tag) = @locate(key)
  old_entries = @buckets[at]
  var entries = [tag | position; bucket_size]
  for k in 1..bucket_size { entries[k] = old_entries[k - 1] }
  @buckets[at] = entries
}

// `matches` has a bit for each of the `positions` that may have been added with the key.
pub data Likes { positions: [u32; bucket_size], matches: u8 }

pub inline fn Index.likes(self, key: u32, least_position: u32) -> Likes {
  (at, tag) = @locate(key)
  var positions = @buckets[at], matches = u8(0)
  for k in 0..bucket_size { positions[k] ^= tag }
  for k in 0..bucket_size {
    matches |= if positions[k] -% least_position <= @position_mask -% least_position {
      u8(1) << k
    } else {
      0
    }
  }

  Likes { positions, matches }
}
