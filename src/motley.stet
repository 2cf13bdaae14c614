// Hashes motley squares, in which hardly any two adjacent stitches are alike.
//
// They all have about the same edges, so they're told apart by which of their stitches share a
// thread, however far apart those are. That's the same in any colors.
import random
import ./placement { Orientation, Placement, Point }

// One line of like pairs is allowed, as on the axis of a mirrored design.
pub inline fn is_motley(side: Int, edge_count: Int) -> Bool {
  edge_count >= 2 * side * (side - 1) - side
}

// A number for each orientation.
pub type Ways = [u32; 8]

// Each cell of an 8 by 8 square has a random weight. These are the weights of the cells that it
// becomes as the square is turned.
const weights: List<Ways> = make_weights()

fn make_weights() -> List<Ways> {
  var rng = random.new(1)
  upright = List.filled_by(64, _ => u32(rng.below(1 << 32)) | 1)
  corner = Point { x: 0, y: 0 }
  List.filled_by(64, k => {
    var ways = [u32(0); 8]
    for way, orientation in Orientation.all {
      cell = Placement.of_squares(corner, orientation, corner, 8).source_of(k % 8, k / 8)
      ways[way] = upright[8 * cell.y + cell.x]
    }

    ways
  })
}

// Has the weight of each thread's stitches so far, which is 0 between squares.
pub type Hasher { totals: List<Ways> }

pub fn Hasher.new(threads: Size) -> Hasher { Hasher { totals: List.filled(threads, [u32(0); 8]) } }

// Turning the square doesn't change its key. `thread_at` takes x and y.
pub inline fn Hasher.key_of(edit self, side: Int, thread_at: fn(Int, Int) -> Int) -> u32 {
  // The least of eight is usually small, and this spreads it out again.
  (@sums_of(side, thread_at).min() else panic("there are eight")) *% 0x9e37_79b1
}

// For each orientation, adds up the product of the weights of every two like stitches. That gives
// the upright sum of any square that this one is a copy of, in that orientation.
pub inline fn Hasher.sums_of(edit self, side: Int, thread_at: fn(Int, Int) -> Int) -> Ways {
  require side == 4 or side == 6 or side == 8

  margin = (8 - side) / 2
  edit totals = @totals[..]
  var sums = [u32(0); 8]
  for y in 0..side {
    for x in 0..side {
      weight = weights[8 * (margin + y) + margin + x]
      thread = thread_at(x, y)
      var total = totals[thread]
      for way in 0..8 { sums[way] = sums[way] +% total[way] *% weight[way] }
      for way in 0..8 { total[way] = total[way] +% weight[way] }
      totals[thread] = total
    }
  }

  for y in 0..side {
    for x in 0..side { totals[thread_at(x, y)] = [0; 8] }
  }

  sums
}
