// Guesses at the stitches of one step from their neighbors, in all the lanes at once.
//
// The first guess is the thread to the left. Each later one is the nearest thread that hasn't been
// tried. A guess's context says where and how often its thread is nearby, and ignores its color.
import masks
import ./lookup { Vector }
import ./wavefront { Lanes, Step, Window, lanes }

// The neighbors of the stitch at *, as (right, down). Guesses come from the first ten.
//
//                 12
//                 10
//           15  8  5  6 14
//            9  3  1  2  7
//     13 11  4  0  *
const offsets = [
  (-1, 0),
  (0, -1),
  (1, -1),
  (-1, -1),
  (-2, 0),
  (0, -2),
  (1, -2),
  (2, -1),
  (-1, -2),
  (-2, -1),
  (0, -3),
  (-3, 0),
  (0, -4),
  (-4, 0),
  (2, -2),
  (-2, -2),
]

const neighbor_count = 16
const near_count = 10

pub const guess_count = 4
pub const first_contexts = 1 << 14
pub const later_contexts = 64

// The first guess's context on plain ground.
pub const all_alike = first_contexts - 1 - (2 << 8)

// The neighbors that have a bit of their own in the low byte of the first guess's context.
const low_byte = [4, 5, 7, 6, 8, 9, 12, 13]

// A lane that has run out of threads to try has its first guess again.
pub data Guess { threads: Vector, contexts: Vector }

pub type Guesser {
  pub readonly first: Vector,
  untried: [Vector; neighbor_count],  // A neighbor whose thread has been tried reads as `first`.
  untried_count: Vector,
  high_bits: Vector,
  low_bits: Vector,
}

pub inline fn Guesser.new(window: Window, step: Step) -> Guesser {
  Guesser.of((right, down) => window.neighbor(step, right, down))
}

// `neighbor` gives each lane's neighbor at a distance.
pub inline fn Guesser.of(neighbor: fn(Int, Int) -> Vector) -> Guesser {
  var neighbors = [[u8(0); lanes]; neighbor_count]
  for n in 0..neighbor_count { neighbors[n] = neighbor(offsets[n].0, offsets[n].1) }

  first = neighbors[0]
  far = count_matches(neighbors, near_count, neighbor_count, first)
  near = count_matches(neighbors, 1, near_count, first)

  var high_bits = [u8(0); lanes], low_bits = [u8(0); lanes], untried_count = [u8(0); lanes]
  for k in 0..lanes {
    high_bits[k] = [u8(0), 0, 0, 1, 1, 4, 5, 5][far[k] & 7]
    untried_count[k] = (neighbor_count - 1) -% near[k] -% far[k]
  }

  for n in 1..4 {
    mark_matches(edit high_bits, neighbors[n], first, u8(64 >> n))
  }

  for n in 0..8 {
    mark_matches(edit low_bits, neighbors[low_byte[n]], first, u8(128 >> n))
  }

  Guesser { first, untried: neighbors, untried_count, high_bits, low_bits }
}

inline fn count_matches(
  neighbors: [Vector; neighbor_count],
  from: Int,
  to: Int,
  threads: Vector,
) -> Vector {
  var counts = [u8(0); lanes]
  for n in from..to { mark_matches(edit counts, neighbors[n], threads, 1) }
  counts
}

inline fn mark_matches(edit sums: Vector, neighbor: Vector, threads: Vector, mark: u8) {
  for k in 0..lanes {
    sums[k] = if neighbor[k] == threads[k] { sums[k] +% mark } else { sums[k] }
  }
}

// The lanes in which some neighbor differs from the first guess.
pub inline fn Guesser.varied_lanes(self) -> Lanes { masks.bitmask_x64(k => @untried_count[k] != 0) }

// `number` counts from 1, for the second guess.
pub inline fn Guesser.next(edit self, number: Int) -> Guess {
  var threads = @untried[near_count - 1]
  for n in reverse 1..near_count - 1 {
    for k in 0..lanes {
      threads[k] = if @untried[n][k] != @first[k] { @untried[n][k] } else { threads[k] }
    }
  }

  counts = count_matches(@untried, 1, neighbor_count, threads)
  var contexts = [u8(0); lanes]
  for k in 0..lanes {
    @untried_count[k] = @untried_count[k] -% counts[k]
    others = [u8(0), 2, 2, 4, 4, 6, 6, 6, 6, 6, 6, 6, 6, 6, 6, 6][@untried_count[k] & 15]
    contexts[k] =
      [u8(0), 0, 8, 16, 24, 32, 40, 48, 56, 56, 56, 56, 56, 56, 56, 56][counts[k] & 15] | others
  }

  mark_matches(edit contexts, @untried[number], threads, 1)
  for n in 1..near_count {
    for k in 0..lanes {
      @untried[n][k] = if @untried[n][k] == threads[k] { @first[k] } else { @untried[n][k] }
    }
  }

  Guess { threads, contexts }
}

// Call this just after the second guess has been made, since it says whether there's a third
// thread.
pub inline fn Guesser.first_contexts(self, second: Guess) -> [u32; lanes] {
  var high_bits = @high_bits, contexts = [u32(0); lanes]
  for k in 0..lanes {
    has_third = (second.threads[k] != @first[k]) & (@untried_count[k] != 0)
    high_bits[k] = if has_third { high_bits[k] | 2 } else { high_bits[k] }
  }

  for k in 0..lanes {
    contexts[k] = u32(high_bits[k] & 63) << 8 | u32(@low_bits[k])
  }

  contexts
}
