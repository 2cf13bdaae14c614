// Codes a stitch from the stitches to its left and above it.
//
// It asks whether the stitch matches each different thread that touches it, and spells the thread
// out only if none does. Two of a question's three contexts ignore color, so what's learned about
// the edges of a red leaf carries over to a green one.
import ./chart { Length, Shape, Thread }
import ./predictor { Streak, Predictor }
import ./range_coder { Coder }

// The neighbors of the stitch at *, as (right, down). The first four touch it.
//
//       8 5 6
//     9 3 1 2 7
//     4 0 *
const offsets = [
  (-1, 0),
  (0, -1),
  (1, -1),
  (-1, -1),
  (-2, 0),
  (0, -2),
  (1, -2),
  (2, -1),
  (-1, -2),
  (-2, -1),
]

const neighbor_count = 10
const touching_count = 4

type Neighbors = [Thread; neighbor_count]

inline fn has_all_neighbors(known: [Thread], width: Length, x: Int) -> Bool {
  2 <= x < width - 2 and known.size >= 2 * width + 2
}

// `known` has the cells before the stitch, which is in column x. Off the chart, all is thread 0.
inline fn neighbors_of(known: [Thread], width: Length, x: Int) -> Neighbors {
  var neighbors = [Thread(0); neighbor_count]
  if has_all_neighbors(known, width, x) {
    for k, (right, down) in offsets { neighbors[k] = known[known.size + down * width + right] }
  } else {
    for k, (right, down) in offsets {
      at = known.size + down * width + right
      if 0 <= x + right < width and at >= 0 { neighbors[k] = known[at] }
    }
  }

  neighbors
}

// Returns a bit for each neighbor that has the thread.
inline fn matching(neighbors: Neighbors, thread: Thread) -> u64 {
  var mask = u64(0)
  for k in 0..neighbor_count { mask |= u64(neighbors[k] == thread) << k }
  mask
}

// Returns the thread that all the neighbors have, if there is one. It reads the cells directly,
// since storing them one by one and then comparing them as a vector stalls the processor.
inline fn plain_thread(known: [Thread], width: Length, x: Int) -> Thread? {
  if not has_all_neighbors(known, width, x) {
    neighbors = neighbors_of(known, width, x)
    return if neighbors.all(thread => thread == neighbors[0]) { neighbors[0] } else { none }
  }

  left = known[known.size - 1]
  var differences = Thread(0)
  for (right, down) in offsets {
    differences |= known[known.size + down * width + right] ^ left
  }

  if differences == 0 { left } else { none }
}

pub type Model { shape: Shape, stays_plain: Streak, matches: Predictor, spelling: Predictor }

pub fn Model.new(shape: Shape) -> Model {
  Model {
    shape,
    stays_plain: Streak.new(),
    matches: Predictor.new(1 << touching_count, shape.area()),
    spelling: Predictor.new(shape.thread_bits(), shape.area()),
  }
}

// Codes the stitch that follows the `known` cells, in column x. A decoder can pass any thread, and
// a damaged stream can give it one that the chart doesn't have.
pub inline fn Model.code<C: Coder>(
  edit self,
  edit coder: C,
  known: [Thread],
  x: Int,
  thread: Thread,
) -> Thread {
  // Most of a chart is usually plain ground, which isn't worth the time that mixing takes.
  ground = plain_thread(known, @shape.width, x)
    else return @code_by_neighbors(edit coder, neighbors_of(known, @shape.width, x), thread)

  if @stays_plain.code(edit coder, thread == ground) { return ground }
  @spell(edit coder, [ground; neighbor_count], thread, [ground])
}

fn Model.code_by_neighbors<C: Coder>(
  edit self,
  edit coder: C,
  neighbors: Neighbors,
  thread: Thread,
) -> Thread {
  var colors = u64(0), ruled_out = u64(0)
  var wrong_guesses = [Thread(0); touching_count], wrong_count = 0
  for k in 0..touching_count { colors = (colors <<% 15) ^ u64(neighbors[k]) }
  for k in 0..touching_count {
    if (ruled_out >> k) & 1 == 1 { continue }
    guess = neighbors[k]
    mask = matching(neighbors, guess)
    touching = mask % (1 << touching_count)
    contexts = [
      (ruled_out % (1 << touching_count)) << touching_count | touching,
      ruled_out << neighbor_count | mask,
      (colors <<% 2) | u64(k),
    ]

    if @matches.code(edit coder, thread == guess, Int(touching), contexts) { return guess }
    ruled_out |= mask
    wrong_guesses[wrong_count] = guess
    wrong_count += 1
  }

  @spell(edit coder, neighbors, thread, wrong_guesses[..wrong_count])
}

fn Model.spell<C: Coder>(
  edit self,
  edit coder: C,
  neighbors: Neighbors,
  thread: Thread,
  wrong_guesses: [Thread],
) -> Thread {
  left = u64(neighbors[0])
  contexts = (left, left << 32 | u64(neighbors[1]) << 16 | u64(neighbors[2]))
  Thread(@spelling.code_number(edit coder, thread, @shape.thread_bits(), contexts, wrong_guesses))
}
