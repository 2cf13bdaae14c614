// Finds the junctions of a patchwork, where solid patches meet, and hashes the patches around them.
//
// A small square shows four patches at most, so all of a patchwork's squares look alike. But
// following the seams from a junction gives one stitch of each patch nearby, whatever its size.
import masks
import parallel
import ./chart { Grid, Shape, Thread }
import ./motley { Hasher, Ways }
import ./patterns { side }
import ./placement { Point, Rectangle }
import ./range_coder { Cost, one_bit }
import ./repeats { Repeat }

// A junction is in the middle of a square of the usual side. Its position is that of the cell just
// below and to the right of it, which is this far across and down from the square's corner.
const margin = side / 2

pub fn square_around(position: Int, shape: Shape) -> Point {
  Point.of_index(position - margin * shape.width - margin, shape)
}

const parts = 8

// Returns their positions, in reading order.
pub fn all<T: Equal + Plain>(cells: [T], shape: Shape) -> List<u32> {
  by_part = parallel.filled_by(parts, part => scan(cells, shape, part).junctions)
  by_part.flatten()
}

// A box in a motif has junctions too. In patchwork, this many come with no other corner between.
const least_run = 4

// Patchwork is worth a search if it has this share of the chart's corners, or if what's uncovered
// of it has this share of the cost.
const shares = 16
const junction_cost = 8 * one_bit

// Fewer than this couldn't pay for a rectangle.
const least_junctions = 8

// Another search couldn't do much better than the few largest copies, so their patchwork doesn't
// count. It takes this many to go around a patch that was changed.
const trusted_copies = 4

// `cost` is what the chart takes with the copies that were `found`.
pub fn are_worth_a_search<T: Equal + Plain>(
  cells: [T],
  shape: Shape,
  found: [Repeat],
  cost: Cost,
) -> Bool {
  scans = parallel.filled_by(parts, part => scan(cells, shape, part))
  in_runs = scans.flat_map(scanned => scanned.in_runs)
  targets = found.map(repeat => repeat.placement.target).sorted_by(target => -target.area())
  count = count_outside(targets.first_items(trusted_copies), in_runs, shape)
  if count < least_junctions { return false }
  if count * shares > scans.sum(scanned => scanned.corners) { return true }

  least_uncovered = cost / shares / junction_cost
  count > least_uncovered and count_outside(targets, in_runs, shape) > least_uncovered
}

// The positions are in reading order.
fn count_outside(targets: [Rectangle], positions: [u32], shape: Shape) -> Int {
  var is_outside = List.filled(positions.size, true)
  for target in targets {
    for y in target.top..target.bottom {
      first = positions.partition_point(at => at < y * shape.width + target.left)
      end = positions.partition_point(at => at < y * shape.width + target.right)
      is_outside[first..end].fill(false)
    }
  }

  is_outside.count(outside => outside)
}

data Scan { junctions: List<u32> = [], in_runs: List<u32> = [], corners: Int = 0 }

// Of 64 columns, the first two and the last one are only neighbors.
const scan_width = 61

// A corner is a 2 by 2 square that changes both across and down. It's a junction if each of its
// cells belongs to a solid 2 by 2 square, on the side away from the others.
simd fn scan<T: Equal + Plain>(cells: [T], shape: Shape, part: Int) -> Scan {
  (width, rows) = (shape.width, max(shape.height - side + 1, 0))
  var found = Scan {}, run = least_run
  for y in margin + rows * part / parts..margin + rows * (part + 1) / parts {
    for x in margin..width - margin + 1 by scan_width {
      at = y * width + x - 2
      across = unlike(cells, at, 1) | unlike(cells, at - width, 1)
      down = unlike(cells, at, width)
      wanted = ((u64(1) << min(scan_width, width - margin + 1 - x)) - 1) << 2
      var corners = wanted & across & (down | down <<% 1)
      if corners == 0 { continue }

      found.corners += corners.count_ones()
      ragged = unlike(cells, at - width, width) | unlike(cells, at + width, width)
      var left = corners
        & ~(across <<% 1 | across >> 1)
        & ~(ragged <<% 2 | ragged <<% 1 | ragged | ragged >> 1)
      while left != 0 {
        position = u32(at + left.trailing_zeros())
        passed = left ^ (left - 1)
        run = if (corners & passed).count_ones() == 1 { run + 1 } else { 1 }
        found.junctions.push(position)
        if run >= least_run { found.in_runs.push(position) }
        (corners, left) = (corners & ~passed, left & ~passed)
      }

      if corners != 0 { run = 0 }
    }
  }

  found
}

// Has a bit for each of up to 64 cells from `at` that differs from the one that far before it.
inline fn unlike<T: Equal + Plain>(cells: [T], at: Int, distance: Int) -> u64 {
  if at + 64 > cells.size { return unlike_at_end(cells, at, distance) }

  (these, earlier) = (cells[at..at + 64], cells[at - distance..at - distance + 64])
  masks.bitmask_x64(k => these[k] != earlier[k])
}

fn unlike_at_end<T: Equal + Plain>(cells: [T], at: Int, distance: Int) -> u64 {
  masks.bitmask_x64(k => at + k < cells.size and cells[at + k] != cells[at + k - distance])
}

// Which of 4 by 4 patches share a thread is usually enough to tell them from any others. With fewer
// threads among them than this, it takes 6 by 6, unless they're so large that a chart can't have
// many.
const least_telling_threads = 3
const least_rare_span = 128

// With more than this, hardly any share one, so their symbols have to count too.
const most_telling_threads = 13

// For each orientation, the tag of a junction that the one in this square could be a copy of.
pub simd fn tags_at(grid: Grid, symbols: [Char], corner: Point, edit hasher: Hasher) -> Ways {
  (cells, Shape { width, height, .. }) = (grid.cells[..], grid.shape)
  (x, y) = (corner.x + margin, corner.y + margin)
  columns = patches_along(x, width, k => (cells[(y - 1) * width + k], cells[y * width + k]))
  rows = patches_along(y, height, k => (cells[k * width + x - 1], cells[k * width + x]))

  var near = [Thread(0); 16], threads = 0, colors = u32(0)
  for k in 0..16 {
    near[k] = cells[rows[1 + k / 4] * width + columns[1 + k % 4]]
  }

  for k, thread in near {
    threads += Int(near.find(thread) == k)
    mixed = u32(Int(symbols[thread])) *% 0x9e37_79b1
    colors = colors +% (mixed ^ (mixed >> 15))
  }

  // The patches' sizes count too, in a way that turning doesn't change.
  span = columns[4] - columns[1] + rows[4] - rows[1]
  var tags = if threads < least_telling_threads and span < least_rare_span {
    hasher.sums_of(6, (across, down) => cells[rows[down] * width + columns[across]])
  } else {
    hasher.sums_of(4, (across, down) => near[4 * down + across])
  }

  salt = if threads > most_telling_threads { colors ^ u32(span) } else { u32(span) }
  for edit tag in tags { tag = tag +% salt }
  tags
}

// Follows a seam both ways from a junction, and returns the nearest place in each of three patches
// on either side. `pair_at` gives the threads beside the seam. At the chart's edge, the last patch
// stands for the rest.
inline fn patches_along(
  middle: Int,
  length: Int,
  pair_at: fn(Int) -> (Thread, Thread),
) -> [Int; 6] {
  var places = [0, 0, middle - 1, middle, 0, 0]
  for (k, step) in [(1, -1), (0, -1), (4, 1), (5, 1)] {
    start = places[k - step]
    pair = pair_at(start)
    var place = start + step
    while 0 <= place < length and pair_at(place) == pair { place += step }
    places[k] = if 0 <= place < length { place } else { start }
  }

  places
}
