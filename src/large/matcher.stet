// Finds the best repeat that begins from one square of a large chart.
import masks
import ../placement { Orientation, Placement, Point, Rectangle }
import ../range_coder { Cost, one_bit }
import ./allowance { Allowance }
import ./anchors { Likes, bucket_size }
import ./canvas { Canvas }
import ./ledger { TileState, is_covered }
import ./stretching { Match, Stretcher }
import ./tiles { edges_of, load_tile, turned }

// A match that gains less than this couldn't pay for its position.
const least_gain = 48 * one_bit

// After a match this good, the other squares aren't worth trying.
const ample_gain = 700 * one_bit

// A pattern that has led nowhere this many times is common.
const common_count = 4

// Work is counted in tiles compared. Checking a square's orientations is worth a few.
const work_per_square = 4

// A match earns more work, since the chart is likely to have others.
const work_per_bit_gained = 4
const most_work_per_match = 4096

pub type Matcher {
  stretcher: Stretcher,
  pub allowance: Allowance = Allowance.for_cells(0),
  pub readonly work: Int = 0,
}

pub fn Matcher.new(canvas: Canvas) -> Matcher { Matcher { stretcher: Stretcher(canvas) } }

fn Matcher.spend(edit self, work: Int) {
  @work += work
  @allowance.spend(work)
}

fn Matcher.reward(edit self, gain: Cost) {
  work = ((gain - least_gain) / one_bit * work_per_bit_gained).clamp(0, most_work_per_match)
  @allowance.earn(work)
}

// Where the thread changes at every other stitch beside a repeat, hiding that side costs about this
// much, and two bits for each of its cells.
const hiding_bits = 64

// A covered cell is hidden from the cells to its right and below it. On plain ground of any color
// that hardly matters, so this goes by the changes of thread among six cells on each of those
// sides.
pub fn cost_of_hiding(canvas: Canvas, tile_states: [TileState], target: Rectangle) -> Cost {
  require min(target.width(), target.height()) >= 6

  shape = canvas.shape
  sides = [
    (Point { x: target.right, y: (target.top + target.bottom) / 2 }, shape.width),
    (Point { x: (target.left + target.right) / 2, y: target.bottom }, 1),
  ]

  changes = sides.sum(((middle, step)) => {
    is_in_chart = middle.x < shape.width and middle.y < shape.height
    if not is_in_chart or is_covered(tile_states, shape, middle) { return 0 }

    at = middle.index(shape)
    var line = [u8(0); 6]
    for k in 0..6 { line[k] = canvas.cells[at + (k - 3) * step] }
    costly_changes(line)
  })

  changes * (hiding_bits + target.width() + target.height()) * one_bit / 2
}

// Motley stitches are hard to guess even with all their neighbors, so they lose little. Checks in
// two threads are easy.
fn costly_changes(line: [u8; 6]) -> Int {
  changes = [1, 2, 3, 4, 5].count(k => line[k] != line[k - 1])
  is_motley = changes == 5 and line[2..] != line[..4]
  if is_motley { 0 } else { changes }
}

pub inline fn Matcher.can_afford(self, likes: Likes) -> Bool {
  @allowance.any > 0 and (likes.matches.count_ones() < common_count or @allowance.common > 0)
}

// Tries the squares that are like the one at `corner`, oldest first, in each orientation that fits.
pub fn Matcher.match_anchor(
  edit self,
  canvas: Canvas,
  tile_states: [TileState],
  corner: Point,
  likes: Likes,
) -> Match? {
  var best: Match? = none, best_gain = least_gain
  for k in reverse 0..bucket_size {
    if (likes.matches >> k) & 1 == 0 { continue }
    if best_gain >= ample_gain or not @can_afford(likes) { break }
    @spend(work_per_square)
    var ways = orientations_between(canvas, likes.positions[k], corner.index(canvas.shape))
    source = Point.of_index(likes.positions[k], canvas.shape)
    while ways != 0 and best_gain < ample_gain {
      seed = Placement.of_squares(corner, Orientation.all[ways.trailing_zeros()], source, 8)
      ways &= ways - 1
      found = @grow(canvas, tile_states, seed, best_gain) else continue
      best_gain = found.gain
      best = found
    }
  }

  if best is some(found) {
    @reward(found.gain - cost_of_hiding(canvas, tile_states, found.repeat.placement.target))
  }

  best
}

// Returns a bit for each orientation that gives the source's square the edges of the target's.
simd fn orientations_between(canvas: Canvas, source: Int, target: Int) -> u8 {
  width = u32(canvas.shape.width)
  tile = load_tile(canvas.cells, source, width)
  wanted = edges_of(load_tile(canvas.cells, target, width))
  var ways = u8(0)
  for way in 0..8 {
    ways |= u8(edges_of(turned(tile, Orientation.all[way])) == wanted) << way
  }

  ways
}

fn Matcher.grow(
  edit self,
  canvas: Canvas,
  tile_states: [TileState],
  seed: Placement,
  to_beat: Cost,
) -> Match? {
  before = @stretcher.tiles_compared
  grown = @stretcher.grow(canvas, tile_states, seed, to_beat)
  @spend(@stretcher.tiles_compared - before)
  grown
}

// A border with a short period has so few different squares that none may be an anchor. So a few
// squares of this side are also compared with those to their left and above them.
pub const probe_side = 6
const probe_cells: u64 = 0x3f3f_3f3f_3f3f
const probe_row: u64 = 0xffff_ffff_ffff
const longest_period = 128
const least_probe_edges = 8
const most_periods = 2
const least_period_gain = 400 * one_bit

pub simd fn Matcher.match_period(
  edit self,
  canvas: Canvas,
  tile_states: [TileState],
  corner: Point,
) -> Match? {
  cells = canvas.cells[..]
  width = u32(canvas.shape.width)
  at = u32(corner.index(canvas.shape))
  tile = load_tile(cells, at, width)
  (across, down) = edges_of(tile)
  edges = (across & probe_cells & (probe_cells >> 1)).count_ones()
    + (down & (probe_cells >> 8)).count_ones()
  if edges < least_probe_edges { return none }

  (upper, lower) = (Int(at) + width, Int(at) + 4 * Int(width))
  wanted = (cells.load_le64(upper), cells.load_le64(lower))
  for (step, room) in [(u32(1), corner.x), (width, corner.y)] {
    var tries = 0
    for period in 1..u8(min(room, longest_period) + 1) {
      back = Int(period) * step
      differences =
        (cells.load_le64(upper - back) ^ wanted.0) | (cells.load_le64(lower - back) ^ wanted.1)
      if differences & probe_row != 0 { continue }
      earlier = load_tile(cells, at - back, width)
      if masks.bitmask_x64(k => earlier[k] != tile[k]) & probe_cells != 0 { continue }
      if tries == most_periods or @allowance.any <= 0 { break }
      tries += 1
      seed =
        Placement.of_squares(corner, :upright, Point.of_index(at - back, canvas.shape), probe_side)
      if @grow(canvas, tile_states, seed, least_period_gain) is some(found) { return found }
    }
  }

  none
}
