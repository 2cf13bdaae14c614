// Finds the best repeat that begins from one square of a large chart.
import masks
import ../placement { Orientation, Placement, Point, Rectangle }
import ../range_coder { Cost, one_bit }
import ../repeats { Repeat }
import ./anchors { Likes, bucket_size }
import ./canvas { Canvas }
import ./ledger { Patch }
import ./stretching { Match, Stretcher }
import ./tiles { edges_of, load_tile, turned }

// A repeat has to gain this much, and more for the neighbors that it hides along its edges.
const least_gain = 80 * one_bit
const gain_per_edge_cell = one_bit / 2

// After a match this good, the other squares aren't worth trying.
const ample_gain = 600 * one_bit

// A pattern that has led nowhere this many times is common.
const common_count = 4

// Checking a square's orientations is about as much work as comparing this many tiles.
const work_per_square = 4

// Work is counted in tiles compared. Lookups stop while the allowance is spent, so the work is
// linear even if every square looks like every other. Common patterns may spend only a part of it.
pub type Matcher {
  stretcher: Stretcher,
  squares_checked: Int = 0,
  allowance: Int = 0,
  common_allowance: Int = 0,
}

const cells_per_work = 16
const cells_per_common_work = 256

pub fn Matcher.new(canvas: Canvas) -> Matcher { Matcher { stretcher: Stretcher(canvas) } }

pub fn Matcher.work(self) -> Int {
  @stretcher.tiles_compared + work_per_square * @squares_checked
}

// Adds to the allowance, for cells that are about to be searched.
pub fn Matcher.earn(edit self, cells: Int) {
  @allowance += cells / cells_per_work
  @common_allowance += cells / cells_per_common_work
}

// Adds what it takes to grow a repeat twice over, since its cells won't have to be searched.
pub fn Matcher.reward(edit self, target: Rectangle) {
  tiles = (target.width() / 8 + 4) * (target.height() / 8 + 4)
  @allowance += 2 * tiles
  @common_allowance += 2 * tiles
}

// Tries the squares that are like the one at `corner`, oldest first, in each orientation that fits.
pub fn Matcher.match_anchor(
  edit self,
  canvas: Canvas,
  patches: [Patch],
  corner: Point,
  likes: Likes,
) -> Repeat? {
  allowance = if likes.matches.count_ones() >= common_count {
    @common_allowance
  } else {
    @allowance
  }

  var best: Match? = none
  for k in reverse 0..bucket_size {
    if @work() >= allowance { break }
    if (likes.matches >> k) & 1 == 0 { continue }
    @squares_checked += 1
    ways = orientations_between(canvas, likes.positions[k], corner.index(canvas.shape))
    source = Point.of_index(likes.positions[k], canvas.shape)
    for way, orientation in Orientation.all {
      if (ways >> way) & 1 == 0 { continue }
      seed = Placement.of_squares(corner, orientation, source, 8)
      found = @grow(canvas, patches, seed, best?.gain else least_gain) else continue
      if found.gain >= ample_gain { return found.repeat }
      best = found
    }
  }

  (try best).repeat
}

// Returns a bit for each orientation that gives the source's square the edges of the target's.
simd fn orientations_between(canvas: Canvas, source: Int, target: Int) -> u8 {
  width = u32(canvas.shape.width)
  tile = load_tile(canvas.cells, source, width)
  wanted = edges_of(load_tile(canvas.cells, target, width))
  var ways = u8(0)
  for way in 0..8 {
    ways |= u8(edges_of(turned(tile, Orientation.all[way])) == wanted) << way
  }

  ways
}

fn Matcher.grow(
  edit self,
  canvas: Canvas,
  patches: [Patch],
  seed: Placement,
  to_beat: Cost,
) -> Match? {
  found = try @stretcher.grow(canvas, patches, seed, to_beat)
  target = found.repeat.placement.target
  if found.gain <= least_gain + (target.width() + target.height()) * gain_per_edge_cell {
    return none
  }

  found
}

// A border with a short period has so few different squares that none may be an anchor. So a few
// squares of this side are also compared with those to their left and above them.
pub const probe_side = 6
const probe_cells: u64 = 0x3f3f_3f3f_3f3f
const probe_row: u64 = 0xffff_ffff_ffff
const longest_period = 128
const least_probe_edges = 8
const most_periods = 2

pub simd fn Matcher.match_period(
  edit self,
  canvas: Canvas,
  patches: [Patch],
  corner: Point,
) -> Repeat? {
  cells = canvas.cells[..]
  width = u32(canvas.shape.width)
  at = u32(corner.index(canvas.shape))
  tile = load_tile(cells, at, width)
  (across, down) = edges_of(tile)
  edges = (across & probe_cells & (probe_cells >> 1)).count_ones()
    + (down & (probe_cells >> 8)).count_ones()
  if edges < least_probe_edges { return none }

  (upper, lower) = (Int(at) + width, Int(at) + 4 * Int(width))
  wanted = (cells.load_le64(upper), cells.load_le64(lower))
  for (step, room) in [(u32(1), corner.x), (width, corner.y)] {
    var tries = 0
    for period in 1..u8(min(room, longest_period) + 1) {
      back = Int(period) * step
      differences =
        (cells.load_le64(upper - back) ^ wanted.0) | (cells.load_le64(lower - back) ^ wanted.1)
      if differences & probe_row != 0 { continue }
      earlier = load_tile(cells, at - back, width)
      if masks.bitmask_x64(k => earlier[k] != tile[k]) & probe_cells != 0 { continue }
      if tries == most_periods or @work() >= @allowance { break }
      tries += 1
      seed =
        Placement.of_squares(corner, :upright, Point.of_index(at - back, canvas.shape), probe_side)
      if @grow(canvas, patches, seed, ample_gain) is some(found) { return found.repeat }
    }
  }

  none
}
