// The order in which uncovered cells are coded: 64 rows at a time, one in each lane of a vector.
//
// Those rows are a strip. Each runs three columns behind the one above it, so that at every step
// all 64 cells have their neighbors. A window holds 64 steps, laid out so that each neighbor of all
// the lanes is a single load. A cell that's covered, or outside its band of strips, reads as 0.
import masks
import cpu/simd512
import ../chart { Shape }
import ../placement { Rectangle }
import ./lookup { Vector, load, store }
import ./tiles { load_tile, store_tile, turned }

pub const lanes = 64
const lag = 3

pub const window_steps = 64
pub type Step = Int where 0 <= it < window_steps

// A window also has this many steps before its own, and lanes above its own.
const earlier_steps = 16
const lanes_above = 8
const pitch = lanes_above + lanes

// A set of lanes, with a bit for each.
pub type Lanes = u64

pub inline fn has_lane(set: Lanes, lane: masks.Lane64) -> Bool { (set >> lane) & 1 == 1 }

pub fn strip_count(shape: Shape) -> Int { shape.height.ceil_div(lanes) }

pub fn window_count(shape: Shape) -> Int {
  (shape.width + lag * (lanes - 1)).ceil_div(window_steps)
}

// The part of a rectangle that's in one strip.
pub data Hole { left: u32, right: u32, rows: Lanes }

pub fn holes_by_strip(covered: [Rectangle], shape: Shape) -> List<List<Hole>> {
  var holes = List.filled(strip_count(shape), List<Hole>())
  for Rectangle { left, top, right, bottom } in covered {
    for strip in top / lanes..bottom.ceil_div(lanes) {
      rows = first_lanes(bottom - strip * lanes) & ~first_lanes(top - strip * lanes)
      holes[strip].push(Hole { left: u32(left), right: u32(right), rows })
    }
  }

  holes
}

fn first_lanes(count: Int) -> Lanes {
  if count <= 0 { 0 } else { u64.max_value() >> (lanes - min(count, lanes)) }
}

// Has the lanes that are at an uncovered cell in each step, beginning with the earlier steps.
pub type Strip { width: u32, active: List<Lanes>, pub readonly busy_steps: Int }

pub simd fn Strip.new(shape: Shape, number: Int, holes: [Hole]) -> Strip {
  require shape.width >= lag

  size = earlier_steps + window_steps * window_count(shape)
  var active = List.filled(size, Lanes(0)), spare = List.filled(size, Lanes(0))
  edit columns = active[earlier_steps..earlier_steps + shape.width]
  columns.fill(first_lanes(shape.height - number * lanes))
  for Hole { left, right, rows } in holes {
    for edit column in columns[left..right] { column &= ~rows }
  }

  // Each bit of a lane's number delays it by its share.
  delay(active, edit spare, 0xaaaa_aaaa_aaaa_aaaa, lag)
  delay(spare, edit active, 0xcccc_cccc_cccc_cccc, 2 * lag)
  delay(active, edit spare, 0xf0f0_f0f0_f0f0_f0f0, 4 * lag)
  delay(spare, edit active, 0xff00_ff00_ff00_ff00, 8 * lag)
  delay(active, edit spare, 0xffff_0000_ffff_0000, 16 * lag)
  delay(spare, edit active, 0xffff_ffff_0000_0000, 32 * lag)
  Strip { width: u32(shape.width), busy_steps: active.count(set => set != 0), active }
}

inline fn delay(from: [Lanes], edit to: [Lanes], late: Lanes, steps: Size) {
  require steps <= from.size, to.size == from.size

  for at in 0..steps { to[at] = from[at] & ~late }
  for at in steps..from.size { to[at] = (from[at] & ~late) | (from[at - steps] & late) }
}

pub fn Strip.is_busy(self, window: Int) -> Bool {
  @active[earlier_steps..].chunk(window, window_steps).any(set => set != 0)
}

pub type Window {
  pub readonly active: [Lanes; window_steps] = [0; window_steps],
  threads: [u8; (earlier_steps + window_steps) * pitch] =
    [0; (earlier_steps + window_steps) * pitch],
}

pub fn Window.new() -> Window { Window {} }

// `band` has the cells of some strips, of which this one begins at row `top`. A decoder doesn't
// know the window's own cells yet, and sets each step as it goes.
pub simd fn Window.load(
  edit self,
  band: [u8],
  top: Int,
  strip: Strip,
  above: read Strip?,
  number: Int,
  knows_own_cells: Bool,
) {
  simd512.enable()
  first = number * window_steps
  active = strip.active[first..first + earlier_steps + window_steps]
  @active.copy_from(active[earlier_steps..])
  stride = strip.width - lag
  start = i32(top * strip.width + first - earlier_steps)

  // The encoder goes from right to left, and the decoder from left to right.
  ahead = if knows_own_cells { -window_steps } else { earlier_steps + window_steps }
  known_steps = if knows_own_cells { earlier_steps + window_steps } else { earlier_steps }
  for lane in 0..lanes { band.prefetch(Int(start) + lane * stride + ahead) }
  for block in 0..known_steps / 8 {
    busy = any_of_eight(active, 8 * block)
    for group in 0..8 {
      if (busy >> (8 * group)) & 0xff == 0 { continue }
      tile = load_tile(band, Int(start) + 8 * block + 8 * group * stride, stride)
      @put_tile(8 * block, lanes_above + 8 * group, turned(tile, :transposed))
    }
  }

  for block in 0..(earlier_steps + window_steps) / 8 {
    var uncovered = u64(0)
    at = first + 8 * block + lag * lanes
    if above is some(upper) and upper.active.slice(at, at + 8) is some(sets) {
      for k in 0..8 { uncovered |= (sets[k] >> (lanes - lanes_above)) << (8 * k) }
    }

    var tile = [u8(0); 64]
    if uncovered != 0 {
      tile = load_tile(band, Int(start) + 8 * block - lanes_above * Int(stride), stride)
    }

    @put_tile(8 * block, 0, only(uncovered, turned(tile, :transposed)))
  }

  for step in 0..known_steps {
    at = step * pitch + lanes_above
    store(edit @threads, at, only(active[step], load(@threads, at)))
  }
}

inline fn Window.put_tile(edit self, step: Int, lane: Int, tile: Vector) {
  for k in 0..8 {
    @threads.store_le64((step + k) * pitch + lane, tile.load_le64(8 * k))
  }
}

inline fn any_of_eight(sets: [Lanes], first: Int) -> Lanes {
  var union = Lanes(0)
  for k in 0..8 { union |= sets[first + k] }
  union
}

inline fn only(set: Lanes, threads: Vector) -> Vector {
  var kept = [u8(0); lanes]
  for k in 0..lanes {
    kept[k] = if has_lane(set, k) { threads[k] } else { 0 }
  }

  kept
}

// Returns each lane's neighbor at that distance. The cell itself is at (0, 0).
pub inline fn Window.neighbor(self, step: Step, right: Int, down: Int) -> Vector {
  load(@threads, (earlier_steps + step + right + lag * down) * pitch + lanes_above + down)
}

pub inline fn Window.set(edit self, step: Step, threads: Vector) {
  store(edit @threads, (earlier_steps + step) * pitch + lanes_above, only(@active[step], threads))
}

pub inline fn Window.lane(self, step: Step, lane: masks.Lane64) -> u8 {
  @threads[(earlier_steps + step) * pitch + lanes_above + lane]
}

pub inline fn Window.set_lane(edit self, step: Step, lane: masks.Lane64, thread: u8) {
  @threads[(earlier_steps + step) * pitch + lanes_above + lane] = thread
}

// Writes the window's own cells to the band, whose covered cells are left 0.
pub simd fn Window.store(self, edit band: [u8], top: Int, strip: Strip, number: Int) {
  stride = strip.width - lag
  row_start = i32(top * strip.width)
  first = i32(number * window_steps)
  for block in 0..window_steps / 8 {
    busy = any_of_eight(@active, 8 * block)
    for group in 0..8 {
      if (busy >> (8 * group)) & 0xff == 0 { continue }
      var steps = [u8(0); 64]
      from = (earlier_steps + 8 * block) * pitch + lanes_above + 8 * group
      for k in 0..8 {
        steps.store_le64(8 * k, @threads.load_le64(from + k * pitch))
      }

      x = Int(first) + 8 * block - lag * 8 * group
      at = Int(row_start) + 8 * group * strip.width + x
      if lag * 7 <= x <= Int(strip.width) - 8 and at + 7 * Int(stride) + 8 <= band.size {
        store_tile(edit band, at, stride, turned(steps, :transposed))
      } else {
        store_overhanging(edit band, at, stride, turned(steps, :transposed))
      }
    }
  }
}

fn store_overhanging(edit band: [u8], at: Int, stride: u32, tile: Vector) {
  var left = masks.bitmask_x64(k => tile[k] != 0)
  while left != 0 {
    k = left.trailing_zeros()
    band[at + k / 8 * stride + k % 8] = tile[k]
    left &= left - 1
  }
}
