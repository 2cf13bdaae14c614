// A scout looks for repeats in its own columns of a large chart, a round of rows at a time. It
// changes nothing that's shared, so several can work at once.
import cpu/simd512
import ../motley { Hasher }
import ../placement { Point, Rectangle }
import ../range_coder { one_bit }
import ./anchors { Index, is_telling, is_telling_motley, keep_anchors, key_of, scan_width }
import ./canvas { Canvas, max_threads }
import ./ledger { TileState, is_covered }
import ./matcher { Matcher, probe_side }
import ./stretching { Match }
import ./tiles { edges_of, load_tile }

pub const round_rows = 64
const scans_per_scout = 6
pub const scout_width = scans_per_scout * scan_width

// Anchors are found this many rows at a time, unless those have been covered by then.
const scan_rows = 16

// An anchor's promise is its number of edges, less this for each earlier square that's like it.
const edges_per_like = 3

// Each row has a probe for a short period in every so many columns.
const probe_spacing = 2048

// A small repeat is often a piece of a larger one that's yet to be found. So a minor one is offered
// only at the end, and its anchors are still indexed.
const least_major_side = 32
const least_thin_major_area = 4096
const least_major_gain = 300 * one_bit

pub fn is_minor(found: Match) -> Bool {
  target = found.repeat.placement.target
  is_thin = min(target.width(), target.height()) < least_major_side
  found.gain < least_major_gain or (is_thin and target.area() < least_thin_major_area)
}

// An anchor isn't looked up if it's in one of the last few matches.
const recent_count = 32

pub fn is_in_recent(matches: [Match], cell: Point) -> Bool {
  matches.last_items(recent_count).any(found => found.repeat.placement.target.has(cell))
}

pub fn middle_of(corner: Point) -> Point { Point { x: corner.x + 4, y: corner.y + 4 } }

pub data Anchor { key: u32, scan: u8, row: u8, bit: u8, edges: u8 }

pub type Scout {
  pub matcher: Matcher,
  hasher: Hasher,
  left: Int,
  top: Int = 0,

  // For each scan, its first column, and for each row a bit for each square that may be an anchor.
  columns: [Int; scans_per_scout],
  squares: [[u64; round_rows]; scans_per_scout] = [[0; round_rows]; scans_per_scout],

  // The anchors that have likes, each with its promise.
  leads: List<(Int, Anchor)> = [],

  pub proposals: List<Match> = [],
  pub readonly unmatched: List<Anchor> = [],  // These are in reading order.
}

// A scan that would pass the chart's edge is moved back.
pub fn Scout.new(take matcher: Matcher, left: Int, width: Int) -> Scout {
  var columns = [0; scans_per_scout]
  for scan in 0..scans_per_scout { columns[scan] = min(left + scan * scan_width, width - 64) }
  Scout { matcher, hasher: Hasher(max_threads), left, columns }
}

pub inline fn Scout.corner_of(self, anchor: Anchor) -> Point {
  Point { x: @columns[anchor.scan] + anchor.bit, y: @top + anchor.row }
}

pub fn Scout.begin_round(edit self, canvas: Canvas, top: Int, covered: [Rectangle]) {
  @top = top
  @unmatched.clear()
  rows = (canvas.shape.height - 7 - top).clamp(0, round_rows)
  for scan in 0..scans_per_scout {
    moved_back = @left + scan * scan_width - @columns[scan]
    @squares[scan][..rows].fill(bits_between(moved_back, scan_width))
    @squares[scan][rows..].fill(0)
  }

  for target in covered { @pass_over(target) }
}

// Drops the squares that overlap the rectangle.
simd fn Scout.pass_over(edit self, target: Rectangle) {
  (first, end) = (max(target.top - 7 - @top, 0), min(target.bottom - @top, round_rows))
  for scan in 0..scans_per_scout {
    (from, to) = (target.left - 7 - @columns[scan], target.right - @columns[scan])
    if first >= end or to <= 0 or from >= scan_width { continue }
    kept = ~bits_between(from, to)
    for edit row in @squares[scan][first..end] { row &= kept }
  }
}

fn bits_between(from: Int, to: Int) -> u64 {
  (u64(1) << to.clamp(0, scan_width)) - (u64(1) << from.clamp(0, scan_width))
}

inline fn is_left(squares: [[u64; round_rows]; scans_per_scout], anchor: Anchor) -> Bool {
  (squares[anchor.scan][anchor.row] >> anchor.bit) & 1 == 1
}

// With no index, it only probes and lists the anchors.
pub fn Scout.sweep(edit self, canvas: Canvas, tile_states: [TileState], index: read Index?) {
  for row in 0..round_rows by scan_rows {
    last_probe = min(@top + row + scan_rows - 1, canvas.shape.height - probe_side)
    for y in @top + row..=last_probe { @probe(canvas, tile_states, y) }

    first = @unmatched.size
    @list_anchors(canvas, row)
    if index is some(earlier) { @follow_leads(canvas, tile_states, earlier, first) }
  }

  if not @proposals.is_empty() { @unmatched.retain(anchor => is_left(@squares, anchor)) }
}

simd fn Scout.list_anchors(edit self, canvas: Canvas, first_row: Int) {
  simd512.enable()
  cells = canvas.cells[..]
  width = u32(canvas.shape.width)
  for scan in 0..scans_per_scout {
    edit rows = @squares[scan][first_row..first_row + scan_rows]
    first = rows.find_where(row => row != 0) else continue
    last = rows.find_last_where(row => row != 0) else continue
    start = (@top + first_row + first) * width + @columns[scan]
    keep_anchors(cells, u32(start), width, edit rows[first..last + 1])
  }

  for row in first_row..first_row + scan_rows {
    for scan in 0..scans_per_scout {
      var left = @squares[scan][row]
      while left != 0 {
        bit = left.trailing_zeros()
        left &= left - 1
        tile = load_tile(cells, (@top + row) * width + @columns[scan] + bit, width)
        (across, down) = edges_of(tile)
        edges = u8(across.count_ones() + down.count_ones())
        key = if is_telling(across, down) {
          key_of(across, down)
        } else if is_telling_motley(tile, edges) {
          @hasher.key_of(8, (x, y) => tile[8 * y + x])
        } else {
          continue
        }

        @unmatched.push(Anchor { key, scan: u8(scan), row: u8(row), bit: u8(bit), edges })
      }
    }
  }
}

// The most promising go first, since their repeats usually cover the anchors that would mislead.
simd fn Scout.follow_leads(
  edit self,
  canvas: Canvas,
  tile_states: [TileState],
  index: Index,
  first: Size,
) {
  @leads.clear()
  for anchor in @unmatched[first..] { index.prefetch(anchor.key) }
  for anchor in @unmatched[first..] {
    likes = index.likes(anchor.key, 0).matches.count_ones()
    if likes > 0 { @leads.push((anchor.edges - edges_per_like * likes, anchor)) }
  }

  @leads.sort_by(((promise, _)) => -promise)
  for k in 0..@leads.size {
    anchor = @leads[k].1
    if not is_left(@squares, anchor) { continue }
    (corner, likes) = (@corner_of(anchor), index.likes(anchor.key, 0))
    if not @matcher.can_afford(likes) or is_in_recent(@proposals, middle_of(corner)) { continue }
    if @matcher.match_anchor(canvas, tile_states, corner, likes) is some(found) { @propose(found) }
  }
}

// The probes move along by the golden ratio from row to row, so they visit the columns evenly too.
fn Scout.probe(edit self, canvas: Canvas, tile_states: [TileState], y: Int) {
  places = canvas.shape.width - probe_side + 1
  first = (y * 40_503 % 65_536) * min(places, probe_spacing) / 65_536
  x = @left + (first - @left).floor_mod(probe_spacing)
  if x >= min(@left + scout_width, places) { return }

  middle = Point { x: x + probe_side / 2, y: y + probe_side / 2 }
  if is_covered(tile_states, canvas.shape, middle) or is_in_recent(@proposals, middle) { return }
  if @matcher.match_period(canvas, tile_states, Point { x, y }) is some(found) { @propose(found) }
}

fn Scout.propose(edit self, take found: Match) {
  if not is_minor(found) { @pass_over(found.repeat.placement.target) }
  @proposals.push(found)
}
