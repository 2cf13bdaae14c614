// Searches a large chart for repeats, in rounds of rows from the top.
//
// In each round, every scout takes its own columns, and matches their anchors with those of earlier
// rounds. Scouts change nothing that's shared, so they run on all cores. Then their repeats are
// offered to the ledger, and the anchors that are left are matched with each other and indexed.
import ../placement { Point, Rectangle }
import ../range_coder { Cost, one_bit }
import ../repeats { Repeat }
import ./anchors { Index, Likes, is_telling, keep_anchors, key_of, scan_width }
import ./canvas { Canvas }
import ./ledger { Ledger, Patch, is_covered }
import ./matcher { Allowance, Matcher, cost_of_hiding, probe_side }
import ./stretching { Match }
import ./tiles { edges_of, load_tile }

const round_rows = 96
const scans_per_scout = 9
const scout_width = scans_per_scout * scan_width

// Scouts that work at the same time may all grow the same long border, so their number is limited.
const team_size = 16

// Anchors are found this many rows at a time, unless those have been covered by then.
const scan_rows = 16

// A small repeat is often a piece of a larger one that's yet to be found. So a minor one
// is offered only at the end, and its anchors are still indexed.
const least_major_side = 32
const least_thin_major_area = 4096
const least_major_gain = 300 * one_bit

// An anchor isn't looked up if it's in one of the last few matches.
const recent_count = 32

// The index keeps this many squares of a pattern. They're the first, which are the originals.
const most_likes = 6

// Each row has a probe for a short period in every so many columns.
const probe_spacing = 2048

// A small chart gets as much work as if it had this many more cells.
const cells_in_advance = 1 << 16

const prefetch_distance = 12

pub data Found { repeats: List<Repeat>, work: Int }

data Anchor { key: u32, position: u32 }

// `plain_cost` estimates what the chart's cells would cost with no repeats.
pub fn find(canvas: Canvas, plain_cost: Cost) -> Found {
  require canvas.shape.width >= 64

  shape = canvas.shape
  priced = Ledger(canvas)
  overpricing = max(priced.rough_total() / (plain_cost + 1), 1)
  var search = Search { ledger: priced, index: Index(shape), matcher: Matcher(canvas, overpricing) }
  search.matcher.allowance = Allowance.for_cells(cells_in_advance)
  var scouts = List.filled_by((shape.width - 7).ceil_div(scout_width), k => {
    Scout(Matcher(canvas, overpricing), k * scout_width, shape.width)
  })

  for top in 0..shape.height by round_rows {
    search.unfinished.retain(target => target.bottom > top)
    for team in 0..scouts.size.ceil_div(team_size) {
      search.send_out(canvas, top, edit scouts.chunk_up_to(team, team_size))
    }

    search.matcher.allowance.add(Allowance.for_cells(round_rows * shape.width / 4))
    for row in 0..round_rows {
      for scout in scouts { search.settle(canvas, scout, row) }
    }
  }

  search.offer_minor(canvas)
  work = search.matcher.work + scouts.sum(scout => scout.matcher.work)
  Found { repeats: (take search.ledger).into_repeats(), work }
}

type Search {
  ledger: Ledger,
  index: Index,
  matcher: Matcher,
  unfinished: List<Rectangle> = [],  // The chosen rectangles that may reach into the next round.
  minor: List<Match> = [],
}

fn Search.send_out(edit self, canvas: Canvas, top: Int, edit team: [Scout]) {
  @matcher.allowance.add(
    Allowance.for_cells(round_rows * min(team.size * scout_width, canvas.shape.width))
  )
  for k in 0..team.size {
    team[k].matcher.allowance = @matcher.allowance.take_share(team.size - k)
  }

  team.parallel_each((_, edit scout) => {
    scout.begin_round(canvas, top, @unfinished)
    scout.sweep(canvas, @ledger.patches, @index)
  })

  for edit scout in team {
    @matcher.allowance.add(scout.matcher.allowance)
    for found in take scout.proposals.take() { _ = @offer(found) }
  }
}

fn is_minor(found: Match) -> Bool {
  target = found.repeat.placement.target
  is_thin = min(target.width(), target.height()) < least_major_side
  found.gain < least_major_gain or (is_thin and target.area() < least_thin_major_area)
}

fn is_in_recent(matches: [Match], cell: Point) -> Bool {
  matches.last_items(recent_count).any(found => found.repeat.placement.target.has(cell))
}

// Returns whether the repeat's cells are now covered.
fn Search.offer(edit self, take found: Match) -> Bool {
  if is_minor(found) {
    @minor.push(found)
    return false
  }

  target = found.repeat.placement.target
  is_used = @ledger.offer(take found.repeat)
  if is_used { @unfinished.push(target) }
  is_used
}

fn Search.offer_minor(edit self, canvas: Canvas) {
  @minor.sort_by_int(found => -found.gain)
  for found in take @minor.take() {
    if found.gain > cost_of_hiding(canvas, @ledger.patches, found.repeat.placement.target) {
      _ = @ledger.offer(take found.repeat)
    }
  }
}

// Matches or indexes the anchors that the scout has left in one row.
simd fn Search.settle(edit self, canvas: Canvas, scout: Scout, row: Int) {
  round_start = u32(scout.top * canvas.shape.width)
  for k in scout.row_starts[row]..scout.row_starts[row + 1] {
    if scout.unmatched.get(k + prefetch_distance) is some(later) { @index.prefetch(later.key) }
    Anchor { key, position } = scout.unmatched[k]
    known = @index.likes(key, 0).matches
    if known != 0 {
      likes = @index.likes(key, round_start)
      if likes.matches != 0 and @covers(canvas, position, likes) { continue }
      if known.count_ones() >= most_likes { continue }
    }

    @index.add(key, position)
  }
}

// Returns whether the anchor is covered, once it has been tried with its likes.
fn Search.covers(edit self, canvas: Canvas, position: Int, likes: Likes) -> Bool {
  corner = Point.of_index(position, canvas.shape)
  if is_covered(@ledger.patches, canvas.shape, middle_of(corner)) { return true }
  if not @matcher.can_afford(likes) or is_in_recent(@minor, middle_of(corner)) { return false }
  @offer(@matcher.match_anchor(canvas, @ledger.patches, corner, likes) else return false)
}

fn middle_of(corner: Point) -> Point { Point { x: corner.x + 4, y: corner.y + 4 } }

type Scout {
  matcher: Matcher,
  left: Int,
  top: Int = 0,

  // For each scan, its first column, and for each row a bit for each square that may be an anchor.
  columns: [Int; scans_per_scout],
  squares: [[u64; round_rows]; scans_per_scout] = [[0; round_rows]; scans_per_scout],

  proposals: List<Match> = [],
  unmatched: List<Anchor> = [],
  row_starts: [Size; round_rows + 1] = [0; round_rows + 1],
}

// A scan that would pass the chart's edge is moved back.
fn Scout.new(take matcher: Matcher, left: Int, width: Int) -> Scout {
  var columns = [0; scans_per_scout]
  for scan in 0..scans_per_scout { columns[scan] = min(left + scan * scan_width, width - 64) }
  Scout { matcher, left, columns }
}

fn Scout.begin_round(edit self, canvas: Canvas, top: Int, covered: [Rectangle]) {
  @top = top
  @unmatched.clear()
  rows = (canvas.shape.height - 7 - top).clamp(0, round_rows)
  for scan in 0..scans_per_scout {
    @squares[scan][..rows].fill(
      bits_between(@left + scan * scan_width - @columns[scan], scan_width)
    )
    @squares[scan][rows..].fill(0)
  }

  for target in covered { @pass_over(target) }
}

// Drops the squares that overlap the rectangle.
simd fn Scout.pass_over(edit self, target: Rectangle) {
  (first, end) = (max(target.top - 7 - @top, 0), min(target.bottom - @top, round_rows))
  for scan in 0..scans_per_scout {
    (from, to) = (target.left - 7 - @columns[scan], target.right - @columns[scan])
    if first >= end or to <= 0 or from >= scan_width { continue }
    kept = ~bits_between(from, to)
    for edit row in @squares[scan][first..end] { row &= kept }
  }
}

fn bits_between(from: Int, to: Int) -> u64 {
  (u64(1) << to.clamp(0, scan_width)) - (u64(1) << from.clamp(0, scan_width))
}

simd fn Scout.sweep(edit self, canvas: Canvas, patches: [Patch], index: Index) {
  cells = canvas.cells[..]
  width = u32(canvas.shape.width)
  for row in 0..round_rows {
    y = @top + row
    if row % scan_rows == 0 { @find_anchors(canvas, row) }
    if y + probe_side <= canvas.shape.height { @probe(canvas, patches, y) }
    for scan in 0..scans_per_scout {
      var left = @squares[scan][row]
      while left != 0 {
        corner = Point { x: @columns[scan] + left.trailing_zeros(), y }
        left &= left - 1
        position = u32(corner.index(canvas.shape))
        (across, down) = edges_of(load_tile(cells, position, width))
        if not is_telling(across, down) { continue }

        key = key_of(across, down)
        likes = index.likes(key, 0)
        if likes.matches != 0
            and @matcher.can_afford(likes)
            and not is_in_recent(@proposals, middle_of(corner))
            and @matcher.match_anchor(canvas, patches, corner, likes) is some(found) {
          @propose(found)
          left &= @squares[scan][row]
        } else {
          @unmatched.push(Anchor { key, position })
        }
      }
    }

    @row_starts[row + 1] = @unmatched.size
  }
}

fn Scout.find_anchors(edit self, canvas: Canvas, first_row: Int) {
  width = canvas.shape.width
  for scan in 0..scans_per_scout {
    edit rows = @squares[scan][first_row..first_row + scan_rows]
    first = rows.find_where(row => row != 0) else continue
    last = rows.find_last_where(row => row != 0) else continue
    start = (@top + first_row + first) * width + @columns[scan]
    keep_anchors(canvas.cells, u32(start), u32(width), edit rows[first..last + 1])
  }
}

// The probes move along by the golden ratio from row to row, so they visit the columns evenly too.
fn Scout.probe(edit self, canvas: Canvas, patches: [Patch], y: Int) {
  places = canvas.shape.width - probe_side + 1
  x = @left + (((y * 40_503 % 65_536) * min(places, probe_spacing) / 65_536) - @left).floor_mod(
    probe_spacing
  )
  if x >= min(@left + scout_width, places) { return }

  middle = Point { x: x + probe_side / 2, y: y + probe_side / 2 }
  if is_covered(patches, canvas.shape, middle) { return }
  if is_in_recent(@proposals, middle) { return }
  if @matcher.match_period(canvas, patches, Point { x, y }) is some(found) { @propose(found) }
}

fn Scout.propose(edit self, take found: Match) {
  if not is_minor(found) { @pass_over(found.repeat.placement.target) }
  @proposals.push(found)
}
