// Searches a large chart for repeats, in rounds of rows from the top.
//
// In each round, every scout takes its own columns, and matches their anchors with those of earlier
// rounds. Scouts change nothing that's shared, so they run on all cores. Then their repeats are
// offered to the ledger, and the anchors that are left are matched with each other and indexed.
import ../placement { Point, Rectangle }
import ../repeats { Repeat }
import ./anchors { Index, keep_anchors, key_of, scan_width }
import ./canvas { Canvas }
import ./ledger { Ledger, Patch, is_covered }
import ./matcher { Matcher, probe_side }
import ./tiles { edges_of, load_tile }

const round_rows = 128
const scans_per_scout = 9
const scout_width = scans_per_scout * scan_width

// Anchors are found this many rows at a time, unless those have been covered by then.
const scan_rows = 16

// A square with fewer edges than this is too common to say where it came from.
const least_edges = 14

// Each row has a probe for a short period in every so many columns.
const probe_spacing = 2048

// A small chart gets as much work as if it had this many more cells.
const cells_in_advance = 1 << 16

const prefetch_distance = 12

pub data Found { repeats: List<Repeat>, work: Int }

data Anchor { key: u32, position: u32 }

pub fn find(canvas: Canvas) -> Found {
  require canvas.shape.width >= 64

  shape = canvas.shape
  var search = Search { ledger: Ledger(canvas), index: Index(shape), matcher: Matcher(canvas) }
  var scouts =
    List.filled_by((shape.width - 7).ceil_div(scout_width), k => Scout(canvas, k * scout_width))
  search.matcher.earn(cells_in_advance)
  for top in 0..shape.height by round_rows {
    search.unfinished.retain(target => target.bottom > top)
    scouts.parallel_each((_, edit scout) => {
      scout.begin_round(canvas, top, search.unfinished)
      scout.sweep(canvas, search.ledger.patches, search.index)
    })

    for edit scout in scouts {
      for repeat in take scout.proposals.take() { _ = search.offer(repeat) }
    }

    search.matcher.earn(round_rows * shape.width / 4)
    for row in 0..round_rows {
      for scout in scouts { search.settle(canvas, scout, row) }
    }
  }

  work = search.matcher.work() + scouts.sum(scout => scout.matcher.work())
  Found { repeats: (take search.ledger).into_repeats(), work }
}

// `unfinished` has the chosen rectangles that may reach into the next round.
type Search { ledger: Ledger, index: Index, matcher: Matcher, unfinished: List<Rectangle> = [] }

fn Search.offer(edit self, take repeat: Repeat) -> Bool {
  target = repeat.placement.target
  is_used = @ledger.offer(repeat)
  if is_used { @unfinished.push(target) }
  is_used
}

// Matches or indexes the anchors that the scout has left in one row.
simd fn Search.settle(edit self, canvas: Canvas, scout: Scout, row: Int) {
  round_start = u32(scout.top * canvas.shape.width)
  for k in scout.row_starts[row]..scout.row_starts[row + 1] {
    if scout.unmatched.get(k + prefetch_distance) is some(later) { @index.prefetch(later.key) }
    Anchor { key, position } = scout.unmatched[k]
    likes = @index.likes(key, round_start)
    if likes.matches != 0 {
      corner = Point.of_index(position, canvas.shape)
      middle = Point { x: corner.x + 4, y: corner.y + 4 }
      if is_covered(@ledger.patches, canvas.shape, middle) { continue }
      if @matcher.match_anchor(canvas, @ledger.patches, corner, likes) is some(repeat) {
        target = repeat.placement.target
        if @offer(repeat) {
          @matcher.reward(target)
          continue
        }
      }
    }

    @index.add(key, position)
  }
}

type Scout {
  matcher: Matcher,
  left: Int,
  top: Int = 0,

  // For each scan, its first column, and for each row a bit for each square that may be an anchor.
  columns: [Int; scans_per_scout],
  squares: [[u64; round_rows]; scans_per_scout] = [[0; round_rows]; scans_per_scout],

  proposals: List<Repeat> = [],
  unmatched: List<Anchor> = [],
  row_starts: [Size; round_rows + 1] = [0; round_rows + 1],
}

// A scan that would pass the chart's edge is moved back.
fn Scout.new(canvas: Canvas, left: Int) -> Scout {
  var matcher = Matcher(canvas), columns = [0; scans_per_scout]
  matcher.earn(cells_in_advance)
  for scan in 0..scans_per_scout {
    columns[scan] = min(left + scan * scan_width, canvas.shape.width - 64)
  }

  Scout { matcher, left, columns }
}

fn Scout.begin_round(edit self, canvas: Canvas, top: Int, covered: [Rectangle]) {
  @top = top
  @unmatched.clear()
  rows = (canvas.shape.height - 7 - top).clamp(0, round_rows)
  for scan in 0..scans_per_scout {
    @squares[scan][..rows].fill(
      bits_between(@left + scan * scan_width - @columns[scan], scan_width)
    )
    @squares[scan][rows..].fill(0)
  }

  for target in covered { @pass_over(target) }
}

// Drops the squares that overlap the rectangle.
simd fn Scout.pass_over(edit self, target: Rectangle) {
  (first, end) = (max(target.top - 7 - @top, 0), min(target.bottom - @top, round_rows))
  for scan in 0..scans_per_scout {
    (from, to) = (target.left - 7 - @columns[scan], target.right - @columns[scan])
    if first >= end or to <= 0 or from >= scan_width { continue }
    kept = ~bits_between(from, to)
    for edit row in @squares[scan][first..end] { row &= kept }
  }
}

fn bits_between(from: Int, to: Int) -> u64 {
  (u64(1) << to.clamp(0, scan_width)) - (u64(1) << from.clamp(0, scan_width))
}

simd fn Scout.sweep(edit self, canvas: Canvas, patches: [Patch], index: Index) {
  cells = canvas.cells[..]
  width = u32(canvas.shape.width)
  for row in 0..round_rows {
    y = @top + row
    if row % scan_rows == 0 { @find_anchors(canvas, row) }
    if y + probe_side <= canvas.shape.height { @probe(canvas, patches, y) }
    for scan in 0..scans_per_scout {
      var left = @squares[scan][row]
      while left != 0 {
        corner = Point { x: @columns[scan] + left.trailing_zeros(), y }
        left &= left - 1
        position = u32(corner.index(canvas.shape))
        (across, down) = edges_of(load_tile(cells, position, width))
        if across.count_ones() + down.count_ones() < least_edges { continue }

        key = key_of(across, down)
        likes = index.likes(key, 0)
        if likes.matches != 0
            and @matcher.match_anchor(canvas, patches, corner, likes) is some(repeat) {
          @propose(repeat)
          left &= @squares[scan][row]
        } else {
          @unmatched.push(Anchor { key, position })
        }
      }
    }

    @row_starts[row + 1] = @unmatched.size
  }
}

fn Scout.find_anchors(edit self, canvas: Canvas, first_row: Int) {
  width = canvas.shape.width
  for scan in 0..scans_per_scout {
    edit rows = @squares[scan][first_row..first_row + scan_rows]
    first = rows.find_where(row => row != 0) else continue
    last = rows.find_last_where(row => row != 0) else continue
    start = (@top + first_row + first) * width + @columns[scan]
    keep_anchors(canvas.cells, u32(start), u32(width), edit rows[first..last + 1])
  }
}

// The probes move along by the golden ratio from row to row, so they visit the columns evenly too.
fn Scout.probe(edit self, canvas: Canvas, patches: [Patch], y: Int) {
  places = canvas.shape.width - probe_side + 1
  x = @left + (((y * 40_503 % 65_536) * min(places, probe_spacing) / 65_536) - @left).floor_mod(
    probe_spacing
  )
  if x >= min(@left + scout_width, places) { return }

  middle = Point { x: x + probe_side / 2, y: y + probe_side / 2 }
  if is_covered(patches, canvas.shape, middle) { return }
  if @proposals.any(repeat => repeat.placement.target.has(middle)) { return }
  if @matcher.match_period(canvas, patches, Point { x, y }) is some(repeat) { @propose(repeat) }
}

fn Scout.propose(edit self, take repeat: Repeat) {
  target = repeat.placement.target
  @pass_over(target)

  // Other scouts may grow the same rectangle, so only this one's part of it counts.
  @matcher.reward(
    Rectangle.at(
      target.corner(),
      min(target.width(), scout_width),
      min(target.height(), round_rows),
    )
  )
  @proposals.push(repeat)
}
