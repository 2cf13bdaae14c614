// Searches a large chart for repeats, in rounds of rows from the top.
//
// In each round, every scout takes its own columns, and matches their anchors with those of earlier
// rounds. They run on all cores. Then their repeats are
// offered to the ledger, and the anchors that are left are matched with each other and indexed.
import ../chart { Shape }
import ../placement { Point, Rectangle, reads_only_known }
import ../repeats { Repeat }
import ./allowance { Allowance }
import ./anchors { Index, Likes, expected_anchors }
import ./canvas { Canvas }
import ./ledger { Ledger, is_covered, tile_states_of, pay_in_turn }
import ./matcher { Matcher, cost_of_hiding }
import ./scouting { Scout, is_in_recent, is_minor, middle_of, round_rows, scout_width }
import ./stretching { Match }

// Scouts that work at the same time may all grow the same long border, so their number is limited.
const team_size = 16

// The reward for a match covers the work of growing one that's smaller than this.
const least_refunded_area = 1 << 15
const cells_per_grown_tile = 56

// The index keeps this many squares of a pattern. They're the first, which are the originals.
const most_likes = 6

// While matches cover less than one cell in this many, the scouts leave the lookups to one core.
// That's quicker than passing the index between all their caches.
const cells_per_matched_cell = 16

// A small chart gets as much work as if it had this many more cells.
const cells_in_advance = 1 << 16

const prefetch_distance = 12

// `chosen` is in the order that the ledger took them, and includes those that were then swallowed.
pub data Found { repeats: List<Repeat>, work: Int, chosen: ProofOnly<List<Repeat>> }

pub fn find(canvas: Canvas) -> Found {
  require canvas.shape.width >= 64

  // Each repeat that's written has paid for itself, by cells that no other has paid with.
  claim pay_in_turn(result.chosen, tile_states_of(canvas), canvas.shape)
  claim every repeat in result.repeats {
    result.repeats.count_of(repeat) <= result.chosen.count_of(repeat)
      and reads_only_known(repeat.placement, canvas.shape)
  }

  shape = canvas.shape
  var search = Search {
    ledger: Ledger(canvas),
    index: Index(shape, expected_anchors(canvas)),
    matcher: Matcher(canvas),
  }

  search.matcher.allowance = Allowance.for_cells(cells_in_advance)
  search.matcher.allowance.add(Allowance.reserve_for(shape.area()))
  var scouts = List.filled_by((shape.width - 7).ceil_div(scout_width), k => {
    Scout(Matcher(canvas), k * scout_width, shape.width)
  })

  spec first = search.ledger
  for top in 0..shape.height by round_rows {
    invariant search.ledger.is_for_same_chart(first)

    search.unfinished.retain(target => target.bottom > top)
    is_barren = search.lately_matched * cells_per_matched_cell < round_rows * shape.width
    search.lately_matched /= 2
    for team in 0..scouts.size.ceil_div(team_size) {
      search.send_out(canvas, top, is_barren, edit scouts.chunk_up_to(team, team_size))
    }

    search.matcher.allowance.add(Allowance.for_cells(round_rows * shape.width / 4))
    search.settle(canvas, scouts, if is_barren { 0 } else { u32(top * shape.width) })
  }

  search.offer_minor(canvas)
  work = search.matcher.work + scouts.sum(scout => scout.matcher.work)
  spec chosen = search.ledger.chosen
  Found {
    repeats: without_swallowed((take search.ledger).into_repeats(), shape),
    work,
    chosen: proof_only(chosen),
  }
}

// A repeat of a good part of the chart may have grown back over some that were found before it.
fn without_swallowed(take repeats: List<Repeat>, shape: Shape) -> List<Repeat> {
  claim every repeat in result { result.count_of(repeat) <= (old repeats).count_of(repeat) }

  giants = repeats
    .map(repeat => repeat.placement.target)
    .filter(target => target.area() > shape.area() / 8)
  repeats.retain(repeat => {
    target = repeat.placement.target
    last = Point { x: target.right - 1, y: target.bottom - 1 }
    not giants.any(giant => giant != target and giant.has(target.corner()) and giant.has(last))
  })

  repeats
}

type Search {
  ledger: Ledger,
  index: Index,
  matcher: Matcher,
  unfinished: List<Rectangle> = [],  // The chosen rectangles that may reach into the next round.
  minor: List<Match> = [],
  lately_matched: Int = 0,  // The area of the matches, which is halved with each round.
}

fn Search.send_out(edit self, canvas: Canvas, top: Int, is_barren: Bool, edit team: [Scout]) {
  claim @ledger.is_for_same_chart(old @ledger)

  @matcher.allowance.add(
    Allowance.for_cells(round_rows * min(team.size * scout_width, canvas.shape.width))
  )
  for k in 0..team.size {
    team[k].matcher.allowance = @matcher.allowance.take_share(team.size - k)
  }

  team.parallel_each((_, edit scout) => {
    scout.begin_round(canvas, top, @unfinished)
    scout.sweep(canvas, @ledger.tile_states, if is_barren { none } else { @index })
  })

  for scout in team { @matcher.allowance.add(scout.matcher.allowance) }
  for edit scout in team {
    for found in take scout.proposals.take() { _ = @offer(found) }
  }
}

// Returns whether the repeat's cells are now covered.
fn Search.offer(edit self, take found: Match) -> Bool {
  claim @ledger.is_for_same_chart(old @ledger)

  target = found.repeat.placement.target
  @lately_matched += target.area()
  if is_minor(found) {
    @minor.push(found)
    return false
  }

  is_used = @ledger.offer(take found.repeat)
  if not is_used { return false }

  // Each scout in its way may have grown it, and that mustn't starve the rest of the search.
  growers = min(target.width() / scout_width + 2, team_size)
  refund = growers * target.area() / cells_per_grown_tile
  if target.area() >= least_refunded_area { @matcher.allowance.earn(refund) }
  @unfinished.push(target)
  true
}

fn Search.offer_minor(edit self, canvas: Canvas) {
  claim @ledger.is_for_same_chart(old @ledger)

  @minor.sort_by_int(found => -found.gain)
  for found in take @minor.take() {
    if found.gain > cost_of_hiding(canvas, @ledger.tile_states, found.repeat.placement.target) {
      _ = @ledger.offer(take found.repeat)
    }
  }
}

// Matches or indexes the anchors that the scouts have left, in reading order. They've been tried
// already with the squares before `untried`.
simd fn Search.settle(edit self, canvas: Canvas, scouts: [Scout], untried: u32) {
  claim @ledger.is_for_same_chart(old @ledger)

  var settled = List.filled(scouts.size, 0)
  for row in 0..round_rows {
    for number, scout in scouts {
      var k = settled[number]
      while scout.unmatched.get(k) is some(anchor) and anchor.row == row {
        if scout.unmatched.get(k + prefetch_distance) is some(later) { @index.prefetch(later.key) }
        scout.unmatched.prefetch(k + 4 * prefetch_distance)
        k += 1
        corner = scout.corner_of(anchor)
        known = @index.likes(anchor.key, 0).matches
        if known != 0 {
          likes = @index.likes(anchor.key, untried)
          if likes.matches != 0 and @covers(canvas, corner, likes) { continue }
          if known.count_ones() >= most_likes { continue }
        }

        @index.add(anchor.key, u32(corner.index(canvas.shape)))
      }

      settled[number] = k
    }
  }
}

// Returns whether the anchor is covered, once it has been tried with its likes.
fn Search.covers(edit self, canvas: Canvas, corner: Point, likes: Likes) -> Bool {
  if is_covered(@ledger.tile_states, canvas.shape, middle_of(corner)) { return true }
  if not @matcher.can_afford(likes) or is_in_recent(@minor, middle_of(corner)) { return false }
  @offer(@matcher.match_anchor(canvas, @ledger.tile_states, corner, likes) else return false)
}
