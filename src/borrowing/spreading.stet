// Spreads a square that matches one of the source into a rectangle, a line at a time.
//
// A match with a base is often most of the chart, so this differs from ../growth.stet. It crosses
// any amount of plain ground, and it stops at a patch that has been changed, however much the rest
// of the line would gain, since other excerpts can go around the patch.
import ../chart { Grid, Shape, Thread }
import ../growth { Edge, Match, widen }
import ../placement { Placement, Point, Rectangle }
import ../plan { Price, covered }
import ../range_coder { Cost, one_bit }
import ../rough_costs
import ./designs { Design }

const least_step_gain = 2 * one_bit

// A careful edge moves only for that much gain, so plain ground can't lead it away from the design.
// A bold one takes any line that matches, in case there's more beyond, or its swaps will pay later.
type Mood = careful | bold

// An edge runs up a debt for departures that come faster than the match has had them so far. It
// doesn't move while that's high, and gives up when it's about what three more excerpts would cost.
const departure_debt = 256
const forgiven_per_line = departure_debt / 4
const most_debt_to_move = 3 * departure_debt
const most_debt = 14 * departure_debt

// A long edge makes several moves in its turn, while the cells beside it are still in the cache.
const length_per_move = 16

// A ray is compared this many cells at a time, and stands for a strip of about this width.
const ray_step = 8
const ray_width = 8

// What one of the source's threads becomes. It takes two cells that agree to be sure, so that one
// stray stitch doesn't decide the color of a whole motif.
data Guess { thread: Thread = 0, is_seen: Bool = false, is_sure: Bool = false }

// `price` is that of the cells that aren't covered yet, if there are any.
data Tally { price: Cost = 0, has_new_cells: Bool = false, swaps: Int = 0, departures: Int = 0 }

data Progress { found: Match, departures: Int = 0, debts: [Int; 4] = [0; 4] }

pub type Spreader {
  base: Shape?,
  source: read Grid,  // This is the base, or with none the chart itself.
  grid: read Grid,
  unswapped: [Thread?],
  design: Design,
  swap_cost: Cost,
  departure_cost: Cost,
  guesses: List<Guess>,
  changes: List<(Thread, Guess)> = [],  // What each guess was before, so that it can be undone.
  pub readonly cells_compared: Int = 0,
}

// `unswapped` has the chart's thread for each of the source's, as from `Base.threads_in`.
pub fn Spreader.new(
  base: read Grid?,
  grid: Grid,
  unswapped: [Thread?],
  design: Design = :motifs,
) -> Spreader {
  source = base else grid
  Spreader {
    base: base?.shape,
    source,
    grid,
    unswapped,
    design,
    swap_cost: rough_costs.swap_cost(source.shape, grid.shape),
    departure_cost: rough_costs.departure_cost(grid.shape),
    guesses: List.filled(source.shape.threads, Guess {}),
  }
}

pub data Lead { seed: Placement, promise: Cost, swaps: Int }

// Ranks a seed by following four rays from it, which takes far less work than spreading it.
pub fn Spreader.rank(edit self, prices: [Price], seed: Placement) -> Lead? {
  var promise = try @begin(prices, seed)
  target = seed.target
  (x, y) = ((target.left + target.right) / 2, (target.top + target.bottom) / 2)
  for edge in Edge.all {
    var ray = if edge is :left | :right {
      Rectangle { ..target, top: y, bottom: y + 1 }
    } else {
      Rectangle { ..target, left: x, right: x + 1 }
    }

    var idle_steps = 0
    while idle_steps < @design.most_idle_steps {
      (longer, added) = widen(ray, edge, ray_step)
      if not @fits(Placement { ..seed, target: added }) { break }
      known = @changes.size
      tally = @compare(prices, seed, added)
      if tally.departures > 1 or not tally.has_new_cells {
        @undo_after(known)
        break
      }

      promise += @gain_of(Tally { ..tally, price: ray_width * tally.price })
      ray = longer
      idle_steps = if tally.price == 0 { idle_steps + 1 } else { 0 }
    }
  }

  swaps = @changes.count(
    ((from, before)) => not before.is_seen and @unswapped[from] != @guesses[from].thread
  )
  Lead { seed, promise, swaps }
}

// Returns none unless the seed is in both charts, and is a recoloring of its source.
pub fn Spreader.spread(edit self, prices: [Price], seed: Placement) -> Match? {
  var progress = Progress { found: Match { placement: seed, gain: try @begin(prices, seed) } }
  @move_edges(prices, edit progress, :careful)
  tight = progress.found
  @move_edges(prices, edit progress, :bold)

  // A longer description has to gain something, unless it takes in the chart's margins.
  is_most_of_chart = 2 * progress.found.placement.target.area() > @grid.shape.area()
  least_gain = tight.gain + if is_most_of_chart { 0 } else { @design.least_bold_gain }
  if progress.found.gain >= least_gain { progress.found } else { tight }
}

// Returns the seed's gain.
fn Spreader.begin(edit self, prices: [Price], seed: Placement) -> Cost? {
  @undo_after(0)
  if not @fits(seed) { return none }

  var gain = 0
  for top in seed.target.top..seed.target.bottom {
    tally = @compare(prices, seed, Rectangle { ..seed.target, top, bottom: top + 1 })
    if tally.departures > 0 { return none }
    gain += @gain_of(tally)
  }

  // Plain ground is a recoloring of anything, so it says nothing about the base.
  first = @grid.cells[seed.target.corner().index(@grid.shape)]
  if @changes.all(((from, _)) => @guesses[from].thread == first) { none } else { gain }
}

// The edges take turns. One that gets stuck is tried again when it has doubled in length, or when
// it has grown at all and none of the others can move.
fn Spreader.move_edges(edit self, prices: [Price], edit progress: Progress, mood: Mood) {
  var stuck_at = [0; 4], is_last_try = false
  loop {
    var has_grown = false
    for edge in Edge.all {
      target = progress.found.placement.target
      length = if edge is :left | :right { target.height() } else { target.width() }
      stuck = stuck_at[Int(edge)]
      if length == stuck or (length < 2 * stuck and not is_last_try) { continue }
      stuck_at[Int(edge)] = 0
      for _ in 0..length.ceil_div(length_per_move) {
        if not @move_edge(prices, edit progress, edge, mood) {
          stuck_at[Int(edge)] = length
          break
        }

        has_grown = true
      }
    }

    if is_last_try and not has_grown { return }
    is_last_try = not has_grown
  }
}

// Moves the edge out to the first line at which that's worthwhile, and returns whether it did.
fn Spreader.move_edge(
  edit self,
  prices: [Price],
  edit progress: Progress,
  edge: Edge,
  mood: Mood,
) -> Bool {
  known = @changes.size
  var trial = progress, swaps = 0
  loop {
    placed = trial.found.placement
    (wider, line) = widen(placed.target, edge, 1)
    if not @fits(Placement { ..placed, target: line }) { break }
    tally = @compare(prices, placed, line)

    usual =
      2 * line.area() * (progress.departures + 1) * departure_debt / (placed.target.area() + 64)
    debt =
      max(trial.debts[Int(edge)] + tally.departures * departure_debt - usual - forgiven_per_line, 0)
    if debt > most_debt or not tally.has_new_cells { break }

    trial.found = Match {
      placement: Placement { ..placed, target: wider },
      gain: trial.found.gain + @gain_of(tally),
    }

    trial.departures += tally.departures
    swaps += tally.swaps
    least_gain = if mood is :careful { least_step_gain } else { -swaps * @swap_cost }
    trial.debts[Int(edge)] = debt
    is_last_line = not @fits(Placement { ..placed, target: widen(wider, edge, 1).1 })
    if (debt <= most_debt_to_move or is_last_line)
        and trial.found.gain >= progress.found.gain + least_gain {
      progress = trial
      return true
    }
  }

  @undo_after(known)
  false
}

inline fn Spreader.fits(self, placed: Placement) -> Bool { placed.is_readable(@grid.shape, @base) }

inline fn Spreader.gain_of(self, tally: Tally) -> Cost {
  tally.price - tally.swaps * @swap_cost - tally.departures * @departure_cost
}

// The line is one cell thick. An excerpt gives all of its rectangle, so covered cells have to match
// too.
fn Spreader.compare(edit self, prices: [Price], placed: Placement, line: Rectangle) -> Tally {
  along = if line.height() == 1 { Point { x: 1, y: 0 } } else { Point { x: 0, y: 1 } }
  (step, source_step) =
    (along.index(@grid.shape), placed.orientation.source_step(along).index(@source.shape))
  (cells, source_cells) = (@grid.cells[..], @source.cells[..])
  edit guesses = @guesses[..]
  var at = line.corner().index(@grid.shape), tally = Tally {}
  var source = placed.source_of(line.left, line.top).index(@source.shape)
  for _ in 0..line.area() {
    (from, to, price) = (source_cells[source], cells[at], prices[at])
    if price != covered {
      tally.price += price
      tally.has_new_cells = true
    }

    guess = guesses[from]
    if guess.is_sure {
      if guess.thread != to { tally.departures += 1 }
    } else {
      agrees = guess.is_seen and guess.thread == to
      tally.departures += Int(guess.is_seen and not agrees)
      tally.swaps += Int(not guess.is_seen and @unswapped[from] != to)
      @changes.push((from, guess))
      guesses[from] = Guess { thread: to, is_seen: true, is_sure: agrees }
    }

    at += step
    source += source_step
  }

  @cells_compared += line.area()
  tally
}

fn Spreader.undo_after(edit self, count: Size) {
  for _, (thread, guess) in reverse @changes[count..] { @guesses[thread] = guess }
  @changes.truncate(count)
}
