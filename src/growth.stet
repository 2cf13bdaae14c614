// Grows a matching square into a rectangle, one row or column at a time.
//
// A line gains what its new cells would cost from their neighbors, less a rough price for each swap
// and departure that it needs. The exact description is left to the fitter.
import ./chart { Grid, Thread }
import ./placement { Placement, Point, Rectangle }
import ./plan { Price, covered }
import ./range_coder { Cost, one_bit }
import ./rough_costs

// A side moves out only for this much gain, or every match would spread over all the plain ground.
const least_step_gain = 2 * one_bit

// A side looks past lines that gain nothing, such as the ground between two motifs. The more that a
// match has gained, the further it looks, so that little time goes to those that are accidents.
const least_lookahead = 3
const most_lookahead = 64
const gain_per_line_of_lookahead = 8 * one_bit

// A side gives up once it has lost this many departures' worth, plus a share of the gain so far.
const least_departures_to_give_up = 2
const share_of_gain_to_risk = 16

pub type Edge = right | bottom | left | top

// Returns the rectangle with more lines on that edge, and those lines.
pub inline fn widen(target: Rectangle, edge: Edge, lines: Int) -> (Rectangle, Rectangle) {
  Rectangle { left, top, right, bottom } = target
  match edge {
    :right => (
      Rectangle { ..target, right: right + lines },
      Rectangle { ..target, left: right, right: right + lines },
    )
    :bottom => (
      Rectangle { ..target, bottom: bottom + lines },
      Rectangle { ..target, top: bottom, bottom: bottom + lines },
    )
    :left => (
      Rectangle { ..target, left: left - lines },
      Rectangle { ..target, left: left - lines, right: left },
    )
    :top => (
      Rectangle { ..target, top: top - lines },
      Rectangle { ..target, top: top - lines, bottom: top },
    )
  }
}

pub data Match { placement: Placement, gain: Cost }

pub type Grower {
  swap_cost: Cost,
  departure_cost: Cost,

  // What each of the source's threads became where it was first met, and those that have been met.
  becomes: List<Thread?>,
  met: List<Thread> = [],

  pub readonly cells_compared: Int = 0,
}

pub fn Grower.new(grid: Grid) -> Grower {
  Grower {
    swap_cost: rough_costs.swap_cost(grid.shape, grid.shape),
    departure_cost: rough_costs.departure_cost(grid.shape),
    becomes: List.filled(grid.shape.threads, none),
  }
}

// Returns none if the seed can't be decoded, or isn't a recoloring of its source.
pub fn Grower.grow(edit self, grid: Grid, prices: [Price], seed: Placement) -> Match? {
  if not seed.is_decodable(grid.shape) or not @is_recoloring(grid, seed) { return none }
  @forget_after(0)
  var found = Match { placement: seed, gain: 0 }
  for top in seed.target.top..seed.target.bottom {
    found.gain += @line_gain(grid, prices, seed, Rectangle { ..seed.target, top, bottom: top + 1 })
  }

  // The edges take turns. One that gets stuck is tried again when it has doubled in length.
  var stuck_at = [0; 4], is_growing = true
  while is_growing {
    is_growing = false
    for edge in Edge.all {
      target = found.placement.target
      length = if edge is :left | :right { target.height() } else { target.width() }
      if length < 2 * stuck_at[Int(edge)] { continue }
      has_moved = @move_edge(grid, prices, edit found, edge)
      stuck_at[Int(edge)] = if has_moved { 0 } else { length }
      is_growing = is_growing or has_moved
    }
  }

  found
}

// With many threads, squares that have the same edges are often unlike. This soon rules them out.
fn Grower.is_recoloring(edit self, grid: Grid, seed: Placement) -> Bool {
  @forget_after(0)
  for y in seed.target.top..seed.target.bottom {
    @cells_compared += seed.target.width()
    for x in seed.target.left..seed.target.right {
      from = grid.cells[seed.source_of(x, y).index(grid.shape)]
      to = grid.cells[Point { x, y }.index(grid.shape)]
      if @becomes[from] is some(expected) {
        if expected != to { return false }
      } else {
        @meet(from, to)
      }
    }
  }

  true
}

// Moves the edge out to the first line at which that's worthwhile, and returns whether it did.
fn Grower.move_edge(edit self, grid: Grid, prices: [Price], edit found: Match, edge: Edge) -> Bool {
  earned = max(found.gain, 0)
  lookahead = min(least_lookahead + earned / gain_per_line_of_lookahead, most_lookahead)
  most_loss = least_departures_to_give_up * @departure_cost + earned / share_of_gain_to_risk
  met_before = @met.size
  var trial = found.placement, gain = 0
  for _ in 0..lookahead {
    (wider, line) = widen(trial.target, edge, 1)
    trial.target = wider
    if gain < -most_loss or not trial.is_decodable(grid.shape) { break }
    gain += @line_gain(grid, prices, trial, line)
    if gain >= least_step_gain {
      found = Match { placement: trial, gain: found.gain + gain }
      return true
    }
  }

  @forget_after(met_before)
  false
}

inline fn Grower.line_gain(
  edit self,
  grid: Grid,
  prices: [Price],
  placement: Placement,
  line: Rectangle,
) -> Cost {
  along = if line.height() == 1 { Point { x: 1, y: 0 } } else { Point { x: 0, y: 1 } }
  step = along.index(grid.shape)
  source_step = placement.orientation.source_step(along).index(grid.shape)
  var at = line.corner().index(grid.shape)
  var source = placement.source_of(line.left, line.top).index(grid.shape), gain = 0
  for _ in 0..line.area() {
    price = prices[at]
    if price != covered {
      from = grid.cells[source]
      to = grid.cells[at]
      gain += price
      if @becomes[from] is some(expected) {
        if expected != to { gain -= @departure_cost }
      } else {
        @meet(from, to)
        if from != to { gain -= @swap_cost }
      }
    }

    at += step
    source += source_step
  }

  @cells_compared += line.area()
  gain
}

inline fn Grower.meet(edit self, from: Thread, to: Thread) {
  @becomes[from] = to
  @met.push(from)
}

fn Grower.forget_after(edit self, count: Size) {
  for thread in @met[count..] { @becomes[thread] = none }
  @met.truncate(count)
}
