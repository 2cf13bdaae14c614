// Searches a chart for repeats, in one pass from the top.
//
// Every square that has some detail goes into an index. Those on a coarser lattice are also seeds:
// each is looked up in all eight orientations, and the match that grows best is proposed.
import ./chart { Grid, Shape }
import ./fitting { Fitter }
import ./growth { Grower, Match }
import ./motley { Hasher }
import ./patterns { Index, Pattern, side }
import ./placement { Orientation, Placement, Point, Rectangle, reads_only_known }
import ./plan { Plan, Price, pay_in_turn }
import ./range_coder { one_bit }
import ./repeats { Repeat }

const seed_spacing = 3

// A seed that's nearly all covered already, or cheap to code, isn't looked up.
const least_seed_cost = 8 * one_bit

// The search earns this many comparisons for each cell that it passes, and skips seeds while it has
// spent more. So its work is linear even if every square looks like every other.
pub table Pace | comparisons_per_cell: Int {
  thorough     | 128
  hurried      | 48
}

const comparisons_in_advance = 1 << 22

const prefetch_distance = 16

pub data Found { repeats: List<Repeat>, cells_compared: Int }

type Search { pace: Pace, plan: Plan, index: Index, hasher: Hasher, grower: Grower, fitter: Fitter }

pub fn find(grid: Grid, take prices: List<Price>, pace: Pace = :thorough) -> Found {
  claim pay_in_turn(result.repeats, old prices, grid.shape, none)
  claim every repeat in result.repeats { reads_only_known(repeat.placement, grid.shape) }

  shape = grid.shape
  if shape.width < side or shape.height < side { return Found { repeats: [], cells_compared: 0 } }

  var squares = List.filled(shape.width - side + 1, Pattern {})
  var search = Search {
    pace,
    plan: Plan(shape, prices),
    index: Index(shape),
    hasher: Hasher(shape.threads),
    grower: Grower(grid),
    fitter: Fitter(grid),
  }

  for y in 0..shape.height {
    patterns.slide_down(edit squares, grid, y)
    if y + 1 >= side { search.scan_row(grid, squares, y + 1 - side) }
  }

  Found { repeats: search.plan.chosen, cells_compared: search.grower.cells_compared }
}

// Returns those of the repeats that still pay in that order. A search's repeats need this when
// excerpts have covered some of the `prices`, or when a patchwork's repeats join them.
// Each is fitted again, since it may have relied on one that's now dropped.
pub fn refit(grid: Grid, take prices: List<Price>, repeats: [Repeat]) -> List<Repeat> {
  claim pay_in_turn(result, old prices, grid.shape, none)
  claim every repeat in result { reads_only_known(repeat.placement, grid.shape) }

  var plan = Plan(grid.shape, prices), fitter = Fitter(grid)
  for repeat in repeats {
    _ = plan.offer(fitter.fit(grid, plan.prices, repeat.placement))
  }

  plan.chosen
}

fn Search.scan_row(edit self, grid: Grid, squares: [Pattern], y: Int) {
  for x, square in squares {
    if not square.is_detailed() { continue }
    if squares.get(x + prefetch_distance) is some(later) { @index.prefetch(later) }

    corner = Point { x, y }
    pattern = square.keyed(grid, corner, edit @hasher)
    if x % seed_spacing == 0 and y % seed_spacing == 0 and @is_worth_a_lookup(corner) {
      if @best_match(grid, pattern, corner) is some(found) { @propose(grid, found) }
    }

    @index.add(pattern, corner.index(grid.shape))
  }
}

fn Search.is_worth_a_lookup(self, corner: Point) -> Bool {
  @grower.cells_compared < allowance_at(corner, @plan.shape, @pace)
    and @plan.estimate(Rectangle.at(corner, side, side)) >= least_seed_cost
}

fn allowance_at(corner: Point, shape: Shape, pace: Pace) -> Int {
  comparisons_in_advance + pace.comparisons_per_cell * corner.index(shape)
}

fn Search.best_match(edit self, grid: Grid, pattern: Pattern, corner: Point) -> Match? {
  var wanted = [Pattern {}; 8]
  for k, orientation in Orientation.all {
    wanted[k] = pattern.source_for(orientation)
    @index.prefetch(wanted[k])
  }

  edit grower = @grower
  prices = @plan.prices[..]
  var best: Match? = none
  for k, orientation in Orientation.all {
    @index.for_each_like(wanted[k], position => {
      if grower.cells_compared >= allowance_at(corner, grid.shape, @pace) { return }
      seed = Placement.of_squares(corner, orientation, Point.of_index(position, grid.shape), side)
      found = grower.grow(grid, prices, seed) else return
      if found.gain > (best?.gain else 0) { best = found }
    })
  }

  best
}

fn Search.propose(edit self, grid: Grid, found: Match) {
  // Most matches can't even pay for their position, and there's no need to fit those.
  if found.gain <= Repeat { placement: found.placement }.bits(grid.shape) * one_bit { return }
  _ = @plan.offer(@fitter.fit(grid, @plan.prices, found.placement))
}
