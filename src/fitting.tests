import ./packed
import ./placement { Orientation, Rectangle }
import ./plan { Plan }
import ./chart_helpers { Threads, grid_of, lettered, noise }

test "a stray first stitch is a departure, and doesn't set the color" {
  grid = grid_of("aaaab\nbcccb")
  placement = Placement(Rectangle.at(Point { x: 0, y: 1 }, 5, 1), :upright, Point { x: 0, y: 0 })
  var fitter = Fitter(grid)
  expect fitter.fit(grid, List.filled(10, Price(0)), placement) == Repeat {
    placement,
    swaps: [Swap { from: 0, to: 2 }],
    departures: [Departure { offset: 0, thread: 1 }],
  }
}

type Spot = Int where 0 <= it < 8
type Span = Int where 1 <= it <= 4
data Proposal { x: Spot, y: Spot, width: Span, height: Span, way: Orientation, from: (Spot, Spot) }

// Every cell is priced so high that each decodable placement is used, however badly it matches.
test "whatever is proposed, the chart comes back" (
  proposals: List<Proposal>,
  threads: Threads,
  seed: u16,
) {
  grid = noise(11, 15, threads, seed)
  var plan = Plan(grid.shape, List.filled(165, covered - 1)), fitter = Fitter(grid)
  for Proposal { x, y, width, height, way, from } in proposals {
    target = Rectangle.at(Point { x, y: y + 4 }, width, height)
    placement = Placement(target, way, Point { x: from.0 + 2, y: from.1 })
    if placement.is_decodable(grid.shape) {
      _ = plan.offer(fitter.fit(grid, plan.prices, placement))
    }
  }

  expect packed.read(packed.write(lettered(grid), plan.chosen)).chart.grid == grid
}
