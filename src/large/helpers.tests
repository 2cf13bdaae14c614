// Large charts for the tests, from the plain ones.
import sim
import ../chart { Grid }
import ../fitting { Fitter }
import ../placement { Orientation, Placement, Point, Rectangle }
import ../repeats { Repeat }
import ../chart_helpers
import ./canvas { Canvas, LargeChart }

pub fn canvas_of(grid: Grid) -> Canvas {
  Canvas { shape: grid.shape, cells: grid.cells.map(thread => u8(thread)) }
}

pub fn any_rectangle(width: Int, height: Int) -> Rectangle {
  corner = Point { x: Sim.below(width), y: Sim.below(height) }
  Rectangle.at(corner, 1 + Sim.below(width - corner.x), 1 + Sim.below(height - corner.y))
}

// Each gives all of its rectangle, with as many departures as that takes.
pub fn any_repeats(grid: Grid, tries: Int) -> List<Repeat> {
  (width, height) = (grid.shape.width, grid.shape.height)
  prices = List.filled(grid.shape.area(), u16(0))
  var fitter = Fitter(grid), repeats = List<Repeat>()
  for _ in 0..tries {
    target = any_rectangle(width, height)
    first = Point { x: Sim.below(width), y: sim.one_of([target.top, Sim.below(target.top + 1)]) }
    placement = Placement(target, sim.one_of(Orientation.all), first)
    if placement.is_decodable(grid.shape) { repeats.push(fitter.fit(grid, prices, placement)) }
  }

  repeats
}

// Returns the cells with 0 wherever a repeat covers them.
pub fn uncovered_cells(canvas: Canvas, repeats: [Repeat]) -> List<u8> {
  var cells = copy canvas.cells
  for repeat in repeats {
    Rectangle { left, top, right, bottom } = repeat.placement.target
    for y in top..bottom { cells.chunk(y, canvas.shape.width)[left..right].fill(0) }
  }

  cells
}

pub fn large_chart_of(grid: Grid) -> LargeChart {
  LargeChart { canvas: canvas_of(grid), lettering: chart_helpers.lettered(grid).lettering }
}
