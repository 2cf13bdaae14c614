import sim
import ../fitting { Fitter }
import ../placement { Orientation, Placement, Rectangle }
import ../chart_helpers { noise }
import ./helpers { any_repeats, canvas_of, uncovered_cells }

test "repeats fill in their cells, however they overlap or read each other" (seed: u16) {
  grid = noise(21, 34, [3, 64, 255][seed % 3], seed)
  repeats = any_repeats(grid, 30)
  var cells = uncovered_cells(canvas_of(grid), repeats)
  paste_all(repeats, grid.shape, edit cells)
  expect cells == canvas_of(grid).cells
}

test "a repeat is pasted in tiles, in each orientation" {
  way = each(Orientation.all)
  grid = noise(13, 26, each(5, 200), 1)
  first = Point { x: 12 * Int(way.negates_x), y: 12 * Int(way.negates_y) }
  placement = Placement(Rectangle { left: 2, top: 13, right: 13, bottom: 26 }, way, first)
  var fitter = Fitter(grid)
  repeat = fitter.fit(grid, List.filled(grid.shape.area(), u16(0)), placement)
  var cells = uncovered_cells(canvas_of(grid), [repeat])
  paste_tiles(repeat, grid.shape, cells[..169], edit cells[169..], 169)
  expect cells == canvas_of(grid).cells
}

test "copies of the top rows are pasted by parts, and can be read by later ones" (seed: u16) {
  grid = noise(20, 100, 6, seed)
  var fitter = Fitter(grid)
  repeats = List.filled_by(12, k => {
    target = Point { x: Sim.below(12), y: 20 + Sim.below(72) }
    source = Point { x: Sim.below(12), y: Sim.below(if k % 2 == 0 { 12 } else { target.y - 8 }) }
    placement = Placement.of_squares(target, Orientation.all[Sim.below(8)], source, 9)
    fitter.fit(grid, List.filled(2000, u16(0)), placement)
  })

  var cells = uncovered_cells(canvas_of(grid), repeats)
  paste_all(repeats, grid.shape, edit cells)
  expect cells == canvas_of(grid).cells
}
