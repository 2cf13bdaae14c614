import ../chart { Grid }
import ../chart_helpers { drawn, noise }
import ./helpers { canvas_of, uncovered_cells }
import ./ledger { Ledger }
import ./pasting

// It also checks that the repeat gives exactly the chart's stitches.
fn grown(grid: Grid, seed: Placement) -> Repeat? {
  canvas = canvas_of(grid)
  var stretcher = Stretcher(canvas)
  repeat = (try stretcher.grow(canvas, Ledger(canvas).tile_states, seed, 0)).repeat
  var cells = uncovered_cells(canvas, [repeat])
  pasting.paste_all([repeat], grid.shape, edit cells)
  expect cells == canvas.cells
  repeat
}

fn square_at(x: Int, y: Int) -> Rectangle { Rectangle.at(Point { x, y }, 8, 8) }

test "a match grows on all sides, past a departure, and stops where the likeness ends" {
  ground = noise(50, 60, 4, 1)
  motif = Rectangle { left: 3, top: 33, right: 45, bottom: 57 }
  grid = drawn(50, 60, 4, (x, y) => {
    if y < 30 { return ground.cells[y * 50 + x] }
    is_motif = motif.left <= x < motif.right and motif.top <= y < motif.bottom
    (ground.cells[(y - 30) * 50 + x] + if is_motif and (x, y) != (30, 40) { 1 } else { 2 }) % 4
  })

  repeat = grown(grid, Placement(square_at(15, 38), :upright, Point { x: 15, y: 8 }))
  expect repeat?.placement.target == motif and repeat?.departures.size == 1
}

test "a mirror image grows as far as its axis" {
  half = noise(15, 12, each(4, 200), 2)
  grid = drawn(30, 12, half.shape.threads, (x, y) => half.cells[y * 15 + min(x, 29 - x)])
  expect grown(grid, Placement(square_at(20, 3), :mirrored, Point { x: 9, y: 3 }))?.placement.target
    == Rectangle { left: 15, top: 0, right: 30, bottom: 12 }
  expect grown(grid, Placement(square_at(4, 3), :mirrored, Point { x: 25, y: 3 })) is none
}

test "a border grows over its own source" {
  unit = noise(7, 8, 4, 3)
  grid = drawn(100, 8, 4, (x, y) => unit.cells[y * 7 + x % 7])
  expect grown(grid, Placement(square_at(50, 0), :upright, Point { x: 43, y: 0 }))?.placement.target
    == Rectangle { left: 7, top: 0, right: 100, bottom: 8 }
}

test "a stray stitch in the source doesn't set the color of a thread that comes later" {
  motif = noise(40, 8, 2, 4)
  var grid = drawn(40, 16, 4, (x, y) => motif.cells[y % 8 * 40 + x] + 2 * Int(x >= 24))
  grid.cells[2 * 40 + 3] = 2
  repeat =
    grown(grid, Placement(square_at(0, 8), :upright, Point { x: 0, y: 0 })) else panic("it's alike")
  expect repeat.placement.target.area() == 320
    and repeat.swaps == []
    and repeat.departures.size == 1
}

// The search only grows a square whose pattern is exactly its source's, so that one has no slip.
fn area_grown_despite_slips(draw: Int) -> Int {
  (motif, slips, seed) = (noise(64, 64, 4, 0), noise(64, 64, 50, draw), square_at(24, 88))
  grid = drawn(64, 128, 5, (x, y) => {
    at = y % 64 * 64 + x
    is_slip = y >= 64 and slips.cells[at] == 0 and not seed.has(Point { x, y })
    if is_slip { 4 } else { motif.cells[at] }
  })

  grown(grid, Placement(seed, :upright, Point { x: 24, y: 24 }))?.placement.target.area() else 0
}

// A cluster of slips can still stop an edge, so this is about the average.
test "a match with a slip in one stitch of 50 grows over most of its motif" {
  expect List.filled_by(40, draw => area_grown_despite_slips(draw + 1)).sum() / 40 > 64 * 64 * 3 / 4
}
