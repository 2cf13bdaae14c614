import ../chart { Grid }
import ../placement { Placement }
import ../chart_helpers { drawn, motley_noise, noise, stamp, turned }
import ./helpers { canvas_of, uncovered_cells }
import ./pasting

// It also checks that the repeats give exactly the chart's stitches.
fn searched(grid: Grid) -> Found {
  canvas = canvas_of(grid)
  found = find(canvas)
  var cells = uncovered_cells(canvas, found.repeats)
  pasting.paste_all(found.repeats, grid.shape, edit cells)
  expect cells == canvas.cells
  found
}

test "a motif is found however it's turned, colored and placed, in its round or a later one" (
  way: u8,
  nudge: u8,
  seed: u16,
) {
  motif = noise(34, 30, 3, seed)
  again = turned(motif, way % 8)
  (left, top) = (nudge % 30, [35, 130][seed % 2] + nudge / 30)
  var grid = noise(70, top + 36, 5, Int(seed) + 1)
  stamp(edit grid, motif, 36, 1)
  stamp(edit grid, again, left, top, way / 8)

  [repeat] = searched(grid).repeats else panic("expected just one repeat")
  target = repeat.placement.target
  expect target.left <= left and left + again.shape.width <= target.right
  expect target.top <= top and top + again.shape.height <= target.bottom
  expect target.area() < 2 * motif.cells.size
}

test "so is one with no two adjacent stitches alike, on ground that has none either" (
  way: u8,
  nudge: u8,
  seed: u16,
) {
  side = 24
  motif = motley_noise(side, side, 11, seed)
  (left, top) = (nudge % 30, [26, 66][seed % 2] + nudge / 30)
  var grid = motley_noise(64, top + 26, 11, Int(seed) + 1)
  stamp(edit grid, motif, 36, 1)
  stamp(edit grid, turned(motif, way % 8), left, top, way / 8)

  [repeat] = searched(grid).repeats else panic("expected just one repeat")
  target = repeat.placement.target
  expect target.left <= left and left + side <= target.right
  expect target.top <= top and top + side <= target.bottom
}

test "a motif is found in another scout's columns" {
  motif = noise(30, 30, 3, 1)
  var grid = drawn(600, 32, 4, (_, _) => 3)
  stamp(edit grid, motif, 560, 0)
  stamp(edit grid, turned(motif, 4), 10, 2)
  expect searched(grid).repeats.map(repeat => repeat.placement.orientation) == [:mirrored]
}

// One repeat has to cover it all, apart from any row of bare ground, which costs nothing as it is.
fn expect_border_found(period: Int, seed: Int) {
  unit = noise(period, 7, 4, seed)
  var grid = drawn(300, 7, 5, (x, y) => unit.cells[y * period + x % period])
  grid.cells[3 * 300 + 250] = 4
  targets = searched(grid).repeats.map(repeat => repeat.placement.target)
  longest = targets.max_by(target => target.area()) else panic("expected a repeat")
  expect longest.width() >= 300 - 2 * period
  for y in 0..7 {
    expect longest.top <= y < longest.bottom or unit.cells.chunk(y, period).all(cell => cell == 0)
  }
}

test "a border is found whatever its period, and a slip doesn't split it" (period: u8, seed: u16) {
  expect_border_found(3 + period % 20, seed)
}

test "so is a border that seems cheap, or has a bare row" {
  expect_border_found(3, each(40_943, 11))
}

test "there's nothing to copy in noise or plain ground" {
  expect searched(noise(100, 140, each(1, 2, 16), 1)).repeats == []
}

// Nearly every square here has many lookalikes, and few of them lead anywhere.
test "the search keeps to its allowance" {
  grid = noise(500, 256, 255, 1)
  expect searched(grid).work < grid.cells.size / 16
}

// Every square here leads to a small match, which earns more work than the cells alone allow.
test "the work stays in step with the size where matches add to it" {
  (width, height) = each((256, 256), (512, 512), (64, 2048), (6000, 64))
  (picks, tiles) = (noise(width, height, 8, 1), noise(8, 64, 4, 2))
  grid = drawn(width, height, 4, (x, y) => {
    tiles.cells[picks.cells[y / 8 * width + x / 8] * 64 + y % 8 * 8 + x % 8]
  })

  expect grid.cells.size / 4 < searched(grid).work < grid.cells.size
}

test "so it does where no two adjacent stitches are alike" {
  set_time_limit(120s)
  (width, height) = each((256, 256), (64, 2048), (2048, 64))
  (picks, side) = (noise(width, height, 2, 1), each(2, 4, 8))
  grid = drawn(width, height, 4, (x, y) => {
    2 * picks.cells[y / side * width + x / side] + (x + y) % 2
  })

  expect searched(grid).work < 3 * grid.cells.size
}

// Each scout of a team grows the same repeat, which is nearly the whole chart.
test "so it does where a large repeat is refunded, and there's work left to find the next" {
  unit = noise(16, 16, 4, 1)
  grid = drawn(6000, 128, 4, (x, y) => unit.cells[y % 16 * 16 + x % 16])
  found = searched(grid)
  expect found.work < grid.cells.size / 2 and found.repeats.size == 2
}

test "only a repeat that's wholly inside a larger one is dropped" {
  repeats = [(10, 4), (28, 4), (10, 20)].map(((at, side)) => {
    Repeat {
      placement: Placement.of_squares(Point { x: at, y: at }, :upright, Point { x: 0, y: 0 }, side),
    }
  })

  expect without_swallowed(repeats, Shape { width: 40, height: 40, threads: 1 }) == repeats[1..]
}
