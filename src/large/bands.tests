import cursor/bits
import ../chart { Grid }
import ../repeats { Repeat }
import ../chart_helpers { drawn, noise }
import ./helpers { any_repeats, canvas_of, uncovered_cells }

// Codes the grid by a model that was counted on `counted`, and returns the number of bytes.
fn round_trip(grid: Grid, repeats: [Repeat], counted: Grid) -> Int {
  canvas = canvas_of(grid)
  layout = Layout.balanced(grid.shape, repeats)
  tables = model.survey(canvas_of(counted).cells, layout, 1 << 20).bytes
  var reader = bits.reader(tables), cells = List.filled(grid.cells.size, u8(0))
  learned = model.read(edit reader, u8(grid.shape.threads))
  bytes = encode(canvas.cells, layout, 0, learned)
  decode(bytes, edit cells, layout, 0, learned)
  expect cells == uncovered_cells(canvas, repeats)
  bytes.size
}

test "the uncovered stitches come back, even by a model that has seen none like them" (seed: u16) {
  (width, height, threads) = (3 + seed % 40, 1 + seed % 71, [1, 2, 5, 9, 70][seed / 40 % 5])
  grid = noise(width, height, threads, seed)
  counted = if seed % 3 == 0 { drawn(width, height, threads, (_, _) => 0) } else { grid }
  _ = round_trip(grid, any_repeats(grid, 4), counted)
}

test "beyond the lanes' states, plain ground and stripes cost little, and noise what it must" {
  ground = drawn(64, 64, 4, (_, _) => 0)
  stripes = drawn(64, 64, 4, (x, y) => (x + y) / 3 % 4)
  speckle = noise(64, 64, 8, 1)
  expect round_trip(ground, [], ground) == 20 * lanes / 8
  expect round_trip(stripes, [], stripes) < 4 * lanes + 60
  expect round_trip(speckle, [], speckle) < 4 * lanes + 1536
}
