import ./chart { Grid }
import ./range_coder { Decoder, Encoder }
import ./chart_helpers { Side, Threads, drawn, noise }

fn encode(grid: Grid) -> List<u8> {
  var model = Model.new(grid.shape), encoder = Encoder.new()
  for at, thread in grid.cells {
    _ = model.code(edit encoder, grid.cells[..at], at % grid.shape.width, thread)
  }

  encoder.finish()
}

test "the stitches come back" (width: Side, height: Side, threads: Threads, seed: u16) {
  grid = noise(width, height, threads, seed)
  bytes = encode(grid)
  var model = Model.new(grid.shape), decoder = Decoder.new(bytes), cells = List<Thread>()
  for at in 0..width * height { cells.push(model.code(edit decoder, cells, at % width, 0)) }
  expect cells == grid.cells
}

test "the neighbors are where the diagram shows them" {
  known = List.filled_by(14, at => Thread(at + 1))
  expect neighbors_of(known[..12], 5, 2) == [12, 8, 9, 7, 11, 3, 4, 10, 2, 6]
  expect neighbors_of(known[..14], 5, 4) == [14, 10, 0, 9, 13, 5, 0, 0, 4, 8]
  expect neighbors_of(known[..5], 5, 0) == [0, 1, 2, 0, 0, 0, 0, 3, 0, 0]
}

test "plain ground and stripes cost little, and noise not much more than it must" {
  expect encode(drawn(64, 64, 4, (_, _) => 0)).size <= 3
  expect encode(drawn(64, 64, 4, (x, y) => (x + y) / 3 % 4)).size < 60
  expect encode(noise(64, 64, 4, 1)).size < 1024 * 11 / 10
}
