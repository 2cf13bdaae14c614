import ../chart_helpers { drawn, enlarged, noise, stamp }
import ./helpers { canvas_of }

test "a plaid is woven, whatever the period of its weave" {
  (sett, period) = (noise(40, 1, 6, 1).cells, each(2, 3, 4, 7, 16, 30))
  grid =
    drawn(200, 200, 6, (x, y) => sett[if (x + y) % period < period / 2 { x / 5 } else { y / 5 }])
  expect is_woven(canvas_of(grid))
}

test "so are checks of any size or shape, around a motif" {
  (across, down, threads) = each((1, 1, 2), (1, 1, 3), (2, 1, 2), (5, 5, 2), (8, 8, 3), (12, 20, 2))
  var grid = drawn(256, 256, 5, (x, y) => (x / across + y / down) % threads)
  stamp(edit grid, noise(80, 80, 5, 1), 90, 90)
  expect is_woven(canvas_of(grid))
}

test "plain ground, noise, patchwork, wallpaper and dithering aren't" {
  unit = noise(16, 16, 4, 1)
  grid = match each(0..4) {
    0 => noise(256, 256, each(1, 2, 9), 1)
    1 => enlarged(noise(32, 32, each(2, 9), 1), 8)
    2 => drawn(256, 256, 4, (x, y) => unit.cells[y % 16 * 16 + x % 16])
    else => drawn(256, 256, 9, (x, y) => (x + y + 16 * [0, 2, 3, 1][y % 2 * 2 + x % 2]) / 64)
  }

  expect not is_woven(canvas_of(grid))
}
