import ./packed
import ./plan { price_for }
import ./chart_helpers { drawn, lettered, motley_noise, noise, stamp, turned }

fn search(grid: Grid) -> Found {
  var prices = List<Price>()
  _ = packed.write_watching(lettered(grid), [], watch: cost => prices.push(price_for(cost)))
  find(grid, prices)
}

type Way = Int where 0 <= it < 8
type Nudge = Int where 0 <= it < 5

test "a motif is found however it's turned, colored and placed" (
  way: Way,
  shift: Nudge,
  left: Nudge,
  top: Nudge,
  seed: u16,
) {
  motif = noise(17, 13, 3, seed)
  again = turned(motif, way)
  var grid = noise(26, 42, 5, Int(seed) + 1)
  stamp(edit grid, motif, 2, 1)
  stamp(edit grid, again, left, 18 + top, shift)

  [repeat] = search(grid).repeats else panic("expected just one repeat")
  target = repeat.placement.target
  expect target.left <= left and left + again.shape.width <= target.right
  expect target.top <= 18 + top and 18 + top + again.shape.height <= target.bottom
  expect target.area() < 2 * motif.cells.size
}

test "so is one with no two adjacent stitches alike, on ground that has none either" (
  way: Way,
  shift: Nudge,
  left: Nudge,
  top: Nudge,
  seed: u16,
) {
  motif = motley_noise(17, 13, 11, seed)
  again = turned(motif, way)
  var grid = motley_noise(26, 42, 11, Int(seed) + 1)
  stamp(edit grid, motif, 2, 1)
  stamp(edit grid, again, left, 18 + top, shift)

  [repeat] = search(grid).repeats else panic("expected just one repeat")
  target = repeat.placement.target
  expect target.left <= left and left + again.shape.width <= target.right
  expect target.top <= 18 + top and 18 + top + again.shape.height <= target.bottom
}

test "a slip doesn't split a repeat" {
  motif = noise(20, 20, 4, 1)
  var grid = drawn(40, 20, 5, (x, y) => motif.cells[y * 20 + min(x, 39 - x)])
  grid.cells[7 * 40 + 31] = 4

  [repeat] = search(grid).repeats else panic("expected just one repeat")
  expect repeat.placement.orientation == :mirrored and repeat.placement.target.area() == 400
  expect repeat.departures.map(departure => (departure.offset, departure.thread)) == [(151, 4)]
}

test "there's nothing to copy in noise, plain ground or a narrow ribbon" {
  grid = each(noise(40, 40, 2, 1), noise(40, 40, 16, 1), noise(40, 40, 1, 1), noise(5, 90, 3, 1))
  expect search(grid).repeats == []
}

// Nearly every square here has many lookalikes, and few of them lead anywhere. With no allowance,
// the search would compare 218 cells for each of the chart's.
test "the search keeps to its allowance" {
  set_time_limit(120s)
  picks = noise(400, 400, 2, 1)
  tiles = noise(2, 4, 2, 2)
  grid = drawn(400, 400, 2, (x, y) => {
    tiles.cells[picks.cells[y / 2 * 400 + x / 2] * 4 + y % 2 * 2 + x % 2]
  })

  expect search(grid).cells_compared < 160 * grid.cells.size
}

test "so it does where no two adjacent stitches are alike" {
  set_time_limit(120s)
  picks = noise(100, 100, 2, 1)
  grid = drawn(400, 400, 4, (x, y) => 2 * picks.cells[y / 4 * 100 + x / 4] + (x + y) % 2)
  expect search(grid).cells_compared < 160 * grid.cells.size
}
