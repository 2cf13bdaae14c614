import ../placement { Placement, Point }
import ../chart_helpers { drawn, noise }
import ./format { Baseline }
import ./helpers { canvas_of }
import ./layout { Layout }

test "a rectangle's price is what the coder spends on its cells" {
  speckles = noise(100, 70, each(1, 2, 5, 70), 1)
  target = Rectangle { left: 5, top: 3, right: 95, bottom: 70 }
  canvas = canvas_of(drawn(100, 70, speckles.shape.threads, (x, y) => {
    if 8 <= x < 90 and y >= 3 { speckles.cells[y * 100 + x] } else { 0 }
  }))

  counted = Baseline(canvas, 0).model
  bytes = bands.encode(canvas.cells, Layout.balanced(canvas.shape, []), 0, counted).size

  // The lanes' states take about 160 of those.
  expect costs_more(target, canvas, counted, (bytes - 180) * 8 * one_bit)
  expect not costs_more(target, canvas, counted, (bytes - 150) * 8 * one_bit)

  // The cells' prices are rounded down, and plain ground has none.
  prices = prices_of(canvas, counted)
  expect bytes - 190 < prices.sum(price => Int(price)) / one_bit / 8 < bytes - 150
  expect prices[..300].all(price => price == 0)
}

test "a copy of speckles is kept, and one of a cheap pattern with as many corners is dropped" {
  speckles = noise(30, 30, 4, 1)
  canvas = canvas_of(drawn(64, 64, 7, (x, y) => {
    if x < 30 { speckles.cells[y % 30 * 30 + x] } else { 4 + (x + y) % 3 }
  }))

  repeats = [40, 5, 45].map(x => {
    Repeat { placement: Placement.of_squares(Point { x, y: 40 }, :upright, Point { x, y: 10 }, 12) }
  })

  expect worthwhile(repeats, canvas, Baseline(canvas, 0).model) == [repeats[1]]
}
