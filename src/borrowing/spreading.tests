import ../chart_helpers { drawn, noise, stamp, turned }

// A cell costs nothing if it has thread 0.
fn prices_of(grid: Grid) -> List<Price> {
  grid.cells.map(thread => Price(if thread == 0 { 0 } else { 3 * one_bit }))
}

fn same_threads(base: Grid) -> List<Thread?> { List.filled_by(base.shape.threads, k => Thread(k)) }

fn square_at(x: Int, y: Int, source_x: Int, source_y: Int) -> Placement {
  Placement.of_squares(Point { x, y }, :upright, Point { x: source_x, y: source_y }, 6)
}

fn spread(base: Grid, grid: Grid, seed: Placement) -> Rectangle? {
  unswapped = same_threads(base)
  var spreader = Spreader(base, grid, unswapped)
  spreader.spread(prices_of(grid), seed)?.placement.target
}

test "a match spreads to the edges of the base, turned and in any number of other threads" {
  base = noise(60, 50, each(4, 300), 1)
  var grid = noise(70, 80, base.shape.threads, 2)
  stamp(edit grid, turned(base, 2), 3, 9, 1)
  seed = Placement.of_squares(Point { x: 3, y: 9 }, :half_turned, Point { x: 54, y: 44 }, 6)
  expect spread(base, grid, seed) == Rectangle.at(Point { x: 3, y: 9 }, 60, 50)
}

test "it passes corrections, even in the last line, and any amount of plain ground" {
  var base = drawn(300, 300, 5, (_, _) => 0)
  for (x, y) in [(10, 10), (280, 200)] { stamp(edit base, noise(12, 12, 4, x), x, y, 1) }
  var grid = copy base
  for at in [17 * 300 + 18, 205 * 300 + 285] { grid.cells[at] = 0 }
  expect spread(base, grid, square_at(10, 10, 10, 10)) == Rectangle.whole(grid.shape)

  speckled = noise(100, 40, 4, 1)
  var corrected = copy speckled
  for x in 0..8 { corrected.cells[39 * 100 + 12 * x] ^= 1 }
  expect spread(speckled, corrected, square_at(50, 20, 50, 20)) == Rectangle.whole(corrected.shape)
}

test "it stops at a changed patch, though the long lines through that would gain" {
  base = noise(400, 60, 4, 1)
  var grid = copy base
  stamp(edit grid, noise(12, 12, 4, 2), 200, 45)
  target = spread(base, grid, square_at(203, 3, 203, 3)) else panic("the seed matches")
  expect target.width() == 400 and target.top == 0 and 45 <= target.bottom <= 46
}

test "a seed that's outside the base, unlike its source or plain leads nowhere" {
  base = noise(20, 20, 4, 1)
  expect spread(base, base, square_at(3, 3, each(-1, 4, 15), 3)) is none
  expect spread(base, noise(20, 20, 1, 1), square_at(3, 3, 3, 3)) is none
}

test "a seed has more promise if its match goes further, or needs no swaps" {
  grid = noise(40, 40, 4, 1)
  var base = noise(150, 40, 4, 2)
  stamp(edit base, grid, 0, 0)
  stamp(edit base, grid, 50, 0, 1)
  stamp(edit base, drawn(14, 14, 4, (x, y) => grid.cells[(y + 12) * 40 + x + 12]), 112, 12)
  unswapped = same_threads(base)
  var spreader = Spreader(base, grid, unswapped)
  leads = [16, 66, 116].map(x => {
    spreader.rank(prices_of(grid), square_at(16, 16, x, 16)) else panic("the seed matches")
  })

  expect leads[0].promise > leads[1].promise > leads[2].promise
  expect leads.map(lead => lead.swaps) == [0, 4, 0]
}
