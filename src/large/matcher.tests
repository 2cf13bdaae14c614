import ../chart_helpers { drawn, noise, stamp }
import ./helpers { canvas_of }
import ./ledger { Ledger }

test "a square leads to its whole motif, in any orientation, while the allowance lasts" {
  motif = noise(16, 16, 3, 1)
  var grid = noise(16, 32, 5, 2)
  stamp(edit grid, motif, 0, 0)
  stamp(edit grid, chart_helpers.turned(motif, each(0..8)), 0, 16, 2)
  canvas = canvas_of(grid)
  tile_states = Ledger(canvas).tile_states
  likes = Likes { positions: [4 * 16 + 4, 0, 0, 0, 0, 0, 0, 0], matches: 0b11 }
  var matcher = Matcher(canvas)
  expect matcher.match_anchor(canvas, tile_states, Point { x: 4, y: 20 }, likes) is none

  matcher.allowance = Allowance.for_cells(1000)
  expect matcher.match_anchor(
    canvas,
    tile_states,
    Point { x: 4, y: 20 },
    likes,
  )?.repeat.placement.target == Rectangle { left: 0, top: 16, right: 16, bottom: 32 }
}

test "a thin border is found by its period, across or down" {
  unit = noise(5, 6, 4, 3)
  across = drawn(200, 6, 4, (x, y) => unit.cells[y * 5 + x % 5])
  (grid, corner) =
    each((across, Point { x: 90, y: 0 }), (chart_helpers.turned(across, 1), Point { x: 0, y: 90 }))
  canvas = canvas_of(grid)
  var matcher = Matcher(canvas)
  matcher.allowance = Allowance.for_cells(1200)
  expect matcher.match_period(canvas, Ledger(canvas).tile_states, corner)?.repeat.placement.target
      .area()
    == 195 * 6
}

// A minor match covers nothing until the end, so a chart can have it found over and over.
test "a match that earns more than it costs can't keep the search going" {
  motif = noise(24, 24, 3, 1)
  canvas = canvas_of(drawn(24, 48, 3, (x, y) => motif.cells[y % 24 * 24 + x]))
  tile_states = Ledger(canvas).tile_states
  likes = Likes { positions: [8 * 24 + 8, 0, 0, 0, 0, 0, 0, 0], matches: 0b1 }
  var matcher = Matcher(canvas)
  matcher.allowance = Allowance.for_cells(1600)
  matcher.allowance.add(Allowance.reserve_for(1600))
  for _ in 0..1000 {
    _ = matcher.match_anchor(canvas, tile_states, Point { x: 8, y: 32 }, likes)
  }

  // Only the last match can overspend, and one takes about 20.
  expect 100 + 3200 <= matcher.work < 100 + 3200 + 30
}

test "hiding a rectangle is charged for on busy ground, and not on plain ground of any color" {
  target = Rectangle.at(Point { x: each(0, 5, 10), y: each(0, 5, 10) }, 6, 6)
  ground = each(0, 1)
  plain = canvas_of(drawn(16, 16, 2, (_, _) => ground))
  expect cost_of_hiding(plain, Ledger(plain).tile_states, target) == 0

  busy = canvas_of(drawn(16, 16, 2, (x, y) => (x + y + ground) % 2))
  is_in_last_corner = target.right == 16 and target.bottom == 16
  expect (cost_of_hiding(busy, Ledger(busy).tile_states, target) == 0) == is_in_last_corner
}

test "nor is it charged for on motley ground" (seed: u16) {
  motley = canvas_of(drawn(16, 16, 11, (x, y) => (x + y) % (3 + seed % 9)))
  target = Rectangle.at(Point { x: 5, y: 5 }, 6, 6)
  expect cost_of_hiding(motley, Ledger(motley).tile_states, target) == 0
}
