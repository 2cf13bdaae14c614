import ./chart_helpers { drawn, noise }

// Every cell costs two bits, as in noise of four threads.
fn grown(grid: Grid, seed: Placement) -> Rectangle? {
  var grower = Grower(grid)
  grower.grow(grid, List.filled(grid.shape.area(), Price(2 * one_bit)), seed)?.placement.target
}

fn square_at(x: Int, y: Int) -> Rectangle { Rectangle.at(Point { x, y }, 6, 6) }

test "a match grows on all sides, past a departure, and stops where the likeness ends" {
  ground = noise(40, 40, 4, 1)
  motif = Rectangle { left: 10, top: 22, right: 30, bottom: 36 }
  grid = drawn(40, 40, 4, (x, y) => {
    if y < 20 { return ground.cells[y * 40 + x] }
    is_motif = motif.left <= x < motif.right and motif.top <= y < motif.bottom
    (ground.cells[(y - 20) * 40 + x] + if is_motif and (x, y) != (25, 30) { 1 } else { 2 }) % 4
  })

  expect grown(grid, Placement(square_at(15, 25), :upright, Point { x: 15, y: 5 })) == motif
}

test "a mirror image grows as far as its axis" {
  half = noise(15, 12, 4, 2)
  grid = drawn(30, 12, 4, (x, y) => half.cells[y * 15 + min(x, 29 - x)])
  expect grown(grid, Placement(square_at(20, 3), :mirrored, Point { x: 9, y: 3 }))
    == Rectangle { left: 15, top: 0, right: 30, bottom: 12 }
  expect grown(grid, Placement(square_at(4, 3), :mirrored, Point { x: 25, y: 3 })) is none
}

test "a border grows over its own source" {
  unit = noise(7, 6, 4, 3)
  grid = drawn(100, 6, 4, (x, y) => unit.cells[y * 7 + x % 7])
  expect grown(grid, Placement(square_at(50, 0), :upright, Point { x: 43, y: 0 }))
    == Rectangle { left: 7, top: 0, right: 100, bottom: 6 }
}
