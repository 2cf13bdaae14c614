import ../chart_helpers { drawn, motley_noise, noise, stamp, turned }

fn likes(catalog: Catalog, grid: Grid, corner: Point) -> List<Placement> {
  var found = List<Placement>(), hasher = Hasher(grid.shape.threads)
  tags = tags_at(grid, corner, edit hasher) else return found
  catalog.for_each_like(corner, tags, like => {
    if like is some(placed) { found.push(placed) }
    true
  })

  found
}

test "a square is found however it's turned and colored, motley or not" {
  base = each(noise(20, 17, 3, 1), motley_noise(20, 17, 7, 1))
  square = drawn(6, 6, 9, (x, y) => base.cells[(8 + y) * 20 + 12 + x])
  var grid = drawn(9, 8, 9, (_, _) => 0)
  stamp(edit grid, turned(square, each(0..8)), 3, 2, 2)

  found = likes(Catalog(base, each(1, 4)), grid, Point { x: 3, y: 2 })
  expect found.all(placed => placed.source().corner() == Point { x: 12, y: 8 })
  expect found.any(placed => {
    List.filled_by(36, k => Point { x: 3 + k % 6, y: 2 + k / 6 }).all(cell => {
      grid.cells[cell.index(grid.shape)]
        == base.cells[placed.source_of(cell.x, cell.y).index(base.shape)] + 2
    })
  })
}

test "every square of a common pattern is kept, in reading order" {
  unit = noise(6, 6, 3, 1)
  base = drawn(60, 120, 3, (x, y) => unit.cells[y % 6 * 6 + x % 6])
  corners =
    likes(Catalog(base, 1), unit, Point { x: 0, y: 0 }).map(placed => placed.source().corner())
  expect corners == List.filled_by(200, k => Point { x: k % 10 * 6, y: k / 10 * 6 })
}

test "a base that's plain, or too narrow for a square, has none" {
  base = each(noise(20, 20, 1, 1), noise(5, 20, 3, 1), noise(20, 5, 3, 1), noise(1, 1, 1, 1))
  expect likes(Catalog(base, each(1, 4)), noise(6, 6, 3, 1), Point { x: 0, y: 0 }) == []
}
