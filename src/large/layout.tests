import ../placement { Placement, Point, Rectangle }

test "bands share the uncovered cells evenly" {
  shape = Shape { width: 1000, height: 1000, threads: 2 }
  expect Layout.balanced(shape, []).bounds == [0, 4, 8, 12, 16]

  lower = Rectangle { left: 0, top: 256, right: 1000, bottom: 1000 }
  layout =
    Layout.balanced(shape, [Repeat { placement: Placement(lower, :upright, Point { x: 0, y: 0 }) }])
  expect layout.bounds == [0, 2, 16] and layout.cell_bounds() == [0, 128_000, 1_000_000]
  expect layout.places_in(1).all(place => place.strip is 2 | 3)
}
