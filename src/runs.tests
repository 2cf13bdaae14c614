import ./placement { Placement, Rectangle }

type Edge = Int where 0 <= it < 6

test "each cell is visited once, in order, with the first repeat that covers it" (
  corners: List<(Edge, Edge, Edge, Edge)>,
) {
  shape = Shape { width: 6, height: 6, threads: 1 }
  targets = corners.map(((a, b, c, d)) => {
    Rectangle { left: min(a, b), right: max(a, b) + 1, top: min(c, d), bottom: max(c, d) + 1 }
  })

  listed = targets.map(target => {
    Repeat { placement: Placement(target, :upright, Point { x: 0, y: 0 }) }
  })

  var visited = 0
  for_each(listed, shape, (start, count, owner) => {
    expect start.index(shape) == visited and count >= 1 and start.x + count <= 6
    for x in start.x..start.x + count {
      expect owner == targets.find_where(t => t.left <= x < t.right and t.top <= start.y < t.bottom)
    }

    visited += count
  })

  expect visited == 36
}
