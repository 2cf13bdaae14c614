import ./placement { Placement, Point, Rectangle }
import ./chart_helpers { Threads, drawn, noise }

fn plain_pattern(grid: Grid, left: Int, top: Int) -> Pattern {
  var pattern = Pattern {}
  for y in 0..side {
    for x in 0..side {
      at = (top + y) * grid.shape.width + left + x
      bit = u64(1) << (8 * y + x)
      if x + 1 < side and grid.cells[at] != grid.cells[at + 1] { pattern.across |= bit }
      if y + 1 < side and grid.cells[at] != grid.cells[at + grid.shape.width] {
        pattern.down |= bit
      }
    }
  }

  pattern
}

test "sliding gives each square's pattern" (threads: Threads, seed: u16) {
  grid = noise(side + 4, side + 3, threads, seed)
  var squares = List.filled(5, Pattern {})
  for y in 0..side + 3 {
    slide_down(edit squares, grid, y)
    if y + 1 >= side {
      expect squares == List.filled_by(5, x => plain_pattern(grid, x, y + 1 - side))
    }
  }
}

test "a turned and recolored square leads back to its source" (way: Orientation, seed: u16) {
  source = noise(side, side, 3, seed)
  corner = Point {
    x: if way.negates_x { side - 1 } else { 0 },
    y: if way.negates_y { side - 1 } else { 0 },
  }

  placement = Placement(Rectangle.at(Point { x: 0, y: 0 }, side, side), way, corner)
  turned =
    drawn(side, side, 9, (x, y) => 8 - source.cells[placement.source_of(x, y).index(source.shape)])
  expect plain_pattern(turned, 0, 0).source_for(way) == plain_pattern(source, 0, 0)
}

fn positions_like(index: Index, pattern: Pattern) -> List<Int> {
  var positions = List<Int>()
  index.for_each_like(pattern, position => positions.push(position))
  positions
}

test "the index keeps the newest squares of each pattern" {
  var index = Index(Shape { width: 9, height: 9, threads: 2 })
  expect positions_like(index, Pattern {}) == []

  index.add(Pattern { down: 1 }, 0)
  for position in 1..=10 { index.add(Pattern { across: 1 }, position) }
  expect positions_like(index, Pattern { down: 1 }) == [0]
  expect positions_like(index, Pattern { across: 1 }) == [10, 9, 8, 7, 6, 5, 4, 3]
}

test "one square's pattern can be had by itself" (threads: Threads, seed: u16) {
  grid = noise(side + 2, side + 1, threads, seed)
  corner = Point { x: seed % 3, y: seed % 2 }
  expect pattern_at(grid, corner) == plain_pattern(grid, corner.x, corner.y)
}
