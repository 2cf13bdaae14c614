import ./placement { Placement }
import ./chart_helpers { drawn, enlarged, lettered, noise, stamp, turned }

fn is_junction(grid: Grid, at: Int) -> Bool {
  Shape { width, height, .. } = grid.shape
  if not (3 <= at % width <= width - 3 and 3 <= at / width <= height - 3) { return false }

  var threads = List<Thread>()
  for first in [at - 2 * width - 2, at - 2 * width, at - 2, at] {
    if [1, width, width + 1].any(step => grid.cells[first + step] != grid.cells[first]) {
      return false
    }

    threads.push(grid.cells[first])
  }

  [a, b, c, d] = threads else panic("there are four")
  (a != b or c != d) and (a != c or b != d)
}

test "the junctions are the corners between four solid squares" (width: u8, seed: u16) {
  patches = enlarged(noise(130, 7, 3, seed), 2 + seed % 3)
  slips = noise(256, 14, 30, seed)
  grid = drawn(1 + Int(width), 1 + seed % 14, 4, (x, y) => {
    if slips.cells[y * 256 + x] == 0 {
      3
    } else {
      patches.cells[y * patches.shape.width + x + seed % 4]
    }
  })

  expected = List.filled_by(grid.cells.size, at => u32(at)).filter(at => is_junction(grid, at))
  expect all(grid.cells, grid.shape) == expected
}

fn middle_tags(grid: Grid) -> Ways {
  var hasher = Hasher(grid.shape.threads)
  corner = Point { x: grid.shape.width / 2 - 3, y: grid.shape.height / 2 - 3 }
  tags_at(grid, lettered(grid).lettering.symbols, corner, edit hasher)
}

test "a junction has the same tags however it's turned and colored" (way: u8, seed: u16) {
  grid = enlarged(noise(8, 8, 2 + seed % 12, seed), 2 + seed % 7)
  var again = copy grid
  stamp(edit again, turned(grid, way % 8), 0, 0, way / 8)
  expect middle_tags(again).sorted() == middle_tags(grid).sorted()
}

test "other patches give other tags, in few threads or many" {
  threads = each(2, 3, 12, 250)
  tags = List.filled_by(50, seed => middle_tags(enlarged(noise(12, 12, threads, seed), 2))[0])
  expect Set.of(tags).size == 50
}

test "patchwork is worth a search, unless it's copied already" {
  Grid { shape, cells } = enlarged(noise(12, 12, 9, 1), each(2, 8))
  whole = Repeat { placement: Placement(Rectangle.whole(shape), :upright, Point { x: 0, y: 0 }) }
  expect are_worth_a_search(cells, shape, [], 1000 * one_bit)
  expect not are_worth_a_search(cells, shape, [whole], 1000 * one_bit)
}

test "among many other corners, it has to be enough of the cost, and not copied in pieces" {
  var grid = noise(100, 100, 9, 1)
  stamp(edit grid, enlarged(noise(12, 12, 9, 1), 4), 0, 0)
  strips = List.filled_by(48, y => Repeat {
    placement: Placement(Rectangle.at(Point { x: 0, y }, 48, 1), :upright, Point { x: 0, y }),
  })

  expect are_worth_a_search(grid.cells, grid.shape, [], 1000 * one_bit)
  expect not are_worth_a_search(grid.cells, grid.shape, [], 100_000 * one_bit)
  expect not are_worth_a_search(grid.cells, grid.shape, strips, 1000 * one_bit)
}

test "boxes among other motifs aren't patchwork" {
  var grid = noise(60, 60, 3, 1)
  box = enlarged(drawn(3, 3, 2, (x, y) => Int(x == 1 and y == 1)), 3)
  for k in 0..9 { stamp(edit grid, box, 20 * (k % 3), 20 * (k / 3)) }
  expect all(grid.cells, grid.shape).size == 36
  expect not are_worth_a_search(grid.cells, grid.shape, [], 0)
}
