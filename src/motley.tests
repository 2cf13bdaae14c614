import ./chart { Grid }
import ./chart_helpers { drawn, motley_noise, stamp, turned }

fn Hasher.key_for(edit self, square: Grid) -> u32 {
  side = square.shape.width
  @key_of(side, (x, y) => square.cells[y * side + x])
}

test "turning and recoloring a square doesn't change its key" (way: u8, seed: u16) {
  (side, threads) = (each(6, 8), 3 + seed % 300)
  square = motley_noise(side, side, threads, seed)
  var again = drawn(side, side, threads, (_, _) => 0), hasher = Hasher(threads)
  stamp(edit again, turned(square, way % 8), 0, 0, way / 8)
  key = hasher.key_for(square)
  expect hasher.key_for(again) == key
}

// For each cell, where its thread first comes, in whichever orientation makes that list least.
fn design_of(square: Grid) -> List<Int> {
  List
    .filled_by(8, way => {
      cells = turned(square, way).cells
      cells.map(thread => Int(cells.find(thread) else panic("it's one of them")))
    })
    .sorted()[0]
}

// In three threads there are so few designs that two squares may have the same one.
test "different designs have different keys, in few threads or many" {
  (side, threads) = (each(6, 8), each(3, 11, 60))
  var hasher = Hasher(threads)
  squares = List.filled_by(100, seed => motley_noise(side, side, threads, seed))
  expect Set.of(squares.map(square => hasher.key_for(square))).size
    == Set.of(squares.map(square => design_of(square))).size
}
