import ../chart { Grid }
import ../chart_helpers { drawn, motley_noise, noise, stamp, turned }
import ./helpers { canvas_of }
import ./tiles { edges_of, load_tile }

// The keys of the anchors in a grid of 64 by 64.
fn anchor_keys(grid: Grid) -> List<u32> {
  cells = canvas_of(grid).cells
  var squares = [u64.max_value(); scan_width], keys = List<u32>()
  keep_anchors(cells, 0, 64, edit squares)
  for y, row in squares {
    for x in 0..scan_width {
      if (row >> x) & 1 == 0 { continue }
      (across, down) = edges_of(load_tile(cells, 64 * y + x, 64))
      keys.push(key_of(across, down))
    }
  }

  keys.sorted()
}

test "a turned and recolored motif has the same anchors" (way: u8, seed: u16) {
  motif = noise(64, 64, 2 + seed % 4, seed)
  var again = drawn(64, 64, 9, (_, _) => 0)
  stamp(edit again, turned(motif, way % 8), 0, 0, seed)
  keys = anchor_keys(motif)
  expect anchor_keys(again) == keys
  expect 57 * 57 / rarity / 2 < Set.of(keys).size < 57 * 57 / rarity * 2
}

test "a motley chart's anchors are on the lattice, wherever a scan begins, and are expected" {
  (left, top) = (each(0, 3, 8), each(0, 5))
  half = motley_noise(40, 40, each(3, 200), 1)
  canvas = canvas_of(drawn(80, 40, 200, (x, y) => half.cells[y * 40 + min(x, 79 - x)]))
  var squares = [u64.max_value(); 16]
  keep_anchors(canvas.cells, u32(top * 80 + left), 80, edit squares)
  for y, row in squares {
    for x in 0..scan_width {
      expect ((row >> x) & 1 == 1) == ((left + x) % 8 == 0 or (top + y) % 8 == 0)
    }
  }

  expect expected_anchors(canvas) >= 80 * 40 * 15 / 64
}

test "plain ground has no anchors" { expect anchor_keys(noise(64, 64, 1, 1)) == [] }

fn positions_like(index: Index, key: u32, least_position: u32 = 0) -> List<u32> {
  likes = index.likes(key, least_position)
  List
    .filled_by(bucket_size, k => k)
    .filter(k => (likes.matches >> k) & 1 == 1)
    .map(k => likes.positions[k])
}

test "the index keeps the newest squares of each key" {
  var index = Index(Shape { width: 99, height: 99, threads: 2 }, 99 * 99 / rarity)
  expect positions_like(index, 0) == []

  index.add(0, 0)
  for position in 1..=10 { index.add(0xabcd_ef01, u32(position)) }
  expect positions_like(index, 0) == [0]
  expect positions_like(index, 0xabcd_ef01) == [10, 9, 8, 7, 6, 5, 4, 3]
  expect positions_like(index, 0xabcd_ef01, 9) == [10, 9]
}
