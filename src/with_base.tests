// Tests packing a chart with a base.
import ./bases { Base }
import ./chart { Thread }
import ./chart_helpers { Steps, base_of, drawn, lettered, noise, sampler, stamp }
import ./copier { least_large_cells, pack }
import ./file_helpers { unpack }
import ./large/helpers { canvas_of }
import ./large/weaves
import ./report { explain }

// Returns whether the file needs its base.
fn check_with_base(text: [u8], base: Base, large_cells: Int = least_large_cells) -> Bool {
  (file, alone) = (pack(text, base, large_cells), pack(text, none, large_cells))
  expect unpack(file, base) == text

  var strayed = chart.Chart {
    grid: base.grid,
    lettering: chart.Lettering { symbols: base.symbols },
  }

  strayed.grid.cells[0] ^= 1
  other = bases.parse(strayed.render())
  if file == alone {
    expect unpack(file, other) == text and explain(file, other) == explain(file)
    return false
  }

  expect file.size < alone.size
  expect unpack(file) fails :missing(_, _)
  expect unpack(file, other) fails :different(_, _)
  true
}

test "with a base, a chart comes back from a file that's smaller and needs it, or else is the same" (
  steps: Steps,
  seed: u16,
) {
  (text, base) = sampler(steps, seed, 32, 1)
  _ = check_with_base(text, base)
}

test "so does a large chart, whether or not what's left of it is large" (steps: Steps, seed: u16) {
  (text, base) = sampler(steps, seed, 66, 2)
  _ = check_with_base(text, base, large_cells: [0, 66 * 88][seed % 2])
}

test "a large chart's file is version 3 if few cells are left to code, and otherwise 4" {
  grid = noise(64, 64, 4, 1)
  (text, base) =
    (lettered(grid).render(), base_of(drawn(64, 48, 4, (x, y) => grid.cells[y * 64 + x])))
  (large_cells, version) = each((1025, 3), (1024, 4))
  expect check_with_base(text, base, large_cells) and pack(text, base, large_cells)[3] == version
}

// The first few are smaller than any file of version 2, and the rest have to be compared with one.
test "a corrected large chart is no larger for its base, however many corrections it has" {
  set_time_limit(120s)
  unit = noise(8, 8, 3, 1)
  old_grid = each(noise(64, 64, 3, 2), drawn(64, 64, 3, (x, y) => unit.cells[y % 8 * 8 + x % 8]))
  var grid = copy old_grid
  count = each(0, 20, 90, 110, 300)
  for k in 0..count {
    grid.cells[k * 997 % 4096] = Thread((grid.cells[k * 997 % 4096] + 1) % 3)
  }

  expect check_with_base(lettered(grid).render(), base_of(old_grid), large_cells: 4096)
    or count > 20
}

fn plaid(seed: Int) -> chart.Grid {
  sett = noise(32, 1, 6, seed).cells
  drawn(96, 96, 6, (x, y) => sett[if (x + y) % 4 < 2 { x / 3 } else { y / 3 }])
}

test "a large plaid is packed in version 1, and a base helps it or else changes nothing" {
  set_time_limit(120s)
  text = lettered(plaid(1)).render()
  expect pack(text, large_cells: 0)[3] == 1
  expect check_with_base(text, base_of(plaid(1)), large_cells: 0)
  expect not check_with_base(text, base_of(noise(30, 30, 4, 1)), large_cells: 0)
}

test "large checks whose file is tiny stay in version 2, and a base can still help them" {
  grid = drawn(208, 208, 2, (x, y) => (x + y) % 2)
  text = lettered(grid).render()
  expect weaves.is_woven(canvas_of(grid)) and pack(text, large_cells: 0)[3] == 2
  expect check_with_base(text, base_of(grid), large_cells: 0)
  expect not check_with_base(text, base_of(noise(30, 30, 4, 1)), large_cells: 0)
}

test "a base that has nothing to give changes nothing, however small either chart is" {
  text = lettered(noise(each(1, 30), each(1, 30), 3, 1)).render()
  expect not check_with_base(text, base_of(noise(each(2, 30), 30, 4, 2)))
}

test "a chart's own repeats are kept beside its excerpts, and may copy those" {
  (old_motif, new_motif) = (noise(20, 20, 4, 1), noise(20, 20, 4, 2))
  var grid = drawn(200, 60, 4, (x, y) => old_motif.cells[y % 20 * 20 + x % 20])
  for k in 0..10 { stamp(edit grid, new_motif, 20 * k, 40) }
  (text, base) = (lettered(grid).render(), base_of(old_motif))
  expect check_with_base(text, base)

  // The second could be a repeat, but that would take 45 bits.
  expect explain(pack(text, base), base).lines()[1..] == [
    "96% copied, by 3 rectangles",
    "needs a base of 20 by 20",
    "20 by 20 at row 1 column 1 from base row 1 column 1, upright (42 bits)",
    "20 by 20 at row 21 column 1 from base row 1 column 1, upright (42 bits)",
    "180 by 60 at row 1 column 21 from row 1 column 1, upright (44 bits)",
  ]
}
