import ../packed
import ../plan { price_for }
import ../chart_helpers { base_of, drawn, enlarged, lettered, motley_noise, noise, stamp, turned }

// It also checks that the excerpts give exactly the chart's stitches.
fn search(grid: Grid, old_grid: Grid, design: Design = :motifs) -> Found {
  (chart, base) = (lettered(grid), base_of(old_grid))
  var prices = List<Price>()
  _ = packed.write_watching(chart, [], watch: cost => prices.push(price_for(cost)))
  found = match design {
    :motifs => find(chart, prices, base)
    :patchwork => find_patchwork(chart, prices, base)
  }

  expect packed.read(packed.write(chart, [], excerpts.Excerpts(base, found.copies)), base).chart
    == chart
  found
}

fn targets(grid: Grid, old_grid: Grid) -> List<Rectangle> {
  search(grid, old_grid).copies.map(excerpt => excerpt.placement.target)
}

test "a motif of the base is found however it's turned, colored and placed, motley or not" (
  way: u8,
  nudge: u8,
  seed: u16,
  is_motley: Bool,
) {
  motif = if is_motley { motley_noise(17, 13, 5, seed) } else { noise(17, 13, 3, seed) }
  again = turned(motif, way % 8)
  (left, top) = (nudge % 5, nudge / 5 % 5)
  var base = noise(30, 20, 5, Int(seed) + 1), grid = noise(22, 24, 7, Int(seed) + 2)
  stamp(edit base, motif, 12, 6)
  stamp(edit grid, again, left, top, way / 8)

  [target] = targets(grid, base) else panic("expected just one excerpt")
  expect target.left <= left and left + again.shape.width <= target.right
  expect target.top <= top and top + again.shape.height <= target.bottom
}

test "a motif is found in a base that's large enough to be looked at coarsely" {
  set_time_limit(120s)
  motif = noise(12, 12, 3, 1)
  var base = drawn(512, 512, 4, (_, _) => 3)
  stamp(edit base, motif, 497, 499)
  expect targets(turned(motif, each(0, 5)), base) == [Rectangle.whole(motif.shape)]
}

test "a corrected chart is one excerpt, even if it's a narrow ribbon or all wallpaper" {
  unit = noise(7, 7, 4, 1)
  base = each(
    noise(3, 200, 4, 1),
    noise(400, 1, 4, 1),
    drawn(90, 90, 4, (x, y) => unit.cells[y % 7 * 7 + x % 7]),
  )
  var grid = copy base
  for at in [50, 333] { grid.cells[at] ^= 1 }
  [excerpt] = search(grid, base).copies else panic("expected just one excerpt")
  expect excerpt.placement.target.area() > grid.cells.size * 9 / 10 and excerpt.departures.size == 2
}

test "a turned quilt is one excerpt, though each of its blocks is in the base many times" {
  set_time_limit(120s)
  (blocks, picks) = (noise(10, 30, 3, 1), noise(14, 14, 3, 2))
  base = drawn(
    140,
    140,
    3,
    (x, y) => blocks.cells[picks.cells[y / 10 * 14 + x / 10] * 100 + y % 10 * 10 + x % 10],
  )
  expect targets(turned(base, each(1, 6)), base) == [Rectangle.whole(base.shape)]
}

test "a block is copied from the place that has its colors and its slips" {
  set_time_limit(120s)
  block = noise(24, 24, 3, 1)
  var base = drawn(30 * 12, 24, 4, (_, _) => 3)
  for k in 0..12 {
    stamp(edit base, block, 30 * k, 0, k % 2)
    base.cells[(2 + k) * 360 + 30 * k + 20] ^= 2
  }

  wanted = each(0..12)
  grid = turned(drawn(24, 24, 4, (x, y) => base.cells[y * 360 + 30 * wanted + x]), 5)
  [excerpt] = search(grid, base).copies else panic("expected just one excerpt")
  expect excerpt.swaps == [] and excerpt.departures == [] and excerpt.placement.target.area() == 576
}

test "there's nothing to copy from other noise, or in plain ground" {
  threads = each(1, 2, 16)
  expect targets(noise(40, 40, threads, 1), noise(50, 50, threads, 2)) == []
}

// Every square here has hundreds of lookalikes in the base, and none of them leads far.
test "the work stays in step with the two charts' sizes" {
  set_time_limit(120s)
  tiles = noise(2, 4, 2, 2)
  [grid, base] = [1, 2].map(seed => {
    picks = noise(120, 120, 2, seed)
    drawn(
      240,
      240,
      2,
      (x, y) => tiles.cells[picks.cells[y / 2 * 120 + x / 2] * 4 + y % 2 * 2 + x % 2],
    )
  }) else panic("there are two")

  expect 1 << 22 < search(grid, base).work < (1 << 22) + 70 * grid.cells.size
}

test "a piece of a patchwork is one excerpt, however it's turned, colored and cut" {
  set_time_limit(120s)
  patch = each(2, 4, 8)
  base = enlarged(noise(14, 14, 6, patch), patch)
  piece = drawn(12 * patch, 11 * patch, 6, (x, y) => {
    (base.cells[(y + 3) * base.shape.width + x + 1] + 1) % 6
  })

  grid = turned(piece, each(0..8))
  [excerpt] = search(grid, base, :patchwork).copies else panic("expected just one excerpt")
  expect excerpt.placement.target == Rectangle.whole(grid.shape)
}

// Checks in two threads, one in eight of which is astray, so each junction has many lookalikes.
fn flawed_checks(count: Int, seed: Int) -> Grid {
  flaws = noise(count, count, 8, seed)
  enlarged(drawn(count, count, 2, (x, y) => (x + y + Int(flaws.cells[y * count + x] == 0)) % 2), 2)
}

test "the work stays in step with the two charts' sizes in patchwork too" {
  set_time_limit(120s)
  grid = flawed_checks(120, 1)
  expect 1 << 22
    < search(grid, flawed_checks(120, 2), :patchwork).work
    < (1 << 22) + 20 * grid.cells.size

  // With no prices, nothing is ever covered.
  prices = List.filled(grid.cells.size, Price(0))
  expect 1 << 22
    < find_patchwork(lettered(grid), prices, none).work
    < (1 << 22) + 20 * grid.cells.size
}
