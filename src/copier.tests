// Tests packing a chart by itself. Bases, notes, damage and old files each have their own tests.
import ./chart
import ./chart_helpers { Steps, drawn, enlarged, lettered, noise, stamp, turned }
import ./file_helpers { birds_file, birds_text, unpack }
import ./large/canvas
import ./report { explain }

test "a chart of overlapping motifs and slips comes back, and is no larger for its repeats" (
  steps: Steps,
  seed: u16,
) {
  motif = noise(14, 11, 3, seed)
  var grid = drawn(32, 44, 8, (_, _) => 0)
  stamp(edit grid, motif, 0, 0)
  for step in steps {
    match step {
      :motif(x, y, way, shift) => stamp(edit grid, turned(motif, way), x, y + 12, shift)
      :slip(x, y, thread) => stamp(edit grid, drawn(1, 1, 8, (_, _) => thread), x + 6, y + 18)
    }
  }

  text = lettered(grid).render()
  file = pack(text)
  expect unpack(file) == text
  expect file.size <= packed.write(chart.parse(text), []).size
}

test "four mirrored quarters take little more room than one" {
  quarter = noise(40, 40, 4, 1)
  whole = drawn(80, 80, 4, (x, y) => quarter.cells[min(y, 79 - y) * 40 + min(x, 79 - x)])
  expect pack(lettered(whole).render()).size < pack(lettered(quarter).render()).size + 30
}

test "a large chart of motifs and slips comes back, and is no larger for its repeats" (
  steps: Steps,
  seed: u16,
) {
  motif = noise(26, 22, 3, seed)
  var grid = drawn(64, 90, 8, (_, _) => 0)
  stamp(edit grid, motif, 0, 0)
  for step in steps {
    match step {
      :motif(x, y, way, shift) => stamp(edit grid, turned(motif, way), 2 * x, 2 * y + 24, shift)
      :slip(x, y, thread) => stamp(edit grid, drawn(1, 1, 8, (_, _) => thread), 3 * x, 4 * y)
    }
  }

  text = lettered(grid).render()
  file = pack(text, large_cells: 0)
  expect file[3] == 2 and unpack(file) == text
  expect explain(file).starts_with("64 by 90 stitches")
  large = canvas.outline(text)?.parse() else panic("it's a chart")
  expect file.size <= format.write_smaller(large, [], format.Baseline(large.canvas, 0)).size
}

test "a patchwork of turned blocks and slips comes back, as a small chart or a large one" (
  steps: Steps,
  seed: u16,
) {
  block = enlarged(noise(6, 5, 8, seed), 4)
  var grid = drawn(64, 90, 8, (_, _) => 0)
  stamp(edit grid, block, 0, 0)
  for step in steps {
    match step {
      :motif(x, y, way, shift) => stamp(edit grid, turned(block, way), 2 * x, 2 * y + 24, shift)
      :slip(x, y, thread) => stamp(edit grid, drawn(1, 1, 8, (_, _) => thread), 3 * x, 4 * y)
    }
  }

  text = lettered(grid).render()
  expect unpack(pack(text, large_cells: [0, least_large_cells][seed % 2])) == text
}

test "a chart that's small, narrow or in very many threads is packed as version 1" {
  expect pack(lettered(noise(64, 64, 2, 1)).render())[3] == 1
  grid = each(noise(63, 64, 2, 1), noise(64, 63, 2, 1), noise(64, 64, 256, 1))
  expect pack(lettered(grid).render(), large_cells: 0)[3] == 1
}

test "a large chart with a wrong row is refused, with the line" {
  row = "x".repeat(64) + "\n"
  expect pack(row.repeat(64) + "x" + row, large_cells: 0) fails :uneven(65, 65, 64)
}

test "the check before writing notices a text that differs anywhere" {
  expect unpacks_to(pack("ab\nba\n"), "ab\nba\n")
  expect not unpacks_to(pack("ab\nba\n"), each("", "ab\nba", "ab\nbb\n", "ab\nba\n\n"))
}

// Its text is written in two pieces.
test "so does the check of a large chart" {
  set_time_limit(120s)
  text = lettered(drawn(400, 400, 2, (x, y) => Int(x == y))).render()
  file = pack(text, large_cells: 0)
  expect unpacks_to(file, text)
  expect not unpacks_to(file, text + ['\n']) and not unpacks_to(file, text[..text.size - 1])

  var changed = copy text
  changed[each(0, text.size / 2, text.size - 1)] ^= 1
  expect not unpacks_to(file, changed)
}

test "the fast code packs the sample too, with a few hundred bytes of overhead" {
  file = pack(birds_text, large_cells: 0)
  expect file[3] == 2 and unpack(file) == birds_text
  expect file.size < birds_file.size + 400
}

test "the sample packs as small as it did" { expect pack(birds_text).size <= birds_file.size }
