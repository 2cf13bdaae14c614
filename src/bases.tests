import ./chart_helpers { Side, Threads, lettered, noise }

test "line endings, a byte-order mark and notes don't change a base's stitches or their fingerprint" (
  seed: u16,
  is_wide: Bool,
) {
  var saved = lettered(noise(if is_wide { 70 } else { 7 }, 64, 5, seed))
  original = parse(saved.render())
  saved.lettering.has_crlf = seed % 2 == 1
  saved.lettering.has_byte_order_mark = seed % 4 >= 2
  saved.lettering.notes = copy ["", "\n", "\n\nx DMC 321"][seed % 3].bytes
  expect parse(saved.render()) == Base { ..original, notes: saved.lettering.notes }

  plain = chart.parse(saved.render())
  expect original.grid == plain.grid and original.symbols == plain.lettering.symbols
}

test "any other stitch gives another fingerprint" (width: Side, threads: Threads, at: u16) {
  var changed = lettered(noise(width, 400, threads + 1, 1))
  original = parse(changed.render())
  edit cell = changed.grid.cells[at % (width * 400)]
  cell = Thread((cell + 1) % (threads + 1))
  expect parse(changed.render()).fingerprint != original.fingerprint
}

test "so do other symbols, and the same stitches in other rows" {
  expect parse(each("xy\nyx", "ox\nxo", "xoox", "x\no\no\nx")).fingerprint
    != parse("xo\nox").fingerprint
}

test "a base is held to the rules of any chart" {
  expect parse("ab\nabc") fails NotAChart { why: :uneven(2, 3, 2) }
  expect parse("") fails NotAChart { why: :no_stitches }
}

test "threads are matched by their symbols" {
  expect parse("xo.").threads_in(['.', '#', 'x']) == [2, none, 0]
}
