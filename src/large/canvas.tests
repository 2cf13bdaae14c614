import sim

// Reads the file both ways. The fast way may leave a chart out only for its number of threads.
fn expect_as_plain(file: [u8], piece_size: Int) {
  fast = if outline(file, 1) is some(rows) { rows.parse(piece_size) } else { none }
  plain = chart.parse(file) catch _ {
    expect fast is none
    return
  }

  expect (fast is none) == (plain.grid.shape.threads > max_threads)
  parsed = fast else return
  expect parsed.canvas.shape == plain.grid.shape and parsed.lettering == plain.lettering
  expect parsed.canvas.cells.map(thread => u16(thread)) == plain.grid.cells

  var text = List<u8>()
  parsed.render(piece_size, piece => text.extend(piece))
  expect text == file
}

fn any_text(width: Int, height: Int, first_symbol: Int, threads: Int) -> Text {
  rows = List.filled_by(height, _ => {
    var row = ""
    for _ in 0..width {
      row.push_char(Char.of(u32(first_symbol + Sim.below(threads))) else panic("not a character"))
    }

    row
  })

  grid = rows.join(sim.one_of(["\n", "\r\n"]))
  "{sim.one_of(["", byte_order_mark])}{grid}{sim.one_of(["", "\r", "\n", "\r\n\nx DMC 321"])}"
}

test "charts are read and written as the plain code does, even with a byte changed" (size: u8) {
  (first_symbol, threads) = sim.one_of([(33, 3), (33, 90), (100, 60), (0x7f0, 40), (0x1f300, 200)])
  width = sim.one_of([1, 5, 63, 64, 65, 130])
  var file = any_text(width, 1 + size % 6, first_symbol, threads).into_bytes()
  expect_as_plain(file, 1 + Int(size))

  file[Sim.below(file.size)] = sim.one_of([u8('\n'), '\r', 'a', 0, 0x80, 0xc3, 0xff])
  expect_as_plain(file, 1 + Int(size))
}

test "line endings and marks in any order are read as the plain code does" (picks: List<u8>) {
  pieces = [".", "×", "\n", "\r", byte_order_mark]
  expect_as_plain(picks.map(pick => pieces[pick % 5]).join(""), 2)
}

test "rows that end in CR LF may have a key after two bare LFs" {
  expect_as_plain("ab\r\nba\n\na DMC 321", 2)
}

test "the limits on threads, in a piece or in all, and on notes" {
  symbols = List.filled_by(each(255, 256), n => "{Char.of(u32(0x100 + n)) else '?'}")
  expect_as_plain(symbols.join(each("", "\n")), 100)
  expect outline("a" + "\n".repeat(max_notes), 1) is not none
  expect outline("a" + "\n".repeat(max_notes + 1), 1) is none
}

test "a chart that's too narrow or too short is left to the plain code" {
  expect outline("ab\nab", 2) is not none
  expect outline(each("ab", "a\nb", "×\n×"), 2) is none
}
