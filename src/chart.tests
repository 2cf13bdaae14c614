test "threads are numbered as they appear, and the notes are kept" {
  chart = parse("×.×\n.o.\n\n× DMC 321\n")
  expect chart.grid.shape == Shape { width: 3, height: 2, threads: 3 }
  expect chart.grid.cells == [0, 1, 0, 1, 2, 1]
  expect chart.lettering.symbols == ['×', '.', 'o']
  expect chart.lettering.notes == "\n\n× DMC 321\n".bytes
}

test "a file is written again byte for byte" {
  file =
    each("a", "a\n", "a\r", "ab\r\nba\r\n", "\u{feff}ab\nba", "a\r\nb\n\r\nkey", "  \n #\n\n\n")
  expect parse(file).render() == file.bytes
}

table Piece | bytes: Str {
  dot       | "."
  cross     | "×"
  lf        | "\n"
  cr        | "\r"
  mark      | "\u{feff}"
}

test "any file that's accepted is written again byte for byte" (pieces: List<Piece>) {
  file = pieces.map(piece => piece.bytes).join("")
  chart = parse(file) catch _ { return }
  expect chart.render() == file.bytes
}

test "a file that isn't a chart is refused, with the line" {
  expect parse("") fails :no_stitches
  expect parse("\nab") fails :no_stitches
  expect parse("ab\nab\nabc\n") fails :uneven(3, 3, 2)
  expect parse(['a', '\n', 0xff]) fails :not_utf8(2)
  expect parse("a\nb\r\nc") fails :mixed_line_endings(2)
  expect parse("a\r\nb\nc") fails :mixed_line_endings(2)
}

test "the limits on symbols and notes" {
  var row = ""
  for n in 0..max_threads {
    row.push_char(Char.of(u32(0x10000 + n)) else panic("not a character"))
  }

  expect parse(row).grid.shape.threads == max_threads
  expect parse(row + "a") fails :too_many_symbols

  expect parse("a" + "\n".repeat(max_notes)).lettering.notes.size == max_notes
  expect parse("a" + "\n".repeat(max_notes + 1)) fails :notes_too_long
}
