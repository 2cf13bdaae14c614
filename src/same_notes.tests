// Tests leaving out notes that are the same as the base's.
import ./bases { Base }
import ./chart { Chart }
import ./chart_helpers { Steps, base_of, drawn, lettered, noise, notes_of, sampler }
import ./copier { least_large_cells, pack }
import ./file_helpers { unpack }
import ./report { explain }

fn with_notes(base: Base, notes: [u8]) -> Base {
  lettering = chart.Lettering { symbols: base.symbols, notes }
  bases.parse(Chart { grid: base.grid, lettering }.render())
}

// Returns whether the file leaves its notes out.
fn check_same_notes(text: [u8], base: Base, large_cells: Int = least_large_cells) -> Bool {
  (file, usual) = (pack(text, base, large_cells, same_notes: true), pack(text, base, large_cells))
  rekeyed = with_notes(base, "\n\nanother key")
  expect unpack(file, base) == text and unpack(usual, rekeyed) == text
  expect not explain(usual, base).contains("notes")
  if file == usual { return false }

  expect file.size < usual.size
  expect explain(file, base).lines()[3] == "takes its notes from the base"
  expect unpack(file) fails :missing(_, _)
  expect unpack(file, rekeyed) fails :different_notes(_, _)
  true
}

// Naming the base and its notes takes about 35 bytes.
test "with the base's notes, a chart's file is smaller and needs them, or else is the same" (
  steps: Steps,
  seed: u16,
) {
  (rows, base) = sampler(steps, seed, 32, 1)
  notes = notes_of(1 + seed % 60, seed)
  expect check_same_notes(rows + notes, with_notes(base, notes)) or notes.size < 40
}

test "notes are left out of a file of any version, whether or not it copies from the base" {
  (grid, notes) = (noise(64, 64, 4, 1), notes_of(100, 1))
  (base_rows, large_cells, before, after) =
    each((0, 5000, 1, 5), (0, 0, 2, 6), (48, 5000, 3, 5), (48, 1025, 3, 5), (48, 1024, 4, 6))

  old_grid = if base_rows == 0 {
    noise(1, 1, 1, 1)
  } else {
    drawn(64, base_rows, 4, (x, y) => grid.cells[y * 64 + x])
  }

  (text, base) = (lettered(grid).render() + notes, with_notes(base_of(old_grid), notes))
  expect check_same_notes(text, base, large_cells)
  expect pack(text, base, large_cells)[3] == before
  expect pack(text, base, large_cells, same_notes: true)[3] == after
}

test "notes stay in until leaving them out saves a byte" {
  notes = notes_of(50, 1)
  left_out = List.filled_by(notes.size, size => {
    check_same_notes(concat(["xo", notes[..size]]), bases.parse(concat(["o", notes[..size]])))
  })

  expect left_out.is_sorted() and not left_out[20] and left_out[40]
}

test "notes that differ from the base's at all stay in, even if they end with those" {
  notes = notes_of(100, 1)
  own = each(
    List<u8>(),
    notes + ['\n'],
    copy notes[..notes.size - 1],
    concat([notes[..50], [notes[50] ^ 1], notes[51..]]),
    concat(["\r", notes]),
    concat(["\n", notes]),
  )

  text = lettered(noise(64, 64, 2, 1)).render() + own
  expect not check_same_notes(text, bases.parse(concat(["x", notes])), each(0, least_large_cells))
}

test "a chart keeps its own line endings and byte-order mark, and a last stitch that's a CR" {
  notes = concat(["\r", notes_of(100, 1)])
  rows = each("\u{feff}xo\nox", "xo\r\nox", "xo\r\no\r")
  expect check_same_notes(concat([rows, notes]), bases.parse(concat(["xx\noo", notes])))
}
