import crc
import ./chart { Thread }
import ./chart_helpers { base_of, drawn, enlarged, lettered, noise, stamp, turned }
import ./envelope
import ./placement { Orientation }
import ./report { explain }
import ./restoring { restore }

fn unpack(file: [u8], base: read Base? = none) -> List<u8> {
  var text = List<u8>()
  restore(file, base).render(piece => text.extend(piece))
  text
}

type Spot = Int where 0 <= it <= 18
type Way = Int where 0 <= it < 8
type Step = motif(x: Spot, y: Spot, way: Way, shift: Way) | slip(x: Spot, y: Spot, thread: Way)
type Steps = List<Step> where it.size <= 12

test "a chart of overlapping motifs and slips comes back, and is no larger for its repeats" (
  steps: Steps,
  seed: u16,
) {
  motif = noise(14, 11, 3, seed)
  var grid = drawn(32, 44, 8, (_, _) => 0)
  stamp(edit grid, motif, 0, 0)
  for step in steps {
    match step {
      :motif(x, y, way, shift) => stamp(edit grid, turned(motif, way), x, y + 12, shift)
      :slip(x, y, thread) => stamp(edit grid, drawn(1, 1, 8, (_, _) => thread), x + 6, y + 18)
    }
  }

  text = lettered(grid).render()
  file = pack(text)
  expect unpack(file) == text
  expect file.size <= packed.write(chart.parse(text), []).size
}

test "four mirrored quarters take little more room than one" {
  quarter = noise(40, 40, 4, 1)
  whole = drawn(80, 80, 4, (x, y) => quarter.cells[min(y, 79 - y) * 40 + min(x, 79 - x)])
  expect pack(lettered(whole).render()).size < pack(lettered(quarter).render()).size + 30
}

test "a large chart of motifs and slips comes back, and is no larger for its repeats" (
  steps: Steps,
  seed: u16,
) {
  motif = noise(26, 22, 3, seed)
  var grid = drawn(64, 90, 8, (_, _) => 0)
  stamp(edit grid, motif, 0, 0)
  for step in steps {
    match step {
      :motif(x, y, way, shift) => stamp(edit grid, turned(motif, way), 2 * x, 2 * y + 24, shift)
      :slip(x, y, thread) => stamp(edit grid, drawn(1, 1, 8, (_, _) => thread), 3 * x, 4 * y)
    }
  }

  text = lettered(grid).render()
  file = pack(text, large_cells: 0)
  expect file[3] == 2 and unpack(file) == text
  expect explain(file).starts_with("64 by 90 stitches")
  large = canvas.outline(text, 64)?.parse() else panic("it's a chart")
  expect file.size <= format.write_smaller(large, [], format.Baseline(large.canvas, 0)).size
}

test "a patchwork of turned blocks and slips comes back, in either version" (
  steps: Steps,
  seed: u16,
) {
  block = enlarged(noise(6, 5, 8, seed), 4)
  var grid = drawn(64, 90, 8, (_, _) => 0)
  stamp(edit grid, block, 0, 0)
  for step in steps {
    match step {
      :motif(x, y, way, shift) => stamp(edit grid, turned(block, way), 2 * x, 2 * y + 24, shift)
      :slip(x, y, thread) => stamp(edit grid, drawn(1, 1, 8, (_, _) => thread), 3 * x, 4 * y)
    }
  }

  text = lettered(grid).render()
  expect unpack(pack(text, large_cells: [0, least_large_cells][seed % 2])) == text
}

test "a chart that's small, narrow or in very many threads is packed as version 1" {
  expect pack(lettered(noise(64, 64, 2, 1)).render())[3] == 1
  grid = each(noise(63, 64, 2, 1), noise(64, 63, 2, 1), noise(64, 64, 256, 1))
  expect pack(lettered(grid).render(), large_cells: 0)[3] == 1
}

test "a large chart with a wrong row is refused, with the line" {
  row = "x".repeat(64) + "\n"
  expect pack(row.repeat(64) + "x" + row, large_cells: 0) fails :uneven(65, 65, 64)
}

test "the check before writing notices a text that differs anywhere" {
  expect unpacks_to(pack("ab\nba\n"), "ab\nba\n")
  expect not unpacks_to(pack("ab\nba\n"), each("", "ab\nba", "ab\nbb\n", "ab\nba\n\n"))
}

// Its text is written in two pieces.
test "so does the check of a large chart" {
  set_time_limit(120s)
  text = lettered(drawn(400, 400, 2, (x, y) => Int(x == y))).render()
  file = pack(text, large_cells: 0)
  expect unpacks_to(file, text)
  expect not unpacks_to(file, text + ['\n']) and not unpacks_to(file, text[..text.size - 1])

  var changed = copy text
  changed[each(0, text.size / 2, text.size - 1)] ^= 1
  expect not unpacks_to(file, changed)
}

const birds_text: [u8] = embed "../samples/birds.txt"
const birds_file: [u8] = embed "../samples/birds.stc"

// If this fails, files that members already have can't be read. Keep the old format readable.
test "a file from version 1 still unpacks" { expect unpack(birds_file) == birds_text }

const quilt_file: [u8] = embed "../samples/quilt.stc"

// This is block_quilt(600, 1, 12, 40) of test/cooperative.py, whose text is too large to keep here.
test "a file from version 2 still unpacks" {
  set_time_limit(120s)
  text = unpack(quilt_file)
  expect text.size == 360_733 and crc.crc32(0, text) == 0xb9bd_adcd
}

const sample_files = embed "../samples/"

fn sample(name: Str) -> [u8] {
  sample_files.first_where(((other, _)) => other == name)?.1 else panic("there's no such sample")
}

// samples/draw.py draws these charts. Each has the size and the checksum of its text.
test "so do files of each version with every kind of chart" {
  set_time_limit(120s)
  (name, size, checksum) = each(
    ("v1-large.stc", 262_656, 0xaf6f_40fa),
    ("v1-many-threads.stc", 6_637, 0x5c4c_8e87),
    ("v1-one-stitch.stc", 1, 0x8cdc_1683),
    ("v1-ribbon.stc", 1_200, 0x962d_977d),
    ("v1-slips.stc", 67_860, 0xffbd_8152),
    ("v2-bands.stc", 619_649, 0x8d09_2314),
    ("v2-blank.stc", 262_656, 0xeec3_644e),
    ("v2-most-threads.stc", 676_194, 0x3c62_8ef8),
    ("v2-picture.stc", 263_682, 0x3135_f11f),
    ("v2-slips.stc", 281_430, 0x3d44_d472),
    ("v2-wallpaper.stc", 270_920, 0x21ea_3ad0),
  )

  expect sample(name)[3] == name[1] - '0'
  text = unpack(sample(name))
  expect text.size == size and crc.crc32(0, text) == checksum
}

test "so do files of each version that needs a base" {
  set_time_limit(120s)
  (name, base_name, size, checksum) = each(
    ("v3-runner.stc", "v1-base-sampler.stc", 28_875, 0x0466_786a),
    ("v4-slips.stc", "v2-slips.stc", 644084, 0xd67b9b80),
  )

  expect sample(name)[3] == name[1] - '0'
  text = unpack(sample(name), bases.parse(unpack(sample(base_name))))
  expect text.size == size and crc.crc32(0, text) == checksum
}

test "each version's samples have swaps and departures in every orientation" {
  set_time_limit(120s)
  listed = match restore(sample(each("v1-slips.stc", "v2-slips.stc"))) {
    :small(contents) => contents.repeats
    :large(contents) => contents.repeats
  }

  for way in Orientation.all {
    turned_so = listed.filter(repeat => repeat.placement.orientation == way)
    expect turned_so.any(repeat => not repeat.swaps.is_empty())
    expect turned_so.any(repeat => not repeat.departures.is_empty())
  }
}

test "the fast code packs the sample too, with a few hundred bytes of overhead" {
  file = pack(birds_text, large_cells: 0)
  expect file[3] == 2 and unpack(file) == birds_text
  expect file.size < birds_file.size + 400
}

test "the sample packs as small as it did" { expect pack(birds_text).size <= birds_file.size }

// This spares the three bytes that hold the chart's size, since a larger chart would only be slow.
// src/packed.tests damages those.
test "a forged file is read or refused, without a panic" (changes: List<(u8, u8)>) {
  var contents = copy envelope.open(birds_file)
  for (at, byte) in changes { contents[3 + at % (contents.size - 3)] = byte }
  _ = unpack(envelope.seal(contents)) catch reason { expect reason is Unreadable(:malformed) }
}

test "a file of either version is refused if it's cut short, or has a byte added or changed" {
  file = each(birds_file, sample("v2-wallpaper.stc"))
  for at in 0..file.size {
    var changed = copy file
    changed[at] ^= 3  // This also turns each version into the other.
    for damaged in [changed, copy file[..at], concat([file[..at + 1], file[at..]])] {
      expect restore(damaged) fails :not_packed | :damaged
    }
  }
}

// By FORMAT.md, the wallpaper's first takes 1 + 11 + 4 + 3 + 15 + 15 + 1 + 1 + 1 bits, since it
// begins nearby. Its second takes 1 + 19 + 13 + 3 + 5 + 15 + 1 + 1 + 1.
test "explain gives the bits that the file spends on each rectangle, in either version" {
  expect explain(sample("v2-wallpaper.stc")).lines()[2..] == [
    "507 by 520 at row 1 column 14 from row 1 column 1, upright (52 bits)",
    "16 by 507 at row 14 column 1 from row 1 column 1, upright (59 bits)",
  ]
  expect explain(sample("birds.stc")).lines()[3]
    == "7 by 50 at row 8 column 1 from row 1 column 17, turned left, o to . (50 bits)"
}

// Each step draws a motif that the base has, or one that it hasn't, or a slip.
fn sampler(steps: Steps, seed: Int, width: Int, scale: Int) -> (List<u8>, Base) {
  motifs = [seed, seed + 1].map(number => noise(14 * scale, 11 * scale, 3, number))
  var old_grid = noise(17 * scale, 13 * scale, 2, 0)
  var grid = drawn(width, 44 * scale, 8, (_, _) => 0)
  stamp(edit old_grid, motifs[0], 2, 1)
  for k, step in steps {
    match step {
      :motif(x, y, way, shift) =>
        stamp(edit grid, turned(motifs[k % 3 / 2], way), scale * x, scale * (y + k), shift)
      :slip(x, y, thread) => stamp(edit grid, drawn(1, 1, 8, (_, _) => thread), x + 6, y + 18)
    }
  }

  (lettered(grid).render(), bases.parse(lettered(old_grid).render()))
}

// Returns whether the file needs its base.
fn check_with_base(text: [u8], base: Base, large_cells: Int = least_large_cells) -> Bool {
  (file, alone) = (pack(text, base, large_cells), pack(text, none, large_cells))
  expect unpack(file, base) == text

  var strayed = chart.Chart {
    grid: base.grid,
    lettering: chart.Lettering { symbols: base.symbols },
  }

  strayed.grid.cells[0] ^= 1
  other = bases.parse(strayed.render())
  if file == alone {
    expect unpack(file, other) == text and explain(file, other) == explain(file)
    return false
  }

  expect file.size < alone.size
  expect unpack(file) fails :missing(_, _)
  expect unpack(file, other) fails :different(_, _)
  true
}

test "with a base, a chart comes back from a file that's smaller and needs it, or else is the same" (
  steps: Steps,
  seed: u16,
) {
  (text, base) = sampler(steps, seed, 32, 1)
  _ = check_with_base(text, base)
}

test "so does a large chart, whether or not what's left of it is large" (steps: Steps, seed: u16) {
  (text, base) = sampler(steps, seed, 66, 2)
  _ = check_with_base(text, base, large_cells: [0, 66 * 88][seed % 2])
}

test "a large chart's file is version 3 if few cells are left to code, and otherwise 4" {
  grid = noise(64, 64, 4, 1)
  (text, base) =
    (lettered(grid).render(), base_of(drawn(64, 48, 4, (x, y) => grid.cells[y * 64 + x])))
  (large_cells, version) = each((1025, 3), (1024, 4))
  expect check_with_base(text, base, large_cells) and pack(text, base, large_cells)[3] == version
}

// The first few are smaller than any file of version 2, and the rest have to be compared with one.
test "a corrected large chart is no larger for its base, however many corrections it has" {
  set_time_limit(120s)
  unit = noise(8, 8, 3, 1)
  old_grid = each(noise(64, 64, 3, 2), drawn(64, 64, 3, (x, y) => unit.cells[y % 8 * 8 + x % 8]))
  var grid = copy old_grid
  count = each(0, 20, 90, 110, 300)
  for k in 0..count {
    grid.cells[k * 997 % 4096] = Thread((grid.cells[k * 997 % 4096] + 1) % 3)
  }

  expect check_with_base(lettered(grid).render(), base_of(old_grid), large_cells: 4096)
    or count > 20
}

fn plaid(seed: Int) -> chart.Grid {
  sett = noise(32, 1, 6, seed).cells
  drawn(96, 96, 6, (x, y) => sett[if (x + y) % 4 < 2 { x / 3 } else { y / 3 }])
}

test "a large plaid is packed in version 1, and a base helps it or else changes nothing" {
  set_time_limit(120s)
  text = lettered(plaid(1)).render()
  expect pack(text, large_cells: 0)[3] == 1
  expect check_with_base(text, base_of(plaid(1)), large_cells: 0)
  expect not check_with_base(text, base_of(noise(30, 30, 4, 1)), large_cells: 0)
}

test "a base that has nothing to give changes nothing, however small either chart is" {
  text = lettered(noise(each(1, 30), each(1, 30), 3, 1)).render()
  expect not check_with_base(text, base_of(noise(each(2, 30), 30, 4, 2)))
}

test "a chart's own repeats are kept beside its excerpts, and may copy those" {
  (old_motif, new_motif) = (noise(20, 20, 4, 1), noise(20, 20, 4, 2))
  var grid = drawn(200, 60, 4, (x, y) => old_motif.cells[y % 20 * 20 + x % 20])
  for k in 0..10 { stamp(edit grid, new_motif, 20 * k, 40) }
  (text, base) = (lettered(grid).render(), base_of(old_motif))
  expect check_with_base(text, base)

  // The second could be a repeat, but that would take 45 bits.
  expect explain(pack(text, base), base).lines()[1..] == [
    "96% copied, by 3 rectangles",
    "needs a base of 20 by 20",
    "20 by 20 at row 1 column 1 from base row 1 column 1, upright (42 bits)",
    "20 by 20 at row 21 column 1 from base row 1 column 1, upright (42 bits)",
    "180 by 60 at row 1 column 21 from row 1 column 1, upright (44 bits)",
  ]
}

test "a file that needs a base is refused as damaged if it is, whatever base is given" {
  grid = noise(20, 20, 4, 1)
  base = base_of(grid)
  file = pack(lettered(grid).render(), base)
  other = bases.parse("x")
  for at in 3..file.size {
    var changed = copy file
    changed[at] ^= 2  // This also turns version 3 into 1.
    for damaged in [changed, copy file[..at]] {
      expect restore(damaged) fails :damaged
      expect restore(damaged, base) fails :damaged
      expect restore(damaged, other) fails :damaged
    }
  }
}

// Random bytes can't be coded in less than their size.
fn notes_of(size: Int, seed: Int) -> List<u8> {
  concat(["\n\n", noise(size, 1, 256, seed).cells.map(byte => u8(byte))])
}

fn with_notes(base: Base, notes: [u8]) -> Base {
  lettering = chart.Lettering { symbols: base.symbols, notes }
  bases.parse(Chart { grid: base.grid, lettering }.render())
}

// Returns whether the file leaves its notes out.
fn check_same_notes(text: [u8], base: Base, large_cells: Int = least_large_cells) -> Bool {
  (file, usual) = (pack(text, base, large_cells, same_notes: true), pack(text, base, large_cells))
  rekeyed = with_notes(base, "\n\nanother key")
  expect unpack(file, base) == text and unpack(usual, rekeyed) == text
  expect not explain(usual, base).contains("notes")
  if file == usual { return false }

  expect file.size < usual.size
  expect explain(file, base).lines()[3] == "takes its notes from the base"
  expect unpack(file) fails :missing(_, _)
  expect unpack(file, rekeyed) fails :different_notes(_, _)
  true
}

// Naming the base and its notes takes about 35 bytes.
test "with the base's notes, a chart's file is smaller and needs them, or else is the same" (
  steps: Steps,
  seed: u16,
) {
  (rows, base) = sampler(steps, seed, 32, 1)
  notes = notes_of(1 + seed % 60, seed)
  expect check_same_notes(rows + notes, with_notes(base, notes)) or notes.size < 40
}

test "notes are left out of a file of any version, whether or not it copies from the base" {
  (grid, notes) = (noise(64, 64, 4, 1), notes_of(100, 1))
  (base_rows, large_cells, before, after) =
    each((0, 5000, 1, 5), (0, 0, 2, 6), (48, 5000, 3, 5), (48, 1025, 3, 5), (48, 1024, 4, 6))

  old_grid = if base_rows == 0 {
    noise(1, 1, 1, 1)
  } else {
    drawn(64, base_rows, 4, (x, y) => grid.cells[y * 64 + x])
  }

  (text, base) = (lettered(grid).render() + notes, with_notes(base_of(old_grid), notes))
  expect check_same_notes(text, base, large_cells)
  expect pack(text, base, large_cells)[3] == before
  expect pack(text, base, large_cells, same_notes: true)[3] == after
}

test "notes stay in until leaving them out saves a byte" {
  notes = notes_of(50, 1)
  left_out = List.filled_by(notes.size, size => {
    check_same_notes(concat(["xo", notes[..size]]), bases.parse(concat(["o", notes[..size]])))
  })

  expect left_out.is_sorted() and not left_out[20] and left_out[40]
}

test "notes that differ from the base's at all stay in, even if they end with those" {
  notes = notes_of(100, 1)
  own = each(
    List<u8>(),
    notes + ['\n'],
    copy notes[..notes.size - 1],
    concat([notes[..50], [notes[50] ^ 1], notes[51..]]),
    concat(["\r", notes]),
    concat(["\n", notes]),
  )

  text = lettered(noise(64, 64, 2, 1)).render() + own
  expect not check_same_notes(text, bases.parse(concat(["x", notes])), each(0, least_large_cells))
}

test "a chart keeps its own line endings and byte-order mark, and a last stitch that's a CR" {
  notes = concat(["\r", notes_of(100, 1)])
  rows = each("\u{feff}xo\nox", "xo\r\nox", "xo\r\no\r")
  expect check_same_notes(concat([rows, notes]), bases.parse(concat(["xx\noo", notes])))
}

test "a file that leaves its notes out is refused as damaged if it is, whatever base is given" {
  text = concat(["xo", notes_of(100, 1)])
  base = bases.parse(text)
  file = pack(text, base, same_notes: true)
  given: Base? = each(none, base, bases.parse("xo"))
  for at in 3..file.size {
    var changed = copy file
    changed[at] ^= 6  // This also turns version 5 into 3.
    for damaged in [changed, copy file[..at]] { expect restore(damaged, given) fails :damaged }
  }
}
