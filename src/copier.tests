import ./envelope
import ./samples { drawn, lettered, noise, stamp, turned }

type Spot = Int where 0 <= it <= 18
type Way = Int where 0 <= it < 8
type Step = motif(x: Spot, y: Spot, way: Way, shift: Way) | slip(x: Spot, y: Spot, thread: Way)
type Steps = List<Step> where it.size <= 12

test "a chart of overlapping motifs and slips comes back, and is no larger for its repeats" (
  steps: Steps,
  seed: u16,
) {
  motif = noise(14, 11, 3, seed)
  var grid = drawn(32, 44, 8, (_, _) => 0)
  stamp(edit grid, motif, 0, 0)
  for step in steps {
    match step {
      :motif(x, y, way, shift) => stamp(edit grid, turned(motif, way), x, y + 12, shift)
      :slip(x, y, thread) => stamp(edit grid, drawn(1, 1, 8, (_, _) => thread), x + 6, y + 18)
    }
  }

  text = lettered(grid).render()
  file = pack(text)
  expect unpack(file) == text
  expect file.size <= packed.write(chart.parse(text), []).size
}

test "four mirrored quarters take little more room than one" {
  quarter = noise(40, 40, 4, 1)
  whole = drawn(80, 80, 4, (x, y) => quarter.cells[min(y, 79 - y) * 40 + min(x, 79 - x)])
  expect pack(lettered(whole).render()).size < pack(lettered(quarter).render()).size + 30
}

const birds_text: [u8] = embed "../samples/birds.txt"
const birds_file: [u8] = embed "../samples/birds.stc"

// If this fails, files that members already have can't be read. Keep the old format readable.
test "a file from version 1 still unpacks" { expect unpack(birds_file) == birds_text }

test "the sample packs as small as it did" { expect pack(birds_text).size <= birds_file.size }

// This spares the three bytes that hold the chart's size, since a larger chart would only be slow.
// src/packed.tests damages those.
test "a forged file is read or refused, without a panic" (changes: List<(u8, u8)>) {
  var contents = copy envelope.open(birds_file)
  for (at, byte) in changes { contents[3 + at % (contents.size - 3)] = byte }
  _ = unpack(envelope.seal(contents)) catch reason { expect reason == :malformed }
}
