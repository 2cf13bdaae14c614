import ./samples { Side, Threads, lettered, noise }

test "a chart comes back" (
  width: Side,
  height: Side,
  threads: Threads,
  seed: u16,
  notes: List<u8>,
) {
  var original = lettered(noise(width, height, threads, seed))
  original.lettering.notes = notes
  original.lettering.has_crlf = seed % 2 == 1
  original.lettering.has_byte_order_mark = seed % 4 >= 2
  expect read(write(original)) == original
}

test "a chart with the most threads comes back" {
  original = lettered(noise(20, 20, max_threads, 1))
  expect read(write(original)) == original
}

test "a header can't ask for more cells than a chart may have" {
  var writer = Writer.new()
  put_varying(edit writer, 8192, length_scale)
  put_varying(edit writer, 8191, length_scale)
  writer.put(0xffff_ffff, 32)
  expect read(envelope.seal(writer.finish())) fails :malformed
}

test "bytes after the last stitch are refused" {
  file = write(lettered(noise(5, 5, 3, 1)))
  expect read(envelope.seal(concat([envelope.open(file), [0]]))) fails :malformed
}
