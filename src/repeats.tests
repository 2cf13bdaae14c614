import ./fields { Pen }

const shape = Shape { width: 6, height: 4, threads: 5 }

// Copies the left half of the bottom two rows onto their right half.
const mirror = Repeat {
  placement: Placement(Rectangle.at(Point { x: 3, y: 2 }, 3, 2), :mirrored, Point { x: 2, y: 2 }),
  swaps: [Swap { from: 1, to: 4 }, Swap { from: 3, to: 1 }],
  departures: [Departure { offset: 1, thread: 0 }, Departure { offset: 5, thread: 3 }],
}

fn reread(repeat: Repeat) -> Repeat {
  var pen = Pen.new()
  repeat.write(edit pen, shape)
  bytes = pen.finish()
  var reader = bits.reader(bytes)
  result = read(edit reader, shape)
  expect reader.position == repeat.bits(shape)
  result
}

test "a description comes back, and takes just the bits that it's charged" {
  expect reread(mirror) == mirror

  // 5 and 4 bits for the two positions, 3 for the orientation, 5 for each length, and 1 per count.
  expect Repeat { placement: mirror.placement }.bits(shape) == 24
}

test "a description that a decoder couldn't follow is refused" {
  target = mirror.placement.target
  reads_ahead = Placement(target, :turned_left, Point { x: 2, y: 2 })
  expect reread(Repeat { placement: reads_ahead }) fails :malformed
  too_wide = Placement(Rectangle { ..target, right: 7 }, :upright, Point { x: 0, y: 0 })
  expect reread(Repeat { placement: too_wide }) fails :malformed

  expect reread(Repeat { ..mirror, swaps: mirror.swaps.reversed() }) fails :malformed
  expect reread(Repeat { ..mirror, swaps: [Swap { from: 0, to: 5 }] }) fails :malformed
  expect reread(Repeat {
    ..mirror,
    departures: [Departure { offset: 6, thread: 0 }],
  }) fails :malformed
}

test "stitching swaps the threads, and keeps the departures" {
  var known = List.filled(12, Thread(0))
  known.extend([1, 2, 3])
  mirror.stitch(edit known, shape, Point { x: 3, y: 2 }, 3)
  known.extend([2, 2, 1])
  mirror.stitch(edit known, shape, Point { x: 3, y: 3 }, 1)
  mirror.stitch(edit known, shape, Point { x: 4, y: 3 }, 2)
  expect known[12..] == [1, 2, 3, 1, 0, 4, 2, 2, 1, 4, 2, 3]
}

test "a copy can read its own earlier cells" {
  target = Rectangle.at(Point { x: 2, y: 0 }, 4, 1)
  border = Repeat { placement: Placement(target, :upright, Point { x: 0, y: 0 }) }
  var known: List<Thread> = [1, 2]
  border.stitch(edit known, shape, target.corner(), 4)
  expect known == [1, 2, 1, 2, 1, 2]
}
