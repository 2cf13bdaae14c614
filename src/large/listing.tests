import ../chart { Grid }
import ../placement { Orientation, Placement, Point }
import ../chart_helpers { drawn, noise }
import ./helpers { any_repeats, canvas_of }

// Returns the number of bits that the list took.
fn round_trip(grid: Grid, listed: [Repeat]) -> Int {
  var pen = Pen.new()
  write(edit pen, canvas_of(grid), listed)
  counted = pen.bits
  bytes = pen.finish()
  var reader = bits.reader(bytes)
  reread = read(edit reader, grid.shape)
  expect reread.repeats == listed and reader.position == counted
  expect bits_of(canvas_of(grid), listed) == reread.bits

  known = flaws.find(canvas_of(grid), listed)
  var scribe = Scribe { shape: grid.shape }
  for k, repeat in listed {
    var alone = Pen.new()
    scribe.write(edit alone, repeat, known)
    expect alone.bits == reread.bits[k] and alone.bits <= most_bits(repeat, grid.shape)
  }

  reader.position
}

// Those that are listed three times make flaws, which the others may or may not share.
test "any repeats come back, and none takes more bits than it's charged" (seed: u16) {
  grid = noise(70, 9, 2 + seed % 3, seed)
  _ = round_trip(grid, any_repeats(grid, 8).repeat(3) + any_repeats(grid, 20))
}

test "a motif's flaws are paid for once, however its copies are turned" {
  var grid = drawn(160, 100, 4, (_, _) => 0)
  for (x, y) in [(56, 60), (70, 57), (60, 71), (73, 66)] { grid.cells[y * 160 + x] = 1 }
  listed = Orientation.all.map(way => {
    placement =
      Placement.of_squares(Point { x: 20 * Int(way), y: 80 }, way, Point { x: 55, y: 55 }, 20)
    offsets = List.filled_by(400, offset => offset).filter(offset => {
      grid.cells[
        placement.source_of(20 * Int(way) + offset % 20, 80 + offset / 20).index(grid.shape)
      ] == 1
    })

    Repeat { placement, departures: offsets.map(offset => Departure { offset, thread: 0 }) }
  })

  expect round_trip(grid, listed) < listed.sum(repeat => repeat.bits(grid.shape)) - 150
}

test "a cell can't have two departures" {
  var departures: List<Departure> = [Departure { offset: 3, thread: 0 }]
  expect add_departures(edit departures, [Departure { offset: 3, thread: 1 }]) fails :malformed
}
