import sim
import ../chart { Shape }
import ../chart_helpers { noise }
import ./helpers { any_repeats, canvas_of, uncovered_cells }

// Fills in the cells in reading order, as version 1 does. Returns none if two repeats give one cell
// different threads.
fn plain_paste(repeats: [Repeat], shape: Shape, take cells: List<u8>) -> List<u8>? {
  for at in 0..shape.area() {
    cell = Point.of_index(at, shape)
    threads = repeats.filter(repeat => repeat.placement.target.has(cell)).map(repeat => {
      target = repeat.placement.target
      offset = (cell.y - target.top) * target.width() + cell.x - target.left
      from = u16(cells[repeat.placement.source_of(cell.x, cell.y).index(shape)])
      swapped = repeat.swaps.first_where(swap => swap.from == from)?.to else from
      repeat.departures.first_where(departure => departure.offset == offset)?.thread else swapped
    })

    if threads.min() != threads.max() { return none }
    if threads.first() is some(thread) { cells[at] = u8(thread) }
  }

  cells
}

test "repeats give what reading order would, and are refused just if they disagree" (seed: u16) {
  grid = noise(19, 30, [2, 5, 200][seed % 3], seed)
  var repeats = any_repeats(grid, 2 + seed % 16)
  for edit repeat in repeats {
    if repeat.departures.is_empty() or Sim.below(3) > 0 { continue }
    repeat.departures.remove(Sim.below(repeat.departures.size))
  }

  var canvas = canvas_of(grid)
  canvas.cells = uncovered_cells(canvas, repeats)
  plain = plain_paste(repeats, grid.shape, canvas.cells)
  pasting.paste_all(repeats, grid.shape, edit canvas.cells[..])
  expect all_agree(repeats, canvas) == (plain is not none)
  if plain is some(cells) { expect canvas.cells == cells }
}

test "one wrong stitch is noticed anywhere in a rectangle" (seed: u16) {
  grid = noise(19, 30, [2, 5, 200][seed % 3], seed)
  for repeat in any_repeats(grid, 8) {
    var canvas = canvas_of(grid)
    expect agrees(repeat, canvas)

    target = repeat.placement.target
    x = sim.one_of([target.left, target.right - 1, target.left + Sim.below(target.width())])
    y = sim.one_of([target.top, target.bottom - 1, target.top + Sim.below(target.height())])
    edit cell = canvas.cells[y * 19 + x]
    cell = u8((cell + 1) % grid.shape.threads)
    expect not agrees(repeat, canvas)
  }
}
