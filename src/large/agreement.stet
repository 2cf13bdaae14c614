// Checks that a finished chart is what its repeats say.
//
// Pasting doesn't go in reading order, and where repeats overlap, the last to be pasted wins. If
// each repeat holds afterward, then neither of those has made any difference.
import masks
import parallel
import ../placement { Point }
import ../repeats { Repeat }
import ./canvas { Canvas }
import ./pasting { colors_of }
import ./tiles { Source, cells_in, load_tile }

pub fn all_agree(repeats: [Repeat], canvas: Canvas) -> Bool {
  parallel.find_where(repeats, repeat => not agrees(repeat, canvas)) is none
}

simd fn agrees(repeat: Repeat, canvas: Canvas) -> Bool {
  (cells, shape) = (canvas.cells[..], canvas.shape)
  target = repeat.placement.target
  for departure in repeat.departures {
    (x, y) = (departure.offset % target.width(), departure.offset / target.width())
    cell = Point { x: target.left + x, y: target.top + y }
    if cells[cell.index(shape)] != departure.thread { return false }
  }

  source = Source(repeat.placement, shape)
  colors = colors_of(repeat, shape)
  for y in target.top..target.bottom by 8 {
    for x in target.left..target.right by 8 {
      expected = colors.get_all(source.tile_for(cells, i32(x), i32(y)))
      found = load_tile(cells, y * shape.width + x, u32(shape.width))
      var unlike = masks.bitmask_x64(k => expected[k] != found[k])
      if unlike == 0 { continue }
      unlike &= cells_in(target, x, y)
      while unlike != 0 {
        k = unlike.trailing_zeros()
        if not repeat.departs_at(x + k % 8, y + k / 8) { return false }
        unlike &= unlike - 1
      }
    }
  }

  true
}
