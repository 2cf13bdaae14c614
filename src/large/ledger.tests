import ../placement { Placement }
import ../chart_helpers { drawn, noise }
import ./helpers { any_rectangle, canvas_of }

fn is_corner(canvas: Canvas, at: Int) -> Bool {
  width = canvas.shape.width
  if at % width % 8 == 0 or at / width % 8 == 0 { return false }
  square = [at - width - 1, at - width, at - 1, at]
  [a, b, c, d] = square.map(cell => canvas.cells[cell]) else panic("there are four")
  is_regular = square.all(cell => {
    other_half = cell + width * if cell / width % 8 < 4 { 4 } else { -4 }
    canvas.cells[cell] == (canvas.cells.get(other_half) else 0)
  })

  (a != b or c != d) and (a != c or b != d) and not is_regular
}

test "a repeat is used just if its new corners pay for it, and it reads known cells" (seed: u16) {
  canvas = canvas_of(noise(27, 21, 2 + seed % 3, seed))
  var ledger = Ledger(canvas), taken = Set<Int>(), used = List<Repeat>()
  for _ in 0..12 {
    target = any_rectangle(27, 21)
    repeat = Repeat {
      placement: Placement(target, :upright, Point { x: target.left, y: target.top - 1 }),
    }

    new_cells = List.filled_by(27 * 21, at => at).filter(at => {
      target.left <= at % 27 < target.right
        and target.top <= at / 27 < target.bottom
        and not taken.has(at)
    })

    by_tile =
      new_cells.filter(at => is_corner(canvas, at)).group_by(at => (at % 27 / 8, at / 27 / 8))
    bits = by_tile.values().sum(corners => 2 * corners.size + 4 * min(corners.size, 3))
    is_used = target.top > 0 and repeat.bits(canvas.shape) + 2 < bits
    expect ledger.offer(repeat) == is_used
    if is_used {
      taken.extend(new_cells)
      used.push(repeat)
    }
  }

  for at in 0..27 * 21 {
    expect is_covered(ledger.tile_states, canvas.shape, Point.of_index(at, canvas.shape))
      == taken.has(at)
  }

  expect ledger.into_repeats()
    == used.sorted_by(repeat => (repeat.placement.target.top, repeat.placement.target.left))
}

test "a patchwork has the same corners wherever the grid of tiles falls" {
  (left, top) = (each(0..8), each(0..8))
  grid = drawn(40, 40, 3, (x, y) => ((x - left).clamp(0, 31) / 8 + (y - top).clamp(0, 31) / 8) % 3)
  expect tile_states_with_junctions(canvas_of(grid)).sum(state => state.corners.count_ones()) == 9
}
