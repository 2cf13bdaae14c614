import ../placement { Placement }
import ../samples { noise }
import ./helpers { any_rectangle, canvas_of }

fn is_corner(canvas: Canvas, at: Int) -> Bool {
  width = canvas.shape.width
  if at % width % 8 == 0 or at / width % 8 == 0 { return false }
  (a, b) = (canvas.cells[at - width - 1], canvas.cells[at - width])
  (c, d) = (canvas.cells[at - 1], canvas.cells[at])
  (a != b or c != d) and (a != c or b != d)
}

test "a repeat is used just if its new corners pay for it, and it reads known cells" (seed: u16) {
  canvas = canvas_of(noise(27, 21, 2 + seed % 3, seed))
  var ledger = Ledger(canvas), taken = Set<Int>(), used = List<Repeat>()
  for _ in 0..12 {
    target = any_rectangle(27, 21)
    repeat = Repeat {
      placement: Placement(target, :upright, Point { x: target.left, y: target.top - 1 }),
    }

    new_cells = List.filled_by(27 * 21, at => at).filter(at => {
      target.left <= at % 27 < target.right
        and target.top <= at / 27 < target.bottom
        and not taken.has(at)
    })

    corners = new_cells.count(at => is_corner(canvas, at))
    is_used = target.top > 0 and repeat.bits(canvas.shape) * 2 < corners * 5
    expect ledger.offer(repeat) == is_used
    if is_used {
      taken.extend(new_cells)
      used.push(repeat)
    }
  }

  for at in 0..27 * 21 {
    expect is_covered(ledger.patches, canvas.shape, Point.of_index(at, canvas.shape))
      == taken.has(at)
  }

  expect ledger.into_repeats() == used
}
