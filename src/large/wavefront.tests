import ../chart_helpers { noise }
import ./helpers { any_rectangle, canvas_of }

test "a window has each uncovered cell once, with its neighbors, and stores it back" (seed: u8) {
  (width, height) = ([3, 20, 45][seed % 3], 60 + seed % 20)
  canvas = canvas_of(noise(width, height, 255, seed))
  covered = List.filled_by(seed % 4, _ => any_rectangle(width, height))
  is_uncovered = List.filled_by(canvas.cells.size, at => {
    not covered.any(r => r.left <= at % width < r.right and r.top <= at / width < r.bottom)
  })

  plain =
    List.filled_by(canvas.cells.size, at => if is_uncovered[at] { canvas.cells[at] } else { 0 })
  holes = holes_by_strip(covered, canvas.shape)
  strips = List.filled_by(holes.size, k => Strip(canvas.shape, k, holes[k]))
  (right, down) = [(-4, 0), (0, -4), (2, -1), (-2, -2), (0, 0)][seed % 5]
  var window = Window()
  var stored = List.filled(plain.size, u8(0))
  var visits = List.filled(plain.size, 0)
  for k, strip in strips {
    for number in 0..window_count(canvas.shape) {
      window.load(canvas.cells, k * lanes, strip, strips.get(k - 1), number, true)
      window.store(edit stored, k * lanes, strip, number)
      for step, active in window.active {
        for lane, neighbor in window.neighbor(step, right, down) {
          if not has_lane(active, lane) { continue }
          (x, y) = (number * window_steps + step - 3 * lane, k * lanes + lane)
          visits[y * width + x] += 1
          is_inside = 0 <= x + right < width and y + down >= 0
          expect neighbor == if is_inside { plain[(y + down) * width + x + right] } else { 0 }
        }
      }
    }
  }

  expect stored == plain and visits == is_uncovered.map(flag => Int(flag))
}
