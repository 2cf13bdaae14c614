import ../chart_helpers { noise }
import ./helpers { canvas_of }
import ./wavefront { Strip, has_lane }

// Returns each guess at one stitch with its context, as FORMAT.md describes them.
fn plain_guesses(thread_at: fn(Int, Int) -> u8) -> List<(u8, Int)> {
  neighbors = offsets.map(((right, down)) => thread_at(right, down))
  left = neighbors[0]
  far = neighbors[10..].count(thread => thread == left)
  far_level = Int(far >= 3) + Int(far >= 5) + Int(far == 6)
  has_third = Set.of(neighbors[..10]).size > 1 and Set.of(neighbors).size > 2
  bits = [1, 2, 3].map(n => neighbors[n] == left)
    + [far_level >= 2, has_third, far_level % 2 == 1]
    + [4, 5, 7, 6, 8, 9, 12, 13].map(n => neighbors[n] == left)

  var first_context = 0
  for bit in bits { first_context = 2 * first_context + Int(bit) }
  var guesses: List<(u8, Int)> = [(left, first_context)]
  for guess in neighbors[..10] {
    if guesses.size == 4 or guesses.any(tried => tried.0 == guess) { continue }
    count = neighbors.count(thread => thread == guess)
    others = neighbors.count(thread => thread != guess and guesses.all(tried => tried.0 != thread))
    others_level = Int(others > 0) + Int(others > 2) + Int(others > 4)
    is_nearest = neighbors[guesses.size] == guess
    guesses.push((guess, 8 * (min(count, 8) - 1) + 2 * others_level + Int(is_nearest)))
  }

  guesses
}

test "every lane has the plain guesses and contexts" (seed: u16) {
  canvas = canvas_of(noise(30, 12, [1, 2, 3, 5, 200][seed % 5], seed))
  var window = Window()
  window.load(canvas.cells, 0, Strip(canvas.shape, 0, []), none, 0, true)
  for step, active in window.active {
    var guesser = Guesser(window, step)
    second = guesser.next(1)
    contexts = guesser.first_contexts(second)
    later = [second, guesser.next(2), guesser.next(3)]
    for y in 0..lanes {
      if not has_lane(active, y) { continue }
      x = step - 3 * y
      var found: List<(u8, Int)> = [(guesser.first[y], Int(contexts[y]))]
      for guess in later {
        if guess.threads[y] != guesser.first[y] {
          found.push((guess.threads[y], Int(guess.contexts[y])))
        }
      }

      expect found == plain_guesses((right, down) => {
        if 0 <= x + right < 30 and y + down >= 0 {
          canvas.cells[(y + down) * 30 + x + right]
        } else {
          0
        }
      })
    }
  }
}
