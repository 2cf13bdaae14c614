// Codes the uncovered cells of a band.
//
// Each guess has a share of the slots, after those of the guesses before it. The slots that are
// left over say that the thread is spelled out next.
import masks
import cpu/simd
import cpu/simd512
import ../fields { Unreadable }
import ../range_coder { Cost }
import ./guesses { Guess, Guesser, all_alike, first_contexts, guess_count }
import ./lane_coder { Decoder, Encoder, Shares, Slots }
import ./layout { Layout }
import ./lookup { Vector, shuffle }
import ./model { Model, for_each_lane }
import ./odds { certain }
import ./spelling { Span, Wrong }
import ./wavefront { Lanes, Window, has_lane, lanes }

// `cells` are the band's.
pub fn encode(cells: [u8], layout: Layout, band: Int, model: Model) -> List<u8> {
  var encoder = Encoder(), window = Window(), misses = Misses {}
  for place in reverse layout.places_in(band) {
    layout.load(edit window, cells, place, true)
    encode_window(edit encoder, edit misses, window, model)
  }

  encoder.finish()
}

// Returns less than the size that `encode` would give, and stops coding once that's `enough`.
pub fn least_size(cells: [u8], layout: Layout, band: Int, model: Model, enough: Int) -> Int {
  var encoder = Encoder(), window = Window(), misses = Misses {}
  for place in reverse layout.places_in(band) {
    if encoder.size_so_far() >= enough { break }
    layout.load(edit window, cells, place, true)
    encode_window(edit encoder, edit misses, window, model)
  }

  encoder.size_so_far()
}

// `cells` are the band's, and begin as zeros.
pub fn decode(bytes: [u8], edit cells: [u8], layout: Layout, band: Int, model: Model)
    fails Unreadable {
  var decoder = Decoder(bytes), window = Window(), misses = Misses {}
  for place in layout.places_in(band) {
    layout.load(edit window, cells, place, false)
    decode_window(edit decoder, edit misses, edit window, model)
    layout.store(window, edit cells, place)
  }

  if not decoder.is_at_end() { fail Unreadable.malformed }
}

// The misses of a step take two loops, since short ones let the processor overlap more of them.
simd fn encode_window(edit encoder: Encoder, edit misses: Misses, window: Window, model: Model) {
  simd512.enable()
  simd.enable_gathers()
  for step, active in reverse window.active {
    if active == 0 { continue }
    threads = window.neighbor(step, 0, 0)
    answers = ask(
      Guesser(window, step),
      active,
      model,
      (guess, _) => masks.bitmask_x64(k => guess[k] != threads[k]),
    )
    if answers.missed != 0 {
      misses.note(answers)
      for_each_lane(answers.missed, k => {
        misses.spans[k] = model.speller.span_of(misses.wrong_in(k), window.lane(step, k))
      })

      for_each_lane(
        answers.missed.reverse_bits(),
        k => encoder.put(63 - k, misses.spans[63 - k].share()),
      )
    }

    encoder.put_all(answers.shares)
  }
}

simd fn decode_window(edit decoder: Decoder, edit misses: Misses, edit window: Window, model: Model)
    fails Unreadable {
  simd512.enable()
  simd.enable_gathers()
  for step in 0..wavefront.window_steps {
    if window.active[step] == 0 {
      window.set(step, [0; lanes])
      continue
    }

    slots = decoder.slots()
    answers = ask(
      Guesser(window, step),
      window.active[step],
      model,
      (_, ends) => masks.bitmask_x64(k => slots[k] >= ends[k]),
    )
    window.set(step, answers.threads)
    decoder.pass_all(slots, answers.shares)
    if answers.missed == 0 { continue }

    misses.note(answers)
    for_each_lane(answers.missed, k => {
      (thread, span) =
        model.speller.thread_at(misses.wrong_in(k), decoder.slot(k)) else fail Unreadable.malformed

      window.set_lane(step, k, thread)
      misses.spans[k] = span
    })

    for_each_lane(answers.missed, k => decoder.pass(k, misses.spans[k].share()))
  }
}

// What `encode` would spend on the threads of the active lanes.
pub inline fn cost_of(threads: Vector, guesser: Guesser, active: Lanes, model: Model) -> Cost {
  answers =
    ask(guesser, active, model, (guess, _) => masks.bitmask_x64(k => guess[k] != threads[k]))
  var cost = 0, misses = Misses {}
  for width in answers.shares.widths { cost += cost_of_slots(width) }
  misses.note(answers)
  for_each_lane(answers.missed, k => {
    cost += cost_of_slots(model.speller.span_of(misses.wrong_in(k), threads[k]).share().width)
  })

  cost
}

// A Chance has twice as many steps, and is never certain.
inline fn cost_of_slots(width: Int) -> Cost { range_coder.cost_of(2 * width - 1) }

// `threads` has each lane's right guess, unless it's one of those that `missed`.
data Answers { threads: Vector, shares: Shares, missed: Lanes, first: Vector, later: [Vector; 3] }

// Tries each guess in the lanes that are still waiting for a right one. `wrong_lanes` is given the
// guess and the end of its slots, so the encoder and the decoder can share all of this.
inline fn ask(
  fresh: Guesser,
  active: Lanes,
  model: Model,
  wrong_lanes: fn(Vector, Slots) -> Lanes,
) -> Answers {
  var guesser = copy fresh
  first = guesser.first
  first_chances = model.first[..first_contexts]
  var second = Guess { threads: first, contexts: [0; lanes] }
  var lows = [u16(0); lanes], ends = [u16.wrap(first_chances[all_alike]); lanes]
  if active & guesser.varied_lanes() != 0 {
    second = guesser.next(1)
    contexts = guesser.first_contexts(second)
    var wide = [u32(0); lanes]
    for k in 0..lanes { wide[k] = first_chances[Int(contexts[k] % first_contexts)] }
    for k in 0..lanes { ends[k] = u16.wrap(wide[k]) }
  }

  for k in 0..lanes {
    ends[k] = if has_lane(active, k) { ends[k] } else { certain }
  }

  var waiting = active & wrong_lanes(first, ends), threads = first, later = [first; 3]
  for number in 1..guess_count {
    if waiting != 0 {
      guess = if number == 1 { second } else { guesser.next(number) }
      chances = shuffle(model.later[number - 1], guess.contexts)
      asked = waiting & masks.bitmask_x64(k => guess.threads[k] != first[k])

      // Each outcome that could follow keeps at least one slot.
      limit = u16(certain - (guess_count - number))
      for k in 0..lanes {
        width = u16((u32(limit -% ends[k]) * u32(u16(chances[k]) << 8 | 0x80)) >> 16) +% 1
        lows[k] = if has_lane(waiting, k) { ends[k] } else { lows[k] }
        ends[k] = if has_lane(asked, k) { ends[k] +% width } else { ends[k] }
      }

      for k in 0..lanes {
        threads[k] = if has_lane(waiting, k) { guess.threads[k] } else { threads[k] }
      }

      later[number - 1] = guess.threads
      waiting &= wrong_lanes(guess.threads, ends)
    }
  }

  var widths = [u16(0); lanes]
  for k in 0..lanes {
    lows[k] = if has_lane(waiting, k) { ends[k] } else { lows[k] }
    widths[k] = (if has_lane(waiting, k) { u16(certain) } else { ends[k] }) -% lows[k]
  }

  Answers { threads, shares: Shares { lows, widths }, missed: waiting, first, later }
}

// Room for what's needed, a lane at a time, to spell the threads that no guess had.
type Misses {
  first: Vector = [0; lanes],
  second: Vector = [0; lanes],
  sorted: [Vector; 3] = [[0; lanes]; 3],
  spans: [Span; lanes] = [Span { start: 0, end: 0, total: 0 }; lanes],
}

inline fn Misses.note(edit self, answers: Answers) {
  [second, third, fourth] = answers.later
  (@first, @second) = (answers.first, second)
  for k in 0..lanes {
    (low, high) = (min(second[k], third[k]), max(second[k], third[k]))
    @sorted[0][k] = min(low, fourth[k])
    @sorted[1][k] = max(low, min(high, fourth[k]))
    @sorted[2][k] = max(high, fourth[k])
  }
}

inline fn Misses.wrong_in(self, k: masks.Lane64) -> Wrong {
  Wrong {
    first: @first[k],
    second: @second[k],
    later: [@sorted[0][k], @sorted[1][k], @sorted[2][k]],
  }
}
