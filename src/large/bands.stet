// Codes the uncovered cells of a band.
//
// Each guess has a share of the slots, after those of the guesses before it. The slots that are
// left over say that the thread is spelled out next.
import masks
import cpu/simd
import cpu/simd512
import ../fields { Unreadable }
import ./guesses { Guesser, first_contexts, guess_count }
import ./lane_coder { Decoder, Encoder, Shares, Slots }
import ./layout { Layout }
import ./lookup { Vector, shuffle }
import ./model { Model, for_each_lane }
import ./odds { certain }
import ./spelling { Wrong }
import ./wavefront { Lanes, Step, Window, has_lane, lanes }

// `cells` are the band's.
pub fn encode(cells: [u8], layout: Layout, band: Int, model: Model) -> List<u8> {
  var encoder = Encoder(), window = Window()
  for place in reverse layout.places_in(band) {
    layout.load(edit window, cells, place, true)
    encode_window(edit encoder, window, model)
  }

  encoder.finish()
}

// `cells` are the band's, and begin as zeros.
pub fn decode(bytes: [u8], edit cells: [u8], layout: Layout, band: Int, model: Model)
    fails Unreadable {
  var decoder = Decoder(bytes), window = Window()
  for place in layout.places_in(band) {
    layout.load(edit window, cells, place, false)
    decode_window(edit decoder, edit window, model)
    layout.store(window, edit cells, place)
  }

  if not decoder.is_at_end() { fail Unreadable.malformed }
}

simd fn encode_window(edit encoder: Encoder, window: Window, model: Model) {
  simd512.enable()
  simd.enable_gathers()
  for step, active in reverse window.active {
    if active == 0 { continue }
    threads = window.neighbor(step, 0, 0)
    answers = ask(window, step, model, (guess, _) => masks.bitmask_x64(k => guess[k] != threads[k]))
    later = in_order(answers.later)
    var missed = answers.missed
    while missed != 0 {
      k = missed.bit_width() - 1
      encoder.put(k, model.speller.share_of(answers.wrong_in(k, later), threads[k]))
      missed ^= u64(1) << k
    }

    encoder.put_all(answers.shares)
  }
}

simd fn decode_window(edit decoder: Decoder, edit window: Window, model: Model) fails Unreadable {
  simd512.enable()
  simd.enable_gathers()
  for step in 0..wavefront.window_steps {
    if window.active[step] == 0 {
      window.set(step, [0; lanes])
      continue
    }

    slots = decoder.slots()
    answers = ask(window, step, model, (_, ends) => masks.bitmask_x64(k => slots[k] >= ends[k]))
    decoder.pass_all(slots, answers.shares)
    window.set(step, answers.threads)
    later = in_order(answers.later)
    for_each_lane(answers.missed, k => {
      (thread, share) = model.speller.thread_at(answers.wrong_in(k, later), decoder.slot(k))
        else fail Unreadable.malformed

      decoder.pass(k, share)
      window.set_lane(step, k, thread)
    })
  }
}

// `threads` has each lane's right guess, unless it's one of those that `missed`.
data Answers { threads: Vector, shares: Shares, missed: Lanes, first: Vector, later: [Vector; 3] }

// Tries each guess in the lanes that are still waiting for a right one. `wrong_lanes` is given the
// guess and the end of its slots, so the encoder and the decoder can share all of this.
inline fn ask(
  window: Window,
  step: Step,
  model: Model,
  wrong_lanes: fn(Vector, Slots) -> Lanes,
) -> Answers {
  active = window.active[step]
  var guesser = Guesser(window, step)
  first = guesser.first
  second = guesser.next(1)
  contexts = guesser.first_contexts(second)
  first_chances = model.first[..first_contexts]
  var wide = [u32(0); lanes], lows = [u16(0); lanes], ends = [u16(0); lanes]
  for k in 0..lanes { wide[k] = first_chances[Int(contexts[k] % first_contexts)] }
  for k in 0..lanes {
    ends[k] = if has_lane(active, k) { u16.wrap(wide[k]) } else { certain }
  }

  var waiting = active & wrong_lanes(first, ends), threads = first, later = [first; 3]
  for number in 1..guess_count {
    if waiting != 0 {
      guess = if number == 1 { second } else { guesser.next(number) }
      chances = shuffle(model.later[number - 1], guess.contexts)
      asked = waiting & masks.bitmask_x64(k => guess.threads[k] != first[k])

      // Each outcome that could follow keeps at least one slot.
      limit = u16(certain - (guess_count - number))
      for k in 0..lanes {
        width = u16((u32(limit -% ends[k]) * u32(u16(chances[k]) << 8 | 0x80)) >> 16) +% 1
        lows[k] = if has_lane(waiting, k) { ends[k] } else { lows[k] }
        ends[k] = if has_lane(asked, k) { ends[k] +% width } else { ends[k] }
      }

      for k in 0..lanes {
        threads[k] = if has_lane(waiting, k) { guess.threads[k] } else { threads[k] }
      }

      later[number - 1] = guess.threads
      waiting &= wrong_lanes(guess.threads, ends)
    }
  }

  var widths = [u16(0); lanes]
  for k in 0..lanes {
    lows[k] = if has_lane(waiting, k) { ends[k] } else { lows[k] }
    widths[k] = (if has_lane(waiting, k) { u16(certain) } else { ends[k] }) -% lows[k]
  }

  Answers { threads, shares: Shares { lows, widths }, missed: waiting, first, later }
}

inline fn in_order(guesses: [Vector; 3]) -> [Vector; 3] {
  var sorted = guesses
  for k in 0..lanes {
    (low, high) = (min(guesses[0][k], guesses[1][k]), max(guesses[0][k], guesses[1][k]))
    sorted[0][k] = min(low, guesses[2][k])
    sorted[1][k] = max(low, min(high, guesses[2][k]))
    sorted[2][k] = max(high, guesses[2][k])
  }

  sorted
}

inline fn Answers.wrong_in(self, k: masks.Lane64, sorted: [Vector; 3]) -> Wrong {
  Wrong {
    first: @first[k],
    second: @later[0][k],
    later: [sorted[0][k], sorted[1][k], sorted[2][k]],
  }
}
