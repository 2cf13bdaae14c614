import ../fields { Pen }

// Only thread 0 has been missed as a first guess.
fn trained(misses: [Miss], threads: u8) -> Speller {
  var pen = Pen.new()
  Tables(misses, threads, 1).write(edit pen)
  unused = Tables([], threads, 1)
  for _ in 1..threads { unused.write(edit pen) }
  bytes = pen.finish()
  var reader = bits.reader(bytes)
  read(edit reader, threads)
}

test "the threads that weren't guessed share all the slots" (
  seen: List<(u8, u8)>,
  guesses: [u8; 3],
  size: u8,
) {
  threads = [u8(5), 31, 32, 70, 255][size % 5]
  misses = seen.map(((a, b)) => Miss { second_guess: a % 2, thread: 2 + b % (threads - 2) })
  speller = trained(misses.repeat(5), threads)
  var later = Set.of(guesses.map(guess => guess % threads)).keys()
  later.grow_to(3, 0)
  later.sort()
  wrong = Wrong { first: 0, second: guesses[0] % 2, later: [later[0], later[1], later[2]] }

  var next = u32(0)
  for thread in 1..threads {
    if later.has(thread) { continue }
    span = speller.span_of(wrong, thread)
    share = span.share()
    expect share.low == next and share.width >= 1
    next += share.width
    expect speller.thread_at(wrong, u16(share.low)) == (thread, span)
    expect speller.thread_at(wrong, u16(next - 1)) == (thread, span)
  }

  expect next == certain
}

test "a second guess gets a table of its own where it tells" {
  misses = [Miss { second_guess: 1, thread: 3 }, Miss { second_guess: 2, thread: 4 }].repeat(100)
  speller = trained(misses, 9)
  expect speller.span_of(Wrong { first: 0, second: 1, later: [0, 0, 1] }, 3).share().width > 32_000
  expect speller.span_of(Wrong { first: 0, second: 2, later: [0, 0, 2] }, 4).share().width > 32_000
}

test "no thread is left once all have been guessed" {
  expect trained([], 2).thread_at(Wrong { first: 0, second: 1, later: [0, 0, 1] }, 0) is none
}
