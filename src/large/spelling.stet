// Which thread a stitch has when every guess is wrong.
//
// Each first guess has a table of weights, and so has each pair of a first and a second guess for
// which that pays. The threads that were guessed are left out, so no room is wasted on them.
import masks
import cursor/bits { Reader }
import ../fields { Sink, Tally, Unreadable, put_varying, read_varying }
import ../range_coder { Cost, one_bit }
import ./odds { certain }

// A stitch that no guess was right for.
pub data Miss { second_guess: u8, thread: u8 }

// A level is about the square root of a count, which is all the precision that a count has.
data Entry { thread: u8, level: u16 }

const level_limit = 1 << 14

// The tables for one first guess. `cost` is that of the misses that they were made from.
pub type Tables { common: List<Entry>, by_second: List<(u8, List<Entry>)>, pub readonly cost: Cost }

// The misses are those of one in `sampling` of the stitches.
pub fn Tables.new(misses: [Miss], threads: Size, sampling: Int) -> Tables {
  var counts = List.filled(threads * threads, u32(0)), totals = List.filled(threads, 0)
  var rest = List.filled(threads, u32(0))
  for miss in misses {
    counts[miss.second_guess * threads + miss.thread] += 1
    totals[miss.second_guess] += 1
    rest[miss.thread] += 1
  }

  overall = copy rest
  var by_second = List<(u8, List<Entry>)>(), cost = 0
  for second, total in totals {
    if total < least_misses { continue }
    own = counts.chunk(second, threads)
    entries = entries_for(own)
    var tally = Tally {}
    write_entries(edit tally, entries)

    // A sample flatters each weight by about a bit and a half.
    overhead =
      (tally.bits + 4) * one_bit / sampling + Int(sampling > 1) * entries.size * 3 * one_bit / 2
    own_cost = cost_of(own, own, total)
    if own_cost + overhead >= cost_of(own, overall, misses.size - overall[second]) { continue }
    by_second.push((u8(second), entries))
    cost += own_cost
    for thread, count in own { rest[thread] -= count }
  }

  cost += cost_of(rest, rest, rest.sum(count => Int(count)))
  Tables { common: entries_for(rest), by_second, cost }
}

// No table pays for fewer misses than this.
const least_misses = 6

fn entries_for(counts: [u32]) -> List<Entry> {
  var entries = List<Entry>()
  for thread, count in counts {
    if count == 0 { continue }
    level = (F64(count).sqrt() + 0.5).to_int() else panic("a count's root is small")
    entries.push(Entry { thread: u8(thread), level: u16(level) })
  }

  entries
}

// The cost of spelling the counted threads by those weights.
fn cost_of(counts: [u32], weights: [u32], total_weight: Int) -> Cost {
  var cost = 0
  for thread, count in counts {
    if count > 0 { cost += count * (log(total_weight) - log(weights[thread])) }
  }

  cost
}

const fraction_logs: List<u8> = List.filled_by(256, step => {
  u8(((1.0 + F64(step) / 256.0).log2() * F64(one_bit)).round().to_int() else panic("it's below 1"))
})

fn log(number: Int) -> Cost {
  whole = u64(number).bit_width() - 1
  whole * one_bit + fraction_logs[((number << 8) >> whole) - 256]
}

pub fn Tables.write<S: Sink>(self, edit sink: S) {
  write_entries(edit sink, @common)
  put_varying(edit sink, @by_second.size, 0)
  var next = 0
  for (second, entries) in @by_second {
    put_varying(edit sink, second - next, 0)
    write_entries(edit sink, entries)
    next = Int(second) + 1
  }
}

fn write_entries<S: Sink>(edit sink: S, entries: [Entry]) {
  put_varying(edit sink, entries.size, 1)
  var next = 0
  for entry in entries {
    put_varying(edit sink, entry.thread - next, 0)
    put_varying(edit sink, entry.level - 1, 0)
    next = Int(entry.thread) + 1
  }
}

// A part of the numbers below `certain`, which stands for one outcome.
pub data Share { low: u32, width: u32 }

// The guesses that were wrong. The later ones are in rising order, and may include the first.
pub data Wrong { first: u8, second: u8, later: [u8; 3] }

// A table is a row of `starts`, which has the total weight of the threads before each one.
pub type Speller { threads: u16, row_size: u16, rows: List<u16>, starts: List<u16> }

pub fn read(edit reader: Reader, threads: u8) -> Speller fails Unreadable {
  var speller = Speller {
    threads,
    row_size: u16((Int(threads) + 1).round_up(32)),
    rows: [],
    starts: [],
  }

  for first in 0..threads {
    speller.rows.grow_by(threads, speller.read_table(edit reader, first))
    var next = 0
    for _ in 0..read_varying(edit reader, 0, Int(threads) + 1) {
      second = next + read_varying(edit reader, 0, threads - next)
      speller.rows[Int(first) * threads + second] = speller.read_table(edit reader, first)
      next = second + 1
    }
  }

  speller
}

// Returns the table's row. Every thread but the first guess gets some weight, since a sample may
// have missed it, and the more so if many others were seen only once or twice.
fn Speller.read_table(edit self, edit reader: Reader, first: Int) -> u16 fails Unreadable {
  row = @starts.size / @row_size
  threads = Int(@threads)
  @starts.grow_by(@row_size, 0)
  edit starts = @starts.chunk(row, @row_size)
  var next = 0, counted = 0, rare = 0
  for _ in 0..read_varying(edit reader, 1, threads + 1) {
    thread = next + read_varying(edit reader, 0, threads - next)
    level = 1 + read_varying(edit reader, 0, level_limit)
    starts[thread] = u16(level)
    counted += level * level
    rare += Int(level == 1)
    next = thread + 1
  }

  unseen = 1 + rare / 2
  scale = ((certain - 256) << 16) / (counted + unseen)
  least = 1 + ((unseen * scale / threads) >> 16)
  var total = 0
  for thread in 0..threads {
    level = Int(replace(edit starts[thread], u16(total)))
    if thread != first { total += least + ((level * level * scale) >> 16) }
  }

  starts[threads..].fill(u16(total))
  u16(row)
}

inline fn Speller.starts_for(self, wrong: Wrong) -> [u16] {
  at = Int(@rows[Int(wrong.first) * @threads + wrong.second]) * @row_size
  @starts[at..at + @row_size]
}

// Where a thread's weight lies among those of all the threads that weren't guessed.
pub data Span { start: u16, end: u16, total: u16 }

pub inline fn Span.share(self) -> Share {
  low = (u32(@start) * certain + @total - 1) / @total
  high = (u32(@end) * certain + @total - 1) / @total
  Share { low, width: high - low }
}

pub inline fn Speller.span_of(self, wrong: Wrong, thread: u8) -> Span {
  starts = @starts_for(wrong)
  var total = u32(starts[@threads]), skipped = u32(0)
  for guess in wrong.later {
    weight = u32(starts[Int(guess) + 1] - starts[guess])
    total -= weight
    skipped += weight * u32(guess < thread)
  }

  span_in(starts, thread, skipped, total)
}

// Returns the thread whose share has the slot, or none if no thread is left.
pub inline fn Speller.thread_at(self, wrong: Wrong, slot: u16) -> (u8, Span)? {
  starts = @starts_for(wrong)
  var total = u32(starts[@threads]), weights = [u32(0); 3], skipped = u32(0), passed = 0
  for k, guess in wrong.later {
    weights[k] = starts[Int(guess) + 1] - starts[guess]
    total -= weights[k]
  }

  if total == 0 { return none }
  place = slot * total / certain
  for k, guess in wrong.later {
    skipped += weights[k] * u32(starts[guess] <= place + skipped)
  }

  sought = u16(place + skipped)
  for at in 0..starts.size - 31 by 32 {
    passed += masks.bitmask_x32(k => starts[at + k] <= sought).count_ones()
  }

  (u8(passed - 1), span_in(starts, u8(passed - 1), skipped, total))
}

inline fn span_in(starts: [u16], thread: u8, skipped: u32, total: u32) -> Span {
  Span {
    start: u16(starts[thread] - skipped),
    end: u16(starts[Int(thread) + 1] - skipped),
    total: u16(total),
  }
}
