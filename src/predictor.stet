// Learns to predict bits, by mixing what followed each of three contexts before.
//
// The mixing is done on the logarithm of the odds, in 256ths. It uses only integers, so that every
// machine makes the same predictions.
import ./range_coder { Chance, Coder }

const context_count = 3
const max_log_odds = 2815

// A weight of 1.0 is 65,536.
const first_weight = 26_000
const max_weight = 1 << 22

// Each bit less doubles how fast the weights move. Too fast, and they chase noise.
const learning_shift = 13

// A counter that has seen few bits may be right only by luck, so each context has a separate weight
// for each level of experience.
const experience_levels = 4
const weight_count = context_count * experience_levels

// A counter averages its first bits evenly, and after this many it favors the recent ones.
const counter_memory = 255

// The chance for each log of the odds, from -max_log_odds up.
const chances: List<u16> = make_chances()

// The inverse of `chances`, by the top 12 bits of a chance.
const log_odds: List<i16> = List.filled_by(4096, step => {
  i16(chances.partition_point(chance => chance < step * 16 + 8) - max_log_odds)
})

// How far a counter moves toward a bit, out of 65,536, by the number of bits that it has seen.
const rates: List<u16> = List.filled_by(counter_memory + 1, seen => u16((1 << 16) / (seen + 2)))

fn make_chances() -> List<u16> {
  var table = List.filled(2 * max_log_odds + 1, u16(0)), odds = 1 << 32
  for distance in 0..=max_log_odds {
    against = (1 << 48) / (odds + (1 << 32))
    table[max_log_odds - distance] = u16(against)
    table[max_log_odds + distance] = u16((1 << 16) - against)
    odds += odds / 256
  }

  table
}

// The share of true bits in one context.
type Counter { chance: u16 = 1 << 15, seen: u8 = 0 }

inline fn Counter.experience(self) -> Int { Int(@seen >= 2) + Int(@seen >= 6) + Int(@seen >= 24) }

// The step rounds toward zero, so the chance never becomes a certainty.
inline fn Counter.learn(edit self, bit: Bool) {
  target = if bit { 0xffff } else { 1 }
  @chance = u16(@chance + (target - @chance) * rates[@seen] / (1 << 16))
  if @seen < counter_memory { @seen += 1 }
}

// Predicts a bit that's nearly always the same, with no context. It has a longer memory than a
// Counter and keeps 32 bits of its chance, so a long run of such bits costs almost nothing.
pub type Streak { chance: u32 = 1 << 31, seen: u16 = 0 }

const streak_memory = 2047

pub fn Streak.new() -> Streak { Streak {} }

pub inline fn Streak.code<C: Coder>(edit self, edit coder: C, bit: Bool) -> Bool {
  coded = coder.code(bit, Int(@chance >> 16))
  if @seen < streak_memory { @seen += 1 }
  slowness = u64(@seen).bit_width()
  if coded {
    @chance += (0xffff_ffff - @chance) >> slowness
  } else {
    @chance -= (@chance - (1 << 16)) >> slowness
  }

  coded
}

type TableBits = Int where 12 <= it <= 18

pub type Predictor {
  table_bits: TableBits,
  counters: List<Counter>,  // A hash table for each context, in which collisions are let be.
  weights: List<[i32; weight_count]>,
}

// Each kind of question is mixed by its own weights. The tables grow with the amount to be coded.
pub fn Predictor.new(kinds: Size, amount: Size) -> Predictor {
  table_bits = (u64(amount).bit_width() + 3).clamp(12, 18)
  Predictor {
    table_bits,
    counters: List.filled(context_count << table_bits, Counter {}),
    weights: List.filled(kinds, [i32(first_weight); weight_count]),
  }
}

pub inline fn Predictor.code<C: Coder>(
  edit self,
  edit coder: C,
  bit: Bool,
  kind: Int,
  contexts: [u64; context_count],
) -> Bool {
  edit weights = @weights[kind]
  var slots = [0; context_count], opinions = [0; context_count], picks = [0; context_count]
  var sum = 0
  for k in 0..context_count {
    hash = Int((contexts[k] *% 0x9e37_79b9_7f4a_7c15) >> (64 - @table_bits))
    slots[k] = (k << @table_bits) + hash
    counter = @counters[slots[k]]
    opinions[k] = log_odds[counter.chance >> 4]
    picks[k] = k * experience_levels + counter.experience()
    sum += opinions[k] * weights[picks[k]]
  }

  chance: Chance = chances[(sum >> 16).clamp(-max_log_odds, max_log_odds) + max_log_odds]
  coded = coder.code(bit, chance)

  error = (Int(coded) << 16) - chance
  for k in 0..context_count {
    moved = weights[picks[k]] + ((opinions[k] * error) >> learning_shift)
    weights[picks[k]] = i32(moved.clamp(-max_weight, max_weight))
    @counters[slots[k]].learn(coded)
  }

  coded
}

// Codes a number as `width` bits, highest first, each in the context of those before it. It's
// predicted from how common each number is, and from two contexts of up to 48 bits. If some numbers
// have been ruled out, it learns to waste little on them.
pub fn Predictor.code_number<C: Coder>(
  edit self,
  edit coder: C,
  number: Int,
  width: Int,
  contexts: (u64, u64),
  ruled_out: [u16] = [],
) -> Int {
  require 0 <= width <= 16

  var path = u64(1)
  for place in reverse 0..width {
    // How many of the numbers that each value of this bit leads to are ruled out.
    var dead_ends = u64(0)
    for other in ruled_out {
      other_path = (u64(other) | 1 << width) >> place
      if other_path >> 1 == path {
        dead_ends += if other_path & 1 == 1 { 1 << 8 } else { 1 }
      }
    }

    bit = @code(edit coder, (number >> place) & 1 == 1, place, [
      dead_ends << 16 | path,
      contexts.0 << 16 | path,
      contexts.1 << 16 | path,
    ])

    path = path << 1 | u64(bit)
  }

  Int(path) - (1 << width)
}
