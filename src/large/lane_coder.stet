// An entropy coder (rANS) with a state for each lane, all of which share one stream of words.
//
// A state is at least 2^16, and its low 15 bits are the slot of the next outcome. The encoder has
// to be given the outcomes in reverse, so that the decoder gets them in order.
import masks
import cursor/bits { Writer }
import ../fields { Unreadable, read_fixed }
import ./odds { certain }
import ./spelling { Share }
import ./wavefront { lanes }

const least_state: u32 = 1 << 16

// A code begins with the states, each of which takes at least 20 bits.
pub const least_code_size = lanes * 20 / 8

pub type Slots = [u16; lanes]

// A lane that has nothing to code takes all the slots.
pub data Shares { lows: Slots, widths: Slots }

pub type Encoder { states: [u32; lanes] = [least_state; lanes], backward: List<u16> = [] }

pub fn Encoder.new() -> Encoder { Encoder {} }

pub inline fn Encoder.put_all(edit self, shares: Shares) {
  var widths = [u32(0); lanes], states = @states
  for k in 0..lanes { widths[k] = shares.widths[k] }
  var full = masks.bitmask_x64(k => states[k] >> 17 >= widths[k])
  for k in 0..lanes {
    states[k] = if states[k] >> 17 >= widths[k] { states[k] >> 16 } else { states[k] }
  }

  while full != 0 {
    lane = full.bit_width() - 1
    @backward.push(u16.wrap(@states[lane]))
    full ^= u64(1) << lane
  }

  // There's no vector division of integers. A quotient has 17 bits, so this estimate is never too
  // high, and at most two too low.
  for k in 0..lanes {
    estimate = F32(i32(states[k] >> 1)) / F32(i32(shares.widths[k])) * 1.999999
    var quotient = u32(estimate.to_int_clamped(0, 1 << 17))
    var rest = states[k] -% quotient *% widths[k]
    for _ in 0..2 {
      quotient = if rest >= widths[k] { quotient +% 1 } else { quotient }
      rest = min(rest, rest -% widths[k])
    }

    states[k] = (quotient <<% 15) +% rest +% u32(shares.lows[k])
  }

  @states = states
}

pub inline fn Encoder.put(edit self, lane: masks.Lane64, share: Share) {
  var state = @states[lane]
  if state >> 17 >= share.width {
    @backward.push(u16.wrap(state))
    state >>= 16
  }

  @states[lane] = state / share.width * certain + state % share.width + share.low
}

// The bytes that are settled. Whatever is put next, `finish` returns more than this.
pub fn Encoder.size_so_far(self) -> Int { 2 * @backward.size }

pub fn Encoder.finish(take self) -> List<u8> {
  var writer = Writer.new()
  for state in @states {
    width = state.bit_width() - 1
    writer.put(width - 16, 4)
    writer.put(state - (1 << width), width)
  }

  var bytes = writer.finish()
  bytes.grow_by(2 * @backward.size, 0)
  for k, word in @backward { bytes.store_le16(bytes.size - 2 - 2 * k, word) }
  bytes
}

pub type Decoder { states: [u32; lanes], bytes: [u8], position: Size }

pub fn Decoder.new(bytes: [u8]) -> Decoder fails Unreadable {
  var states = [u32(0); lanes], reader = bits.reader(bytes)
  for edit state in states {
    width = 16 + read_fixed(edit reader, 4)
    state = u32((1 << width) + read_fixed(edit reader, width))
  }

  if reader.align() != 0 { fail Unreadable.malformed }
  Decoder { states, bytes, position: reader.position / 8 }
}

pub inline fn Decoder.slots(self) -> Slots {
  var slots = [u16(0); lanes]
  for k in 0..lanes { slots[k] = u16.wrap(@states[k]) % certain }
  slots
}

pub inline fn Decoder.slot(self, lane: masks.Lane64) -> u16 { u16(@states[lane] % certain) }

// Each share has to have its lane's slot, so that nothing wraps.
pub inline fn Decoder.pass_all(edit self, slots: Slots, shares: Shares) {
  var states = @states, offsets = [u16(0); lanes]
  for k in 0..lanes { offsets[k] = slots[k] -% shares.lows[k] }
  for k in 0..lanes {
    states[k] = (states[k] / certain) *% u32(shares.widths[k]) +% u32(offsets[k])
  }

  @states = states

  var low = masks.bitmask_x64(k => states[k] < least_state)
  while low != 0 {
    lane = low.trailing_zeros()
    @states[lane] = @states[lane] <<% 16 | @next_word()
    @position += 2
    low &= low - 1
  }
}

pub inline fn Decoder.pass(edit self, lane: masks.Lane64, share: Share) {
  state = @states[lane] / certain * share.width + (@states[lane] % certain - share.low)
  refill = Int(state < least_state)
  @states[lane] = u32.wrap((u64(state) << 16 | @next_word()) >> (16 - 16 * refill))
  @position += 2 * refill
}

// Reading past the end is noticed by `is_at_end`.
inline fn Decoder.next_word(self) -> u32 { @bytes.le16(@position) else 0 }

// Whether it has undone just what an encoder did.
pub fn Decoder.is_at_end(self) -> Bool {
  @position == @bytes.size and @states.all(state => state == least_state)
}
