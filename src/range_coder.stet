// A binary arithmetic coder. A bit takes less room the more likely it was said to be.
//
// Both ends keep an interval of 32-bit numbers. Each bit chooses a part of it, and a leading byte
// is shifted out as soon as the whole interval agrees on it, so there's never a carry.

// The chance that a bit is true, out of 65,536.
pub type Chance = Int where 0 < it < 1 << 16

// An amount of information, in 256ths of a bit.
pub type Cost = Int
pub const one_bit = 256

// A model is written once against this trait, so its encoder and decoder can't drift apart.
pub trait Coder {
  // Returns the bit that's in the stream. An encoder puts `bit` there, and a decoder ignores it.
  code(edit self, bit: Bool, chance: Chance) -> Bool
}

type Interval { low: u32 = 0, high: u32 = 0xffff_ffff }

// Returns the last number of the part that stands for true.
inline fn Interval.split(self, chance: Chance) -> u32 {
  @low + u32((Int(@high - @low) * chance) >> 16)
}

inline fn Interval.narrow(edit self, bit: Bool, split: u32) {
  if bit { @high = split } else { @low = split + 1 }
}

inline fn Interval.has_settled_byte(self) -> Bool { (@low ^ @high) >> 24 == 0 }

inline fn Interval.shift(edit self) {
  @low = @low <<% 8
  @high = (@high <<% 8) | 0xff
}

pub type Encoder {
  interval: Interval = Interval {},
  bytes: List<u8> = [],
  pub readonly spent: Cost = 0,  // An estimate, from the chances of the bits so far.
}

pub fn Encoder.new() -> Encoder { Encoder {} }

// The cost of a bit, by the top 12 bits of its chance.
const costs: List<u16> = List.filled_by(4096, step => {
  bits = -((F64(step) + 0.5) / 4096.0).log2()
  u16((bits * F64(one_bit)).round().to_int() else panic("a cost is at most 13 bits"))
})

pub inline fn cost_of(chance: Chance) -> Cost { costs[chance >> 4] }

pub Encoder is Coder {
  inline fn code(edit self, bit: Bool, chance: Chance) -> Bool {
    @spent += cost_of(if bit { chance } else { (1 << 16) - chance })
    @interval.narrow(bit, @interval.split(chance))
    while @interval.has_settled_byte() {
      @bytes.push(u8(@interval.low >> 24))
      @interval.shift()
    }

    bit
  }
}

pub fn Encoder.finish(take self) -> List<u8> {
  // The ends differ in their first byte, so this byte and the decoder's zeros fall between them.
  last = u8(@interval.high >> 24)
  var bytes = take @bytes
  bytes.push(last)
  bytes
}

pub type Decoder {
  interval: Interval = Interval {},
  bytes: [u8],
  position: Size = 0,
  window: u32 = 0,
}

pub fn Decoder.new(bytes: [u8]) -> Decoder {
  var decoder = Decoder { bytes }
  for _ in 0..4 { decoder.read_byte() }
  decoder
}

// The stream is read as if zeros followed it, which lets the encoder leave out its last three.
inline fn Decoder.read_byte(edit self) {
  @window = (@window <<% 8) | u32(@bytes.get(@position) else 0)
  @position += 1
}

pub Decoder is Coder {
  inline fn code(edit self, _bit: Bool, chance: Chance) -> Bool {
    split = @interval.split(chance)
    bit = @window <= split
    @interval.narrow(bit, split)
    while @interval.has_settled_byte() {
      @interval.shift()
      @read_byte()
    }

    bit
  }
}

// Whether an encoder would have written just this many bytes for the bits that were read.
pub fn Decoder.is_at_end(self) -> Bool { @position == @bytes.size + 3 }
