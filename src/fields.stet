// Numbers in a stream of bits, highest bit first, and the ways that a packed file can be
// unreadable.
import cursor/bits { Reader, Writer }

pub table Unreadable | message: LogLine {
  not_packed         | "it isn't a packed chart"
  unknown_version    | "it was packed in a format that this version doesn't know"
  damaged            | "it's damaged or incomplete, since its checksum is wrong"
  malformed          | "its checksum is right, but it doesn't describe a chart"
}

pub Unreadable is Shown {
  fn text(self) -> LogLine { @message }
}

// Where fields go. The same code writes a description and measures it, so the two can't differ.
pub trait Sink {
  spec bits_put(self) -> Int

  put_fixed(edit self, value: Int, width: Int)
    claim @bits_put() == (old self).bits_put() + width
}

// Writes bits, and counts them, which a Writer doesn't do.
pub type Pen { writer: Writer, pub readonly bits: Int = 0 }

pub fn Pen.new() -> Pen { Pen { writer: Writer.new() } }
pub fn Pen.finish(take self) -> List<u8> { (take @writer).finish() }

pub Pen is Sink {
  spec fn bits_put(self) -> Int { @bits }

  fn put_fixed(edit self, value: Int, width: Int) {
    if value >> width != 0 { panic("a value is too wide for its field") }
    @writer.put(value, width)
    @bits += width
  }
}

pub data Tally { bits: Int = 0 }

pub Tally is Sink {
  spec fn bits_put(self) -> Int { @bits }

  fn put_fixed(edit self, _value: Int, width: Int) { @bits += width }
}

// The number of binary digits in a number.
pub spec fn digits(number: Int) -> Int { u64.of(number)?.bit_width() else 0 }

// These two are the sizes of FORMAT.md's `below` and `varying`.
pub spec fn below_bits(limit: Int) -> Int { digits(limit - 1) }

pub spec fn varying_bits(value: Int, scale: Int) -> Int {
  2 * digits(value + (1 << scale.clamp(0, 30))) - scale - 1
}

// Returns the number of bits that can hold any number below the limit.
pub fn width_below(limit: Int) -> Int {
  require limit >= 1
  claim result == below_bits(limit)

  u64(limit - 1).bit_width()
}

// Writes an exponential Golomb code, in which a number below 2^scale takes scale + 1 bits, and each
// doubling takes two more.
pub fn put_varying<S: Sink>(edit sink: S, value: Int, scale: Int) {
  require 0 <= value < 1 << 30, 0 <= scale <= 30
  claim sink.bits_put() == (old sink).bits_put() + varying_bits(value, scale)

  marked = value + (1 << scale)
  width = u64(marked).bit_width()
  sink.put_fixed(0, width - scale - 1)
  sink.put_fixed(marked, width)
}

pub fn read_fixed(edit reader: Reader, width: Int) -> Int fails Unreadable {
  require 0 <= width <= 32
  claim if succeeds { 0 <= result < 1 << width }

  reader.unsigned(width) catch _ { fail Unreadable.malformed }
}

// Reads a number of `width_below(limit)` bits.
pub fn read_below(edit reader: Reader, limit: Int) -> Int fails Unreadable {
  require 1 <= limit <= 1 << 30
  claim if succeeds { 0 <= result < limit }

  value = read_fixed(edit reader, width_below(limit))
  if value >= limit { fail Unreadable.malformed }
  value
}

// Reads what `put_varying` wrote, and fails unless it's below the limit.
pub fn read_varying(edit reader: Reader, scale: Int, limit: Int) -> Int fails Unreadable {
  require 0 <= scale <= 30
  claim if succeeds { 0 <= result < limit }

  zeros = reader.unary() catch _ { fail Unreadable.malformed }
  if zeros > 30 - scale { fail Unreadable.malformed }
  width = zeros + scale
  value = (1 << width) + read_fixed(edit reader, width) - (1 << scale)
  if value >= limit { fail Unreadable.malformed }
  value
}
