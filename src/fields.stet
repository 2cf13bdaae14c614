// Numbers in a stream of bits, highest bit first, and the ways that a packed file can be
// unreadable.
import cursor/bits { Reader, Writer }

pub table Unreadable | message: LogLine {
  not_packed         | "it isn't a packed chart"
  unknown_version    | "it was packed in a format that this version doesn't know"
  damaged            | "it's damaged or incomplete, since its checksum is wrong"
  malformed          | "its checksum is right, but it doesn't describe a chart"
}

pub Unreadable is Shown {
  fn text(self) -> LogLine { @message }
}

// Where fields go. The same code writes a description and measures it, so the two can't differ.
pub trait Sink { put_fixed(edit self, value: Int, width: Int) }

pub Writer is Sink {
  fn put_fixed(edit self, value: Int, width: Int) {
    if value >> width != 0 { panic("a value is too wide for its field") }
    @put(value, width)
  }
}

pub data Tally { bits: Int = 0 }

pub Tally is Sink {
  fn put_fixed(edit self, _value: Int, width: Int) { @bits += width }
}

// Returns the number of bits that can hold any number below the limit.
pub fn width_below(limit: Int) -> Int {
  require limit >= 1

  u64(limit - 1).bit_width()
}

// Writes an exponential Golomb code, in which a number below 2^scale takes scale + 1 bits, and each
// doubling takes two more.
pub fn put_varying<S: Sink>(edit sink: S, value: Int, scale: Int) {
  require 0 <= value < 1 << 30, 0 <= scale <= 30

  marked = value + (1 << scale)
  width = u64(marked).bit_width()
  sink.put_fixed(0, width - scale - 1)
  sink.put_fixed(marked, width)
}

pub fn read_fixed(edit reader: Reader, width: Int) -> Int fails Unreadable {
  require 0 <= width <= 32
  claim if succeeds { 0 <= result < 1 << width }

  reader.unsigned(width) catch _ { fail Unreadable.malformed }
}

// Reads a number of `width_below(limit)` bits.
pub fn read_below(edit reader: Reader, limit: Int) -> Int fails Unreadable {
  require 1 <= limit <= 1 << 30
  claim if succeeds { 0 <= result < limit }

  value = read_fixed(edit reader, width_below(limit))
  if value >= limit { fail Unreadable.malformed }
  value
}

// Reads what `put_varying` wrote, and fails unless it's below the limit.
pub fn read_varying(edit reader: Reader, scale: Int, limit: Int) -> Int fails Unreadable {
  require 0 <= scale <= 30
  claim if succeeds { 0 <= result < limit }

  zeros = reader.unary() catch _ { fail Unreadable.malformed }
  if zeros > 30 - scale { fail Unreadable.malformed }
  width = zeros + scale
  value = (1 << width) + read_fixed(edit reader, width) - (1 << scale)
  if value >= limit { fail Unreadable.malformed }
  value
}
