fn encode(bits: [(Bool, Chance)]) -> List<u8> {
  var encoder = Encoder.new()
  for (bit, chance) in bits { _ = encoder.code(bit, chance) }
  encoder.finish()
}

test "the bits come back, however wrong their chances are" (bits: List<(Bool, Chance)>) {
  bytes = encode(bits)
  var decoder = Decoder.new(bytes)
  for (bit, chance) in bits { expect decoder.code(false, chance) == bit }
  expect decoder.is_at_end()
}

test "the estimate is close to the real size" {
  var encoder = Encoder.new()
  for i in 0..8000 { _ = encoder.code(i % 8 == 0, 1 << 13) }

  // One chance in eight has an entropy of 0.5436 bits.
  expect 540 <= encoder.spent / one_bit / 8 <= 546
  expect 543 <= encoder.finish().size <= 546
}

test "a stream with a byte too many is noticed" {
  bytes = encode([(true, 100)]) + [0]
  var decoder = Decoder.new(bytes)
  expect decoder.code(false, 100) and not decoder.is_at_end()
}
