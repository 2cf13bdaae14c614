import ./range_coder { Decoder, Encoder }

// Codes each byte in the context of the one before.
fn code_bytes<C: Coder>(edit coder: C, bytes: [u8]) -> List<u8> {
  var predictor = Predictor.new(8, bytes.size), coded = List<u8>()
  for byte in bytes {
    coded.push(u8(predictor.code_number(edit coder, byte, 8, (u64(coded.last() else 0), 0))))
  }

  coded
}

fn encode(bytes: [u8]) -> List<u8> {
  var encoder = Encoder.new()
  _ = code_bytes(edit encoder, bytes)
  encoder.finish()
}

test "the numbers come back" (bytes: List<u8>) {
  encoded = encode(bytes)
  var decoder = Decoder.new(encoded)
  expect code_bytes(edit decoder, List.filled(bytes.size, u8(0))) == bytes
}

test "it learns to trust the context that tells" { expect encode("stitch".repeat(500)).size < 150 }

test "a counter never becomes certain" {
  bit = each(false, true)
  var counter = Counter {}
  for _ in 0..5000 { counter.learn(bit) }
  expect if bit { 65_000 < counter.chance } else { 0 < counter.chance < 500 }
}

test "the tables rise, and undo each other" {
  expect chances.is_sorted() and chances[0] > 0 and chances[max_log_odds] == 1 << 15
  for step, odds in log_odds {
    expect (Int(chances[odds + max_log_odds]) - step * 16).abs() < 80
  }
}

test "a long streak costs almost nothing, and can still be broken" {
  bit = each(false, true)
  var streak = Streak.new(), encoder = Encoder.new()
  for _ in 0..200_000 { _ = streak.code(edit encoder, bit) }
  _ = streak.code(edit encoder, not bit)
  expect encoder.finish().size <= 5
}
