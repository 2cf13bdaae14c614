type Value = Int where 0 <= it < 1 << 30
type Scale = Int where 0 <= it <= 30

test "varying numbers come back, and take the room that's tallied" (values: List<(Value, Scale)>) {
  var pen = Pen.new(), tally = Tally {}
  for (value, scale) in values {
    put_varying(edit pen, value, scale)
    put_varying(edit tally, value, scale)
  }

  bytes = pen.finish()
  var reader = bits.reader(bytes)
  for (value, scale) in values { expect read_varying(edit reader, scale, value + 1) == value }
  expect reader.position == tally.bits
}

test "the code, worked by hand" {
  var pen = Pen.new()
  for value in [0, 1, 2] { put_varying(edit pen, value, 1) }
  expect pen.finish() == [0b10_11_0100]
}

fn first_varying(bytes: [u8], limit: Int) -> Int {
  var reader = bits.reader(bytes)
  read_varying(edit reader, 1, limit)
}

test "a number that's too large or cut short is refused" {
  expect first_varying([0b0100_0000], 3) == 2
  expect first_varying([0b0100_0000], 2) fails :malformed
  expect first_varying([0b0000_0001], 1000) fails :malformed
  expect first_varying([0, 0, 0, 0, 0, 1, 0, 0, 0, 0, 0, 0], Int.max_value()) fails :malformed
}
