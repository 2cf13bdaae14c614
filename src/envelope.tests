test "what's sealed can be opened" (contents: List<u8>) { expect open(seal(contents)) == contents }

fn refusal(file: [u8]) -> Unreadable? {
  _ = open(file) catch reason { return reason }
  none
}

test "any flipped bit, lost end or added byte is refused" {
  file = seal("a small chart")
  for at in 0..file.size {
    reason = if at < 3 { Unreadable.not_packed } else { :damaged }
    expect refusal(file[..at]) == reason
    for bit in 0..8 {
      var changed = copy file
      changed[at] ^= u8(1) << bit
      expect refusal(changed) == reason
    }
  }

  expect open(file + [0]) fails :damaged
}

test "a later format is named as such" {
  var file = copy "STC".bytes
  file.push(7)
  file.put_le32(crc.crc32(0, file))
  expect open(file) fails :unknown_version
}
