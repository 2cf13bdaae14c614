fn read_chances(bytes: [u8], count: Size) -> List<u32> {
  var reader = bits.reader(bytes), found = List.filled(count, u32(0))
  read(edit reader, edit found)
  found
}

fn learned(scores: [Score]) -> List<u32> {
  var pen = Pen.new()
  Tree(scores, 1).write(edit pen)
  read_chances(pen.finish(), scores.size)
}

test "contexts are told apart only where that pays" {
  [a, b, c, d] = learned([[1000, 3000], [3000, 1000], [2, 1], [1, 2]]) else panic("there are four")
  expect (Int(a) - certain * 3 / 4).abs() < 400 and (Int(b) - certain / 4).abs() < 400
  expect c == d
}

test "no guess is certain, and each leaves room for the later ones" (counts: [(u16, u16); 8]) {
  for chance in learned(counts.map(((wrong, right)) => [u32(wrong), u32(right)])) {
    expect 4 <= chance <= certain - 4
  }
}

test "a tree's cost is that of its guesses" {
  expect Tree([[4000, 4000], [0, 0]], 1).cost / one_bit is 8000..=8010
}

test "a tree that's too deep or cut short is refused" {
  expect read_chances([0b1100_0000, 0, 0, 0], 2) fails :malformed
  expect read_chances([0b1000_0000], 2) fails :malformed
}
