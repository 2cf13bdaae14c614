test "a table of any size gives its values" (seed: u8) {
  size = each(1, 64, 65, 256)
  values = List.filled_by(size, key => u8.wrap(key * 7 + seed))
  keys = List.filled_by(300, at => u8((at + seed) % size))
  var bytes = copy keys
  Lookup.identity(size).replace_all(edit bytes)
  expect bytes == keys
  Lookup.of(values).replace_all(edit bytes)
  expect bytes == keys.map(key => values[key])
}
