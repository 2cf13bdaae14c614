test "a base is needed if it saves more than dropping repeats would" {
  expect is_base_needed(99, 100, () => 100)
  expect not is_base_needed(76, 100, () => 76)
  expect not is_base_needed(100, 100, () => 101)
}

test "a large saving is trusted, without coding the chart again" {
  expect is_base_needed(75, 100, () => panic("it was coded again"))
}
