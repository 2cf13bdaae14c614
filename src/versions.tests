test "each version is found by its number, and no other number is one" {
  for version in Version.all { expect Version.numbered(version.number) == version }
  expect Version.numbered(each(0, 7, 255)) is none
}
