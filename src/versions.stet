// The six versions of the packed format, which FORMAT.md describes.
//
// large/format.stet reads and writes the large ones, and packed.stet the small ones. Only a large
// chart can be in a large version, but any chart can be in a small one.
pub table Version       | number: u8 | is_large: Bool | needs_base: Bool | takes_notes: Bool {
  small                 | 1          | false          | false            | false
  large                 | 2          | true           | false            | false
  small_with_base       | 3          | false          | true             | false
  large_with_base       | 4          | true           | true             | false
  small_with_base_notes | 5          | false          | true             | true
  large_with_base_notes | 6          | true           | true             | true
}

pub fn Version.numbered(number: u8) -> Version? {
  Version.all.first_where(version => version.number == number)
}

// The claims' terms for the number in a file. They don't read the table, so that a slip in it
// breaks a proof.
pub spec fn is_known(number: u8) -> Bool { 1 <= number <= 6 }
pub spec fn needs_base(number: u8) -> Bool { 3 <= number <= 6 }
pub spec fn takes_notes(number: u8) -> Bool { 5 <= number <= 6 }
