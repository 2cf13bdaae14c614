// Packed files for the tests: the ones in samples/, and a way to unpack any.
import ./bases { Base }
import ./restoring { restore }

pub fn unpack(file: [u8], base: read Base? = none) -> List<u8> {
  var text = List<u8>()
  restore(file, base).render(piece => text.extend(piece))
  text
}

pub const birds_text: [u8] = embed "../samples/birds.txt"
pub const birds_file: [u8] = embed "../samples/birds.stc"

const sample_files = embed "../samples/"

pub fn sample(name: Str) -> [u8] {
  sample_files.first_where(((other, _)) => other == name)?.1 else panic("there's no such sample")
}
