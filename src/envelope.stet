// The outside of a packed file: "STC", a version byte, the contents, and a CRC-32 of all of those,
// lowest byte first. Nothing is decoded until the checksum has passed.
import crc
import ./fields { Unreadable }

const magic = "STC"
const version: u8 = 1
const head_size = 4
const checksum_size = 4

pub fn seal(contents: [u8]) -> List<u8> {
  var file = copy magic.bytes
  file.push(version)
  file.extend(contents)
  file.put_le32(crc.crc32(0, file))
  file
}

pub fn open(file: [u8]) -> [u8] fails Unreadable {
  if not file.starts_with(magic) { fail Unreadable.not_packed }
  end = file.size - checksum_size
  if end < head_size or file.load_le32(end) != crc.crc32(0, file[..end]) { fail Unreadable.damaged }
  if file[magic.size] != version { fail Unreadable.unknown_version }
  file[head_size..end]
}
