// The outside of a packed file: "STC", a version byte, the contents, and a CRC-32 of all of those,
// lowest byte first. Nothing is decoded until the checksum has passed.
import crc
import ./fields { Unreadable }
import ./versions { Version }

const magic = "STC"
const head_size = 4
const checksum_size = 4

pub fn seal(contents: [u8], version: Version = :small) -> List<u8> {
  seal_pieces([contents], version)
}

pub fn seal_pieces(pieces: [[u8]], version: Version) -> List<u8> {
  var file = List<u8>()
  file.reserve_exact(head_size + pieces.sum(piece => piece.size) + checksum_size)
  file.extend(magic)
  file.push(version.number)
  for piece in pieces { file.extend(piece) }
  file.put_le32(crc.crc32(0, file))
  file
}

pub fn open(file: [u8]) -> [u8] fails Unreadable {
  claim succeeds == is_sealed(file)

  if not file.starts_with(magic) { fail Unreadable.not_packed }
  end = file.size - checksum_size
  if end < head_size or file.load_le32(end) != crc.crc32(0, file[..end]) { fail Unreadable.damaged }
  if stated_version(file) is none { fail Unreadable.unknown_version }
  file[head_size..end]
}

// Says which reader to try. Only `open` can say whether the byte is to be believed.
pub fn stated_version(file: [u8]) -> Version? { Version.numbered(try file.get(magic.size)) }

pub spec fn is_sealed(file: [u8]) -> Bool {
  file.size >= head_size + checksum_size
    and file[..3] == magic.bytes
    and versions.is_known(file[3])
    and file.le32(file.size - checksum_size) == crc.crc32_of(0, file[..file.size - checksum_size])
}

// If a file opens, then it doesn't open once any one of its bytes has been changed.
pub proof fn a_changed_byte_is_refused(file: [u8], at: Int, byte: u8) {
  require is_sealed(file), 0 <= at < file.size, byte != file[at]
  claim not is_sealed(file.with_item_at(at, byte))

  end = file.size - checksum_size
  if at < end { crc.crc32_shows_change(0, file[..end], at, byte) }
}
