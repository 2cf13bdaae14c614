// Packs the text of a chart, and unpacks it.
import ./chart { Invalid }
import ./fields { Unreadable }
import ./packed

pub fn pack(text: [u8]) -> List<u8> fails Invalid {
  // Every stitch is restored. This is checked on every call, since the sender may keep no original.
  claim if succeeds { unpacks_to(result, text) }

  file = packed.write(chart.parse(text), [])
  if not unpacks_to(file, text) { panic("the packed chart doesn't unpack to the original") }
  file
}

pub fn unpack(file: [u8]) -> List<u8> fails Unreadable { packed.read(file).chart.render() }

fn unpacks_to(file: [u8], text: [u8]) -> Bool {
  restored = unpack(file) catch _ { return false }
  restored == text
}
