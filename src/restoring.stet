// Decodes a packed file of any version, and writes its chart's text.
import ./bases { Base, Mismatch }
import ./envelope
import ./excerpts { are_named_notes }
import ./fields { Unreadable }
import ./large/format
import ./packed
import ./versions { needs_base, takes_notes }

// A chart that has been decoded in full, so writing its text can't fail on the file's account.
pub type Restored = small(packed.Contents) | large(format.Contents)

pub fn restore(file: [u8], base: read Base? = none) -> Restored fails Unreadable | Mismatch {
  // Whichever version it says it is, a file gives a chart only if its checksum is right.
  claim if succeeds { envelope.is_sealed(file) }

  // Damage is never blamed on the base, and a file that needs a base gives nothing without one.
  claim if fails Mismatch(_) { envelope.is_sealed(file) and needs_base(file[3]) }
  claim if succeeds and needs_base(file[3]) { base is not none }

  // A file that left its notes out gets the base's, and only if they have the fingerprint it names.
  claim if succeeds and takes_notes(file[3]) {
    match result {
      :small(contents) => are_named_notes(contents.chart.lettering.notes, contents.excerpts, base)
      :large(contents) => are_named_notes(contents.chart.lettering.notes, contents.excerpts, base)
    }
  }

  if envelope.stated_version(file) is some(version) and version.is_large {
    :large(format.read(file, base))
  } else {
    :small(packed.read(file, base))
  }
}

pub fn Restored.render<E>(self, add: fn([u8]) fails E) {
  match self {
    :small(contents) => add(contents.chart.render())
    :large(contents) => contents.chart.render(add: add)
  }
}
