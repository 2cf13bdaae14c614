// Decodes a packed file of any version, and writes its chart's text.
import ./bases { Base, Mismatch }
import ./envelope
import ./excerpts { are_named_notes }
import ./fields { Unreadable }
import ./large/format
import ./packed

// A chart that has been decoded in full, so writing its text can't fail on the file's account.
pub type Restored = small(packed.Contents) | large(format.Contents)

pub fn restore(file: [u8], base: read Base? = none) -> Restored fails Unreadable | Mismatch {
  // Whichever version it says it is, a file gives a chart only if its checksum is right.
  claim if succeeds { envelope.is_sealed(file) }

  // Damage is never blamed on the base, and a file that needs a base gives nothing without one.
  claim if fails Mismatch(_) { envelope.is_sealed(file) and file[3] >= 3 }
  claim if succeeds and file[3] >= 3 { base is not none }

  // A file that left its notes out gets the base's, and only if they have the fingerprint it names.
  claim if succeeds and file[3] >= 5 {
    match result {
      :small(contents) => are_named_notes(contents.chart.lettering.notes, contents.excerpts, base)
      :large(contents) => are_named_notes(contents.chart.lettering.notes, contents.excerpts, base)
    }
  }

  if envelope.claims_version(file, format.version)
      or envelope.claims_version(file, format.version_with_base)
      or envelope.claims_version(file, format.version_without_notes) {
    return :large(format.read(file, base))
  }

  :small(packed.read(file, base))
}

pub fn Restored.render<E>(self, add: fn([u8]) fails E) {
  match self {
    :small(contents) => add(contents.chart.render())
    :large(contents) => contents.chart.render(add: add)
  }
}
