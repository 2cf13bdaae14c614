// Tests that a file which was damaged or forged is refused, and for the right reason.
import ./bases { Base }
import ./chart_helpers { base_of, lettered, noise, notes_of }
import ./copier { pack }
import ./envelope
import ./fields { Unreadable }
import ./file_helpers { birds_file, sample, unpack }
import ./restoring { restore }

// At each byte in turn, this flips those bits, cuts the file short, and adds a byte.
fn check_damage(file: [u8], flipped_bits: u8, base: read Base? = none) {
  for at in 0..file.size {
    var changed = copy file
    changed[at] ^= flipped_bits
    for damaged in [changed, copy file[..at], concat([file[..at + 1], file[at..]])] {
      if damaged.starts_with("STC") {
        expect restore(damaged, base) fails :damaged
      } else {
        expect restore(damaged, base) fails :not_packed
      }
    }
  }
}

test "a file of version 1 or 2 is refused if it's cut short, or has a byte added or changed" {
  // These bits also turn each version into the other.
  check_damage(each(birds_file, sample("v2-wallpaper.stc")), 3)
}

test "a file that needs a base is refused as damaged if it is, whatever base is given" {
  grid = noise(20, 20, 4, 1)
  base = base_of(grid)
  given: Base? = each(none, base, bases.parse("x"))

  // This bit also turns version 3 into 1.
  check_damage(pack(lettered(grid).render(), base), 2, given)
}

test "a file that leaves its notes out is refused as damaged if it is, whatever base is given" {
  text = concat(["xo", notes_of(100, 1)])
  base = bases.parse(text)
  given: Base? = each(none, base, bases.parse("xo"))

  // These bits also turn version 5 into 3.
  check_damage(pack(text, base, same_notes: true), 6, given)
}

// This spares the three bytes that hold the chart's size, since a larger chart would only be slow.
// src/packed.tests damages those.
test "a forged file is read or refused, without a panic" (changes: List<(u8, u8)>) {
  var contents = copy envelope.open(birds_file)
  for (at, byte) in changes { contents[3 + at % (contents.size - 3)] = byte }
  _ = unpack(envelope.seal(contents)) catch reason { expect reason is Unreadable(:malformed) }
}
