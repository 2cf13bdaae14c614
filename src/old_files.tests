// Tests the files that earlier releases wrote. If one of these fails, files that members already
// have can't be read. Keep the old format readable.
import crc
import ./bases
import ./file_helpers { birds_file, birds_text, sample, unpack }
import ./placement { Orientation }
import ./restoring { restore }

test "a file from version 1 still unpacks" { expect unpack(birds_file) == birds_text }

// This is block_quilt(600, 1, 12, 40) of test/cooperative.py, whose text is too large to keep here.
test "a file from version 2 still unpacks" {
  set_time_limit(120s)
  text = unpack(sample("quilt.stc"))
  expect text.size == 360_733 and crc.crc32(0, text) == 0xb9bd_adcd
}

// samples/draw.py draws these charts. Each has the size and the checksum of its text.
test "so do files of versions 1 and 2 with every kind of chart" {
  set_time_limit(120s)
  (name, size, checksum) = each(
    ("v1-large.stc", 262_656, 0xaf6f_40fa),
    ("v1-many-threads.stc", 6_637, 0x5c4c_8e87),
    ("v1-one-stitch.stc", 1, 0x8cdc_1683),
    ("v1-ribbon.stc", 1_200, 0x962d_977d),
    ("v1-slips.stc", 67_860, 0xffbd_8152),
    ("v2-bands.stc", 619_649, 0x8d09_2314),
    ("v2-blank.stc", 262_656, 0xeec3_644e),
    ("v2-most-threads.stc", 676_194, 0x3c62_8ef8),
    ("v2-picture.stc", 263_682, 0x3135_f11f),
    ("v2-slips.stc", 281_430, 0x3d44_d472),
    ("v2-wallpaper.stc", 270_920, 0x21ea_3ad0),
  )

  expect sample(name)[3] == name[1] - '0'
  text = unpack(sample(name))
  expect text.size == size and crc.crc32(0, text) == checksum
}

test "so do files of versions 3 and 4, which need a base" {
  set_time_limit(120s)
  (name, base_name, size, checksum) = each(
    ("v3-runner.stc", "v1-base-sampler.stc", 28_875, 0x0466_786a),
    ("v4-slips.stc", "v2-slips.stc", 644084, 0xd67b9b80),
  )

  expect sample(name)[3] == name[1] - '0'
  text = unpack(sample(name), bases.parse(unpack(sample(base_name))))
  expect text.size == size and crc.crc32(0, text) == checksum
}

test "the samples of versions 1 and 2 have swaps and departures in every orientation" {
  set_time_limit(120s)
  listed = match restore(sample(each("v1-slips.stc", "v2-slips.stc"))) {
    :small(contents) => contents.repeats
    :large(contents) => contents.repeats
  }

  for way in Orientation.all {
    turned_so = listed.filter(repeat => repeat.placement.orientation == way)
    expect turned_so.any(repeat => not repeat.swaps.is_empty())
    expect turned_so.any(repeat => not repeat.departures.is_empty())
  }
}
