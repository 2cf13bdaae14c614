// Lists a source's detailed squares by their patterns, or else its junctions by their patches.
//
// Unlike the index of ../patterns.stet, it forgets none. A quilt has each block many times over,
// and the one that a long match goes through may be any of them.
import parallel
import ../chart { Grid, Shape }
import ../junctions
import ../motley { Hasher, Ways }
import ../patterns { side }
import ../placement { Orientation, Placement, Point }

const parts = 16

// `tag` is a hash of the square's pattern, and `key` is one that turning it doesn't change.
data Entry { key: u32, tag: u32, position: u32 }

inline fn Entry.new(tags: Ways, position: Int) -> Entry {
  Entry { key: key_of(tags), tag: tags[0], position: u32(position) }
}

type Kind = squares | junctions

// `starts` has the index of each bucket's first entry, and then the number of entries.
pub type Catalog {
  pub readonly spacing: Int,
  kind: Kind,
  source: Shape,
  starts: List<u32>,
  entries: List<Entry>,
}

// It has the squares whose row and column are multiples of `spacing`.
pub fn Catalog.new(source: Grid, spacing: Int) -> Catalog {
  rows = max(source.shape.height - side + 1, 0).ceil_div(spacing)
  by_part = parallel.filled_by(parts, part => {
    entries_in(source, rows * part / parts, rows * (part + 1) / parts, spacing)
  })

  in_buckets(by_part, :squares, source.shape, spacing)
}

// It has the square around each junction, with the tag from `junctions.tags_at`.
pub fn Catalog.of_junctions(source: Grid, symbols: [Char]) -> Catalog {
  positions = junctions.all(source.cells, source.shape)
  by_part = parallel.filled_by(parts, part => {
    var hasher = Hasher(source.shape.threads)
    positions[positions.size * part / parts..positions.size * (part + 1) / parts].map(position => {
      corner = junctions.square_around(position, source.shape)
      Entry(junctions.tags_at(source, symbols, corner, edit hasher), corner.index(source.shape))
    })
  })

  in_buckets(by_part, :junctions, source.shape, 1)
}

fn in_buckets(by_part: [List<Entry>], kind: Kind, source: Shape, spacing: Int) -> Catalog {
  count = by_part.sum(listed => listed.size)
  var starts = List.filled(count + 2, u32(0))
  for listed in by_part {
    for entry in listed { starts[bucket_of(entry.key, count)] += 1 }
  }

  for bucket in 1..starts.size { starts[bucket] += starts[bucket - 1] }

  // Each bucket is filled from its end, which leaves it in reading order.
  var entries = List.filled(count, Entry { key: 0, tag: 0, position: 0 })
  for _, listed in reverse by_part {
    for _, entry in reverse listed {
      edit start = starts[bucket_of(entry.key, count)]
      start -= 1
      entries[start] = entry
    }
  }

  Catalog { spacing, kind, source, starts, entries }
}

inline fn bucket_of(key: u32, entry_count: Size) -> Int { (Int(key) * entry_count) >> 32 }

fn entries_in(source: Grid, first_row: Int, end_row: Int, spacing: Int) -> List<Entry> {
  var listed = List<Entry>(), hasher = Hasher(source.shape.threads)
  for row in first_row..end_row {
    for column in 0..max(source.shape.width - side + 1, 0).ceil_div(spacing) {
      corner = Point { x: column * spacing, y: row * spacing }
      tags = tags_at(source, corner, edit hasher) else continue
      listed.push(Entry(tags, corner.index(source.shape)))
    }
  }

  listed
}

// Tags one of the chart's squares in the way that the listed ones were, unless it's too plain.
pub inline fn Catalog.tags_for(
  self,
  grid: Grid,
  symbols: [Char],
  corner: Point,
  edit hasher: Hasher,
) -> Ways? {
  match @kind {
    :squares => tags_at(grid, corner, edit hasher)
    :junctions => junctions.tags_at(grid, symbols, corner, edit hasher)
  }
}

// For each orientation, the tag of a square that this one could be a copy of.
simd fn tags_at(grid: Grid, corner: Point, edit hasher: Hasher) -> Ways? {
  square = patterns.pattern_at(grid, corner)
  if not square.is_detailed() { return none }

  pattern = square.keyed(grid, corner, edit hasher)
  var tags = [u32(0); 8]
  for way in 0..8 {
    tags[way] = u32(pattern.source_for(Orientation.all[way]).hash() >> 32)
  }

  tags
}

inline fn key_of(tags: Ways) -> u32 {
  var sum = u32(0)
  for tag in tags { sum = sum +% tag }
  sum *% 0x9e37_79b1
}

// Passes on each way that the chart's square may be a copy of a listed one, for as long as `visit`
// returns true. It passes none for a square that only shares a bucket, which takes work too.
pub inline fn Catalog.for_each_like(
  self,
  corner: Point,
  tags: Ways,
  visit: fn(Placement?) -> Bool,
) {
  bucket = bucket_of(key_of(tags), @entries.size)
  for entry in @entries[@starts[bucket]..@starts[bucket + 1]] {
    if not tags.has(entry.tag) and not visit(none) { return }
    for way, tag in tags {
      if tag != entry.tag { continue }
      source = Point.of_index(entry.position, @source)
      if not visit(Placement.of_squares(corner, Orientation.all[way], source, side)) { return }
    }
  }
}
