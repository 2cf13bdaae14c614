// Packs the text of a chart, and checks that the file gives it back.
//
// The chart's size decides which of the routes in routes/ it takes to its file. Notes are left out
// last, from the file that was chosen with them in.
import ./bases { Base, Mismatch }
import ./chart { Chart, Invalid }
import ./fields { Unreadable }
import ./large/canvas { LargeChart }
import ./large/format
import ./packed
import ./restoring
import ./routes/large_route
import ./routes/small_route
import ./routes/steps { smaller }

pub const least_large_cells = 1 << 18

type Parsed = small(Chart) | large(LargeChart)

pub fn pack(
  text: [u8],
  base: read Base? = none,
  large_cells: Int = least_large_cells,
  same_notes: Bool = false,
) -> List<u8> fails Invalid {
  // Every stitch is restored. This is checked on every call, since the sender may keep no original.
  claim if succeeds { unpacks_to(result, text, base) }

  // The switch gives a smaller file, or else the very one that there'd be without it.
  claim if succeeds {
    usual = smallest_file(parse(text, large_cells), base, large_cells)
    result == usual or (same_notes and result.size < usual.size)
  }

  parsed = parse(text, large_cells)
  may_leave_notes = same_notes and base is some(given) and parsed.notes() == given.notes
  var file = smallest_file(parsed, base, large_cells)
  if may_leave_notes and base is some(known) {
    file = leave_out_notes(file, known) catch _ { panic("a packed chart can be read back") }
  }

  if not unpacks_to(file, text, base) { panic("the packed chart doesn't unpack to the original") }
  file
}

fn parse(text: [u8], large_cells: Int) -> Parsed fails Invalid {
  if canvas.outline(text) is some(outline)
      and outline.width * outline.rows.size >= large_cells
      and outline.parse() is some(large) {
    return :large(large)
  }

  :small(chart.parse(text))
}

fn Parsed.notes(self) -> [u8] {
  match self {
    :small(small) => small.lettering.notes
    :large(large) => large.lettering.notes
  }
}

fn smallest_file(take parsed: Parsed, base: read Base?, large_cells: Int) -> List<u8> {
  match take parsed {
    :small(small) => small_route.pack(small, base)
    :large(large) => large_route.pack(large, base, large_cells)
  }
}

// The file has to have the base's notes. It's returned as it is, unless it's smaller without them.
fn leave_out_notes(take file: List<u8>, base: Base) -> List<u8> fails Unreadable | Mismatch {
  restored = restoring.restore(file, base)
  without = match take restored {
    :small(contents) => packed.write_without_notes(contents, base)
    :large(contents) => format.write_without_notes(file, contents, base)
  }

  smaller(file, without)
}

// This makes the same two calls as the unpack command, and compares each piece as it comes.
fn unpacks_to(file: [u8], text: [u8], base: read Base? = none) -> Bool {
  restored = restoring.restore(file, base) catch _ { return false }
  var rest: [u8]? = text
  spec var written: [u8] = []
  restored.render(piece => {
    invariant if rest is some(left) { written + left == text }

    rest = rest?.strip_prefix(piece)
    spec written = written + piece
  })

  is_same = rest is some(left) and left.is_empty()

  // The comparison passes only if the pieces, one after another, are exactly the text.
  prove if is_same { written == text }
  is_same
}
