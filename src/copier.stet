// Packs the text of a chart, and unpacks it.
//
// A large chart is packed by the fast code in large/, as version 2. Any other gets the thorough
// search and the model that learns as it goes, as version 1, whose files have less overhead. A
// large plaid, or a chart on checked ground, is packed both ways.
//
// With a base, a chart is also packed just as it would be without. That file is kept unless one
// with excerpts is smaller. Notes are left out last, from the file that was chosen with them in.
import parallel
import ./bases { Base, Mismatch }
import ./borrowing/browsing
import ./borrowing/choice
import ./chart { Chart, Invalid }
import ./envelope
import ./excerpts { Excerpts, all_copies, are_named_notes }
import ./fields { Unreadable }
import ./finder { Pace }
import ./junctions
import ./large/audit
import ./large/canvas { LargeChart }
import ./large/format { Baseline }
import ./large/ground
import ./large/ledger
import ./large/listing
import ./large/search
import ./large/weaves
import ./packed
import ./plan { Price }
import ./range_coder { Cost, one_bit }
import ./repeats { Repeat }
import ./report
import ./restoring
import ./runs

pub const least_large_cells = 1 << 18

// A smaller file of version 2 is mostly overhead, and isn't worth the time that version 1 takes.
const least_retried_size = 512

pub fn pack(
  text: [u8],
  base: read Base? = none,
  large_cells: Int = least_large_cells,
  same_notes: Bool = false,
) -> List<u8> fails Invalid {
  // Every stitch is restored. This is checked on every call, since the sender may keep no original.
  claim if succeeds { unpacks_to(result, text, base) }

  // The switch gives a smaller file, or else the very one that there'd be without it.
  claim if succeeds {
    usual = smallest_file(text, base, large_cells)
    result == usual or (same_notes and result.size < usual.size)
  }

  var file = smallest_file(text, base, large_cells)
  if same_notes and base is some(known) and text.ends_with(known.notes) {
    file = leave_out_notes(file, known) catch _ { panic("a packed chart can be read back") }
  }

  if not unpacks_to(file, text, base) { panic("the packed chart doesn't unpack to the original") }
  file
}

fn smallest_file(text: [u8], base: read Base?, large_cells: Int) -> List<u8> fails Invalid {
  if canvas.outline(text, format.least_side) is some(outline)
      and outline.width * outline.rows.size >= large_cells
      and outline.parse() is some(large) {
    return pack_large(large, base, large_cells)
  }

  pack_small(chart.parse(text), base, :thorough)
}

// Returns the file as it is, unless it has the base's notes and is smaller without them.
fn leave_out_notes(take file: List<u8>, base: Base) -> List<u8> fails Unreadable | Mismatch {
  restored = restoring.restore(file, base)
  if restored.notes() != base.notes { return file }

  without = match take restored {
    :small(contents) => packed.write_without_notes(contents, base)
    :large(contents) => format.write_without_notes(file, contents, base)
  }

  smaller(file, without)
}

// Returns the first file, unless the other is smaller.
fn smaller(take first: List<u8>, take other: List<u8>) -> List<u8> {
  claim result == if (old other).size < (old first).size { old other } else { old first }

  if other.size < first.size { other } else { first }
}

// Packing without repeats gives each cell its price. It's also what's kept if the prices mislead.
fn pack_small(chart: Chart, given: read Base?, pace: Pace) -> List<u8> {
  var prices = List<Price>()
  prices.reserve_exact(chart.grid.shape.area())
  plain = packed.write_watching(chart, [], watch: cost => prices.push(plan.price_for(cost)))
  base = given else return pack_small_alone(chart, prices, plain, pace).0

  ((alone, repeats), found) = parallel.both_complete(
    () => pack_small_alone(chart, prices, plain, pace),
    () => find_excerpts(chart, prices, base),
  )

  shape = chart.grid.shape
  repeat_bits = repeats.map(repeat => repeat.bits(shape))
  borrowing = choice.choose(found, prices, shape, base.grid.shape, repeats, repeat_bits)
  if borrowing.repeats.is_empty() { return alone }

  excerpts = Excerpts(base, borrowing.repeats)
  kept = finder.refit(chart.grid, borrowing.prices, repeats)
  smaller(alone, with_repeats(chart, kept, excerpts, packed.write(chart, [], excerpts)))
}

// Packs it without a base, and also returns the repeats that were found.
fn pack_small_alone(
  chart: Chart,
  prices: [Price],
  take plain: List<u8>,
  pace: Pace,
) -> (List<u8>, List<Repeat>) {
  repeats = finder.find(chart.grid, prices, pace).repeats
  file = with_repeats(chart, repeats, none, plain)

  // A chart that's packed in a hurry is large, and its patchwork has had a search for version 2.
  if pace is :hurried
      or not junctions.are_worth_a_search(
        chart.grid.cells,
        chart.grid.shape,
        repeats,
        cost_of(file),
      ) {
    return (file, repeats)
  }

  patchwork = browsing.find_patchwork(chart, prices, none).excerpts
  if patchwork.is_empty() { return (file, repeats) }

  both = finder.refit(chart.grid, prices, largest_first(patchwork) + repeats)
  other = packed.write(chart, both)
  if other.size < file.size { (other, both) } else { (file, repeats) }
}

fn cost_of(file: [u8]) -> Cost { 8 * file.size * one_bit }

// In this order, a repeat that another has swallowed no longer pays.
fn largest_first(repeats: [Repeat]) -> List<Repeat> {
  repeats.sorted_by(repeat => -repeat.placement.target.area())
}

// They may overlap, and are yet to be chosen from.
fn find_excerpts(chart: Chart, prices: [Price], base: Base) -> List<Repeat> {
  found = browsing.find(chart, prices, base)
  if junctions.are_worth_a_search(chart.grid.cells, chart.grid.shape, found.excerpts, found.cost) {
    return browsing.find_patchwork(chart, prices, base).excerpts + found.excerpts
  }

  found.excerpts
}

// `plain` is the file with no repeats, which is returned unless they make it smaller.
fn with_repeats(
  chart: Chart,
  repeats: [Repeat],
  excerpts: read Excerpts?,
  take plain: List<u8>,
) -> List<u8> {
  if repeats.is_empty() { plain } else { smaller(plain, packed.write(chart, repeats, excerpts)) }
}

fn pack_large(take chart: LargeChart, given: read Base?, large_cells: Int) -> List<u8> {
  // Version 1 has no use for the ground's new number, and does a little worse with it.
  woven: Chart? = if weaves.is_woven(chart.canvas) { chart.widened() } else { none }
  ground.number_first(edit chart)

  // This comes first, since a base has to beat the very file that there'd be without it.
  if woven is some(widened) {
    fast = pack_alone(chart).0
    if fast.size >= least_retried_size {
      return smaller(fast, pack_small(widened, given, :hurried))
    }
  }

  if given is some(base) {
    pack_large_with_base(chart, base, large_cells)
  } else {
    pack_alone(chart).0
  }
}

// Packs it without a base, and also returns the repeats that were found.
fn pack_alone(chart: LargeChart) -> (List<u8>, List<Repeat>) {
  (found, baseline) =
    parallel.both_complete(() => search.find(chart.canvas), () => baseline_of(chart))
  repeats = audit.worthwhile(take found.repeats, chart.canvas, baseline.model)
  file = format.write_smaller(chart, repeats, baseline)
  shape = chart.canvas.shape
  if not junctions.are_worth_a_search(chart.canvas.cells, shape, repeats, cost_of(file)) {
    return (file, repeats)
  }

  prices = audit.prices_of(chart.canvas, baseline.model)
  patchwork = browsing.find_patchwork(chart.widened(), prices, none).excerpts
  if patchwork.is_empty() { return (file, repeats) }

  // They're shortest to list in the order of their starts.
  var both = ledger.still_paying(chart.canvas, [], largest_first(patchwork + repeats))
  both.sort_by_int(repeat => repeat.placement.target.corner().index(shape))
  other = format.write_smaller(chart, both, baseline)
  if other.size < file.size { (other, both) } else { (file, repeats) }
}

fn baseline_of(chart: LargeChart) -> Baseline {
  Baseline(chart.canvas, format.low_estimate(chart.canvas))
}

fn pack_large_with_base(chart: LargeChart, base: Base, large_cells: Int) -> List<u8> {
  (shape, baseline, widened) = (chart.canvas.shape, baseline_of(chart), chart.widened())
  prices = audit.prices_of(chart.canvas, baseline.model)
  found = find_excerpts(widened, prices, base)

  // A corrected chart usually takes less than any file of version 2 could, so there's no need to
  // make one.
  if choice.corrected(largest_first(found), prices, shape, base.grid.shape) is some(listed) {
    corrected = packed.write(widened, [], Excerpts(base, listed))
    if corrected.size < format.least_size(chart) { return corrected }
  }

  (alone, repeats) = pack_alone(chart)
  repeat_bits = listing.bits_of(chart.canvas, repeats)
  borrowing = choice.choose(found, prices, shape, base.grid.shape, repeats, repeat_bits)
  if borrowing.repeats.is_empty() { return alone }

  excerpts = Excerpts(base, borrowing.repeats)
  kept = ledger.still_paying(chart.canvas, excerpts.listed, repeats)
  choices: List<[Repeat]> = if kept.is_empty() { [[]] } else { [[], kept] }
  var file = alone
  for listed in choices {
    file = smaller(file, format.write_with_base(chart, listed, excerpts, baseline))
  }

  // Thinning the repeats can save a little by itself, and that's no reason to need a base.
  saved = alone.size - file.size
  if saved == 0 { return alone }
  if saved < alone.size / 4 and format.write_smaller(chart, kept, baseline).size <= file.size {
    return alone
  }

  // If few cells are left, they may do better with the small charts' model.
  for listed in choices {
    if shape.area() - runs.covered_cells(all_copies(excerpts, listed), shape) < large_cells {
      file = smaller(file, packed.write(widened, listed, excerpts))
    }
  }

  file
}

// This makes the same two calls as the unpack command, and compares each piece as it comes.
fn unpacks_to(file: [u8], text: [u8], base: read Base? = none) -> Bool {
  restored = restoring.restore(file, base) catch _ { return false }
  var rest: [u8]? = text
  spec var written: [u8] = []
  restored.render(piece => {
    invariant if rest is some(left) { written + left == text }

    rest = rest?.strip_prefix(piece)
    spec written = written + piece
  })

  is_same = rest is some(left) and left.is_empty()

  // The comparison passes only if the pieces, one after another, are exactly the text.
  prove if is_same { written == text }
  is_same
}
