// Packs a large chart with excerpts from a base, in version 3 or 4.
import ../bases { Base }
import ../borrowing/choice
import ../chart { Chart }
import ../excerpts { Excerpts, all_copies }
import ../large/audit
import ../large/canvas { LargeChart }
import ../large/format { Baseline }
import ../large/ledger
import ../large/listing
import ../packed
import ../plan { Price }
import ../repeats { Repeat }
import ../runs
import ./steps { Draft, find_excerpts, largest_first, smaller }

// Dropping repeats is assumed to save less than one byte in this many by itself.
const bytes_per_byte_from_dropping = 4

// A chart whose base has been searched. `widened` is the same chart, for the small charts' code.
pub type Borrower {
  chart: read LargeChart,
  base: read Base,
  widened: Chart,
  baseline: Baseline,
  prices: List<Price>,
  found: List<Repeat>,
}

pub fn Borrower.new(chart: LargeChart, base: Base) -> Borrower {
  (baseline, widened) = (Baseline.estimated(chart.canvas), chart.widened())
  prices = audit.prices_of(chart.canvas, baseline.model)
  found = find_excerpts(widened, prices, base)
  Borrower { chart, base, widened, baseline, prices, found }
}

// Returns a file if the chart is its base with a few corrections, and takes less than any file of
// version 2 could. Then there's no need to pack it without the base.
pub fn Borrower.pack_corrected(self) -> List<u8>? {
  listed =
    try choice.corrected(largest_first(@found), @prices, @chart.canvas.shape, @base.grid.shape)
  file = packed.write(@widened, [], Excerpts(@base, listed))
  if file.size < format.least_size(@chart) { file } else { none }
}

// Returns the file that the chart has `alone`, unless the base makes a smaller one.
pub fn Borrower.improve(take self, take alone: Draft, large_cells: Int) -> List<u8> {
  Borrower { chart, base, widened, baseline, prices, found } = take self
  shape = chart.canvas.shape
  repeat_bits = listing.bits_of(chart.canvas, alone.repeats)
  borrowing = choice.choose(found, prices, shape, base.grid.shape, alone.repeats, repeat_bits)
  if borrowing.chosen.is_empty() { return alone.file }

  // The excerpts are tried by themselves, and with the repeats that still pay beside them.
  excerpts = Excerpts(base, borrowing.chosen)
  kept = ledger.still_paying(chart.canvas, excerpts.listed, alone.repeats)
  choices: List<[Repeat]> = if kept.is_empty() { [[]] } else { [[], kept] }
  var file = alone.file
  for repeats in choices {
    file = smaller(file, format.write_with_base(chart, repeats, excerpts, baseline))
  }

  if not is_base_needed(
    file.size,
    alone.file.size,
    () => format.write_smaller(chart, kept, baseline).size,
  ) {
    return alone.file
  }

  // If too few cells are left for a large chart, they may do better with the small charts' model.
  for repeats in choices {
    if shape.area() - runs.covered_cells(all_copies(excerpts, repeats), shape) < large_cells {
      file = smaller(file, packed.write(widened, repeats, excerpts))
    }
  }

  file
}

// Dropping the repeats that excerpts displace can save a little by itself, and that's no reason to
// need a base. Finding out takes another coding of the chart, so a large saving is just trusted.
fn is_base_needed(with_base: Size, alone: Size, alone_with_fewer_repeats: fn() -> Int) -> Bool {
  saved = alone - with_base
  saved > 0
    and (saved >= alone / bytes_per_byte_from_dropping or with_base < alone_with_fewer_repeats())
}
