// Packs a large chart with the fast code in ../large, usually in version 2.
import parallel
import ../bases { Base }
import ../borrowing/browsing
import ../borrowing/choice
import ../chart { Chart }
import ../excerpts { Excerpts, all_copies }
import ../large/audit
import ../large/canvas { LargeChart }
import ../large/format { Baseline }
import ../large/ground
import ../large/ledger
import ../large/listing
import ../large/search
import ../large/weaves
import ../packed
import ../repeats { Repeat }
import ../runs
import ./small_route
import ./steps { Draft, find_excerpts, largest_first, retry_with_patchwork, smaller }

// A smaller file of version 2 is mostly overhead, and isn't worth the time that version 1 takes.
const least_retried_size = 512

pub fn pack(take chart: LargeChart, given: read Base?, large_cells: Int) -> List<u8> {
  // Version 1 has no use for the ground's new number, and does a little worse with it.
  woven: Chart? = if weaves.is_woven(chart.canvas) { chart.widened() } else { none }
  ground.number_first(edit chart)

  // This comes first, since a base has to beat the very file that there'd be without it.
  if woven is some(widened) {
    fast = pack_alone(chart).file
    if fast.size >= least_retried_size {
      return smaller(fast, small_route.pack(widened, given, :hurried, retries_patchwork: false))
    }
  }

  if given is some(base) {
    pack_with_base(chart, base, large_cells)
  } else {
    pack_alone(chart).file
  }
}

fn pack_alone(chart: LargeChart) -> Draft {
  canvas = chart.canvas
  (found, baseline) = parallel.both_complete(() => search.find(canvas), () => baseline_of(chart))
  audited = audit.worthwhile(take found.repeats, canvas, baseline.model)
  retry_with_patchwork(
    Draft { file: format.write_smaller(chart, audited, baseline), repeats: audited },
    canvas.cells,
    canvas.shape,
    find_patchwork: () => {
      prices = audit.prices_of(canvas, baseline.model)
      browsing.find_patchwork(chart.widened(), prices, none).excerpts
    },
    redraft: (patchwork, earlier) => {
      // Here every repeat matches all of its rectangle, so both lists can be sorted together.
      paying = ledger.still_paying(canvas, [], largest_first(patchwork + earlier))
      repeats = listing.in_order(paying, canvas.shape)
      Draft { file: format.write_smaller(chart, repeats, baseline), repeats }
    },
  )
}

fn baseline_of(chart: LargeChart) -> Baseline {
  Baseline(chart.canvas, format.low_estimate(chart.canvas))
}

fn pack_with_base(chart: LargeChart, base: Base, large_cells: Int) -> List<u8> {
  (shape, baseline, widened) = (chart.canvas.shape, baseline_of(chart), chart.widened())
  prices = audit.prices_of(chart.canvas, baseline.model)
  found = find_excerpts(widened, prices, base)

  // A corrected chart usually takes less than any file of version 2 could, so there's no need to
  // make one.
  if choice.corrected(largest_first(found), prices, shape, base.grid.shape) is some(listed) {
    corrected = packed.write(widened, [], Excerpts(base, listed))
    if corrected.size < format.least_size(chart) { return corrected }
  }

  Draft { file: alone, repeats } = pack_alone(chart)
  repeat_bits = listing.bits_of(chart.canvas, repeats)
  borrowing = choice.choose(found, prices, shape, base.grid.shape, repeats, repeat_bits)
  if borrowing.repeats.is_empty() { return alone }

  excerpts = Excerpts(base, borrowing.repeats)
  kept = ledger.still_paying(chart.canvas, excerpts.listed, repeats)
  choices: List<[Repeat]> = if kept.is_empty() { [[]] } else { [[], kept] }
  var file = alone
  for listed in choices {
    file = smaller(file, format.write_with_base(chart, listed, excerpts, baseline))
  }

  // Thinning the repeats can save a little by itself, and that's no reason to need a base.
  saved = alone.size - file.size
  if saved == 0 { return alone }
  if saved < alone.size / 4 and format.write_smaller(chart, kept, baseline).size <= file.size {
    return alone
  }

  // If few cells are left, they may do better with the small charts' model.
  for listed in choices {
    if shape.area() - runs.covered_cells(all_copies(excerpts, listed), shape) < large_cells {
      file = smaller(file, packed.write(widened, listed, excerpts))
    }
  }

  file
}
