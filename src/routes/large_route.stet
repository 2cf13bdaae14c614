// Packs a large chart with the fast code in ../large, in version 2. A plaid or a chart on checked
// ground takes the small route too, and large_borrowing.stet tries any base.
import parallel
import ../bases { Base }
import ../borrowing/browsing
import ../large/audit
import ../large/canvas { LargeChart }
import ../large/format { Baseline }
import ../large/ground
import ../large/ledger
import ../large/listing
import ../large/search
import ../large/weaves
import ./large_borrowing { Borrower }
import ./small_route
import ./steps { Draft, largest_first, retry_with_patchwork, smaller }

// A smaller file of version 2 is mostly overhead, and isn't worth the time that version 1 takes.
const least_retried_size = 512

pub fn pack(take chart: LargeChart, given: read Base?, large_cells: Int) -> List<u8> {
  if weaves.is_woven(chart.canvas) { return pack_woven(chart, given, large_cells) }

  ground.number_first(edit chart)
  base = given else return pack_alone(chart).file
  borrower = Borrower(chart, base)
  borrower.pack_corrected() else borrower.improve(pack_alone(chart), large_cells)
}

// Even a corrected chart is packed alone first. Version 1 may take less than any file of version 2,
// and a base has to beat the very file that there'd be without it.
fn pack_woven(take chart: LargeChart, given: read Base?, large_cells: Int) -> List<u8> {
  // Version 1 has no use for the ground's new number, and does a little worse with it.
  widened = chart.widened()
  ground.number_first(edit chart)
  fast = pack_alone(chart)
  if fast.file.size >= least_retried_size {
    // Its patchwork has just had a search, for version 2.
    return smaller(fast.file, small_route.pack(widened, given, :hurried, retries_patchwork: false))
  }

  base = given else return fast.file
  borrower = Borrower(chart, base)
  borrower.pack_corrected() else borrower.improve(fast, large_cells)
}

fn pack_alone(chart: LargeChart) -> Draft {
  canvas = chart.canvas
  (found, baseline) =
    parallel.both_complete(() => search.find(canvas), () => Baseline.estimated(canvas))
  audited = audit.worthwhile(take found.repeats, canvas, baseline.model)
  retry_with_patchwork(
    Draft { file: format.write_smaller(chart, audited, baseline), repeats: audited },
    canvas.cells,
    canvas.shape,
    find_patchwork: () => {
      prices = audit.prices_of(canvas, baseline.model)
      browsing.find_patchwork(chart.widened(), prices, none).copies
    },
    redraft: (patchwork, earlier) => {
      // Here every repeat matches all of its rectangle, so both lists can be sorted together.
      paying = ledger.still_paying(canvas, [], largest_first(patchwork + earlier))
      repeats = listing.in_order(paying, canvas.shape)
      Draft { file: format.write_smaller(chart, repeats, baseline), repeats }
    },
  )
}
