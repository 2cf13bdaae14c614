// The steps that the routes of small and large charts share.
import ../bases { Base }
import ../borrowing/browsing
import ../chart { Chart, Shape }
import ../junctions
import ../plan { Price }
import ../range_coder { Cost, one_bit }
import ../repeats { Repeat }

// A file that needs no base, and the repeats that were found for it, even if it does without them.
pub data Draft { file: List<u8>, repeats: List<Repeat> }

// Returns the first file, unless the other is smaller.
pub fn smaller(take first: List<u8>, take other: List<u8>) -> List<u8> {
  claim result == if (old other).size < (old first).size { old other } else { old first }

  if other.size < first.size { other } else { first }
}

// Gives the chart's own patchwork a search, if it has enough, and returns the smaller draft.
// `redraft` makes the second one, from the patchwork's repeats and the first draft's.
pub fn retry_with_patchwork<T: Equal + Plain>(
  take first: Draft,
  cells: [T],
  shape: Shape,
  find_patchwork: fn() -> List<Repeat>,
  redraft: fn([Repeat], [Repeat]) -> Draft,
) -> Draft {
  cost = 8 * first.file.size * one_bit
  if not junctions.are_worth_a_search(cells, shape, first.repeats, cost) { return first }

  patchwork = find_patchwork()
  if patchwork.is_empty() { return first }

  second = redraft(patchwork, first.repeats)
  if second.file.size < first.file.size { second } else { first }
}

// In this order, a repeat that another has swallowed no longer pays.
pub fn largest_first(repeats: [Repeat]) -> List<Repeat> {
  repeats.sorted_by(repeat => -repeat.placement.target.area())
}

// They may overlap, and are yet to be chosen from.
pub fn find_excerpts(chart: Chart, prices: [Price], base: Base) -> List<Repeat> {
  found = browsing.find(chart, prices, base)
  if junctions.are_worth_a_search(chart.grid.cells, chart.grid.shape, found.copies, found.cost) {
    return browsing.find_patchwork(chart, prices, base).copies + found.copies
  }

  found.copies
}
