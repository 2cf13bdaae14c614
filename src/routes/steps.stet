// The steps that the routes of small and large charts share.
import ../bases { Base }
import ../borrowing/browsing
import ../chart { Chart }
import ../junctions
import ../plan { Price }
import ../range_coder { Cost, one_bit }
import ../repeats { Repeat }

// Returns the first file, unless the other is smaller.
pub fn smaller(take first: List<u8>, take other: List<u8>) -> List<u8> {
  claim result == if (old other).size < (old first).size { old other } else { old first }

  if other.size < first.size { other } else { first }
}

pub fn cost_of(file: [u8]) -> Cost { 8 * file.size * one_bit }

// In this order, a repeat that another has swallowed no longer pays.
pub fn largest_first(repeats: [Repeat]) -> List<Repeat> {
  repeats.sorted_by(repeat => -repeat.placement.target.area())
}

// They may overlap, and are yet to be chosen from.
pub fn find_excerpts(chart: Chart, prices: [Price], base: Base) -> List<Repeat> {
  found = browsing.find(chart, prices, base)
  if junctions.are_worth_a_search(chart.grid.cells, chart.grid.shape, found.excerpts, found.cost) {
    return browsing.find_patchwork(chart, prices, base).excerpts + found.excerpts
  }

  found.excerpts
}
