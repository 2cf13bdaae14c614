// Packs a chart with the thorough search and the model that learns as it goes. Its file is in
// version 1, which has little overhead, or in version 3 if a base makes that smaller.
import parallel
import ../bases { Base }
import ../borrowing/browsing
import ../borrowing/choice
import ../chart { Chart }
import ../excerpts { Excerpts }
import ../finder { Pace }
import ../packed
import ../plan { Price }
import ../repeats { Repeat }
import ./steps { Draft, find_excerpts, largest_first, retry_with_patchwork, smaller }

// Packing without repeats gives each cell its price. It's also what's kept if the prices mislead.
// `retries_patchwork` is only about the chart's own. A base is searched for patchwork either way.
pub fn pack(
  chart: Chart,
  given: read Base?,
  pace: Pace = :thorough,
  retries_patchwork: Bool = true,
) -> List<u8> {
  var prices = List<Price>()
  prices.reserve_exact(chart.grid.shape.area())
  plain = packed.write_watching(chart, [], watch: cost => prices.push(plan.price_for(cost)))
  base = given else return pack_alone(chart, prices, plain, pace, retries_patchwork).file

  (alone, found) = parallel.both_complete(
    () => pack_alone(chart, prices, plain, pace, retries_patchwork),
    () => find_excerpts(chart, prices, base),
  )

  shape = chart.grid.shape
  repeat_bits = alone.repeats.map(repeat => repeat.bits(shape))
  borrowing = choice.choose(found, prices, shape, base.grid.shape, alone.repeats, repeat_bits)
  if borrowing.chosen.is_empty() { return alone.file }

  excerpts = Excerpts(base, borrowing.chosen)
  kept = finder.refit(chart.grid, borrowing.prices, alone.repeats)
  smaller(alone.file, with_repeats(chart, kept, excerpts, packed.write(chart, [], excerpts)))
}

fn pack_alone(
  chart: Chart,
  prices: [Price],
  take plain: List<u8>,
  pace: Pace,
  retries_patchwork: Bool,
) -> Draft {
  found = finder.find(chart.grid, prices, pace).repeats
  first = Draft { file: with_repeats(chart, found, none, plain), repeats: found }
  if not retries_patchwork { return first }

  retry_with_patchwork(
    first,
    chart.grid.cells,
    chart.grid.shape,
    find_patchwork: () => browsing.find_patchwork(chart, prices, none).copies,
    redraft: (patchwork, earlier) => {
      // The earlier repeats keep their order. Each matches only the cells that those before it left
      // uncovered, so it could need many more departures if it went ahead of them.
      repeats = finder.refit(chart.grid, prices, largest_first(patchwork) + earlier)
      Draft { file: packed.write(chart, repeats), repeats }
    },
  )
}

// `plain` is the file with no repeats, which is returned unless they make it smaller.
fn with_repeats(
  chart: Chart,
  repeats: [Repeat],
  excerpts: read Excerpts?,
  take plain: List<u8>,
) -> List<u8> {
  if repeats.is_empty() { plain } else { smaller(plain, packed.write(chart, repeats, excerpts)) }
}
