// Packs a chart with the thorough search and the model that learns as it goes. Its file is in
// version 1, which has little overhead, or in version 3 if a base makes that smaller.
import parallel
import ../bases { Base }
import ../borrowing/browsing
import ../borrowing/choice
import ../chart { Chart }
import ../excerpts { Excerpts }
import ../finder { Pace }
import ../junctions
import ../packed
import ../plan { Price }
import ../repeats { Repeat }
import ./steps { cost_of, find_excerpts, largest_first, smaller }

// Packing without repeats gives each cell its price. It's also what's kept if the prices mislead.
pub fn pack(chart: Chart, given: read Base?, pace: Pace) -> List<u8> {
  var prices = List<Price>()
  prices.reserve_exact(chart.grid.shape.area())
  plain = packed.write_watching(chart, [], watch: cost => prices.push(plan.price_for(cost)))
  base = given else return pack_alone(chart, prices, plain, pace).0

  ((alone, repeats), found) = parallel.both_complete(
    () => pack_alone(chart, prices, plain, pace),
    () => find_excerpts(chart, prices, base),
  )

  shape = chart.grid.shape
  repeat_bits = repeats.map(repeat => repeat.bits(shape))
  borrowing = choice.choose(found, prices, shape, base.grid.shape, repeats, repeat_bits)
  if borrowing.repeats.is_empty() { return alone }

  excerpts = Excerpts(base, borrowing.repeats)
  kept = finder.refit(chart.grid, borrowing.prices, repeats)
  smaller(alone, with_repeats(chart, kept, excerpts, packed.write(chart, [], excerpts)))
}

// Packs it without a base, and also returns the repeats that were found.
fn pack_alone(
  chart: Chart,
  prices: [Price],
  take plain: List<u8>,
  pace: Pace,
) -> (List<u8>, List<Repeat>) {
  repeats = finder.find(chart.grid, prices, pace).repeats
  file = with_repeats(chart, repeats, none, plain)

  // A chart that's packed in a hurry is large, and its patchwork has had a search for version 2.
  if pace is :hurried
      or not junctions.are_worth_a_search(
        chart.grid.cells,
        chart.grid.shape,
        repeats,
        cost_of(file),
      ) {
    return (file, repeats)
  }

  patchwork = browsing.find_patchwork(chart, prices, none).excerpts
  if patchwork.is_empty() { return (file, repeats) }

  both = finder.refit(chart.grid, prices, largest_first(patchwork) + repeats)
  other = packed.write(chart, both)
  if other.size < file.size { (other, both) } else { (file, repeats) }
}

// `plain` is the file with no repeats, which is returned unless they make it smaller.
fn with_repeats(
  chart: Chart,
  repeats: [Repeat],
  excerpts: read Excerpts?,
  take plain: List<u8>,
) -> List<u8> {
  if repeats.is_empty() { plain } else { smaller(plain, packed.write(chart, repeats, excerpts)) }
}
