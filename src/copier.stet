// Packs the text of a chart, and unpacks it.
import ./chart { Chart, Invalid }
import ./fields { Unreadable }
import ./finder
import ./packed
import ./plan { Price }
import ./report

pub fn pack(text: [u8]) -> List<u8> fails Invalid {
  // Every stitch is restored. This is checked on every call, since the sender may keep no original.
  claim if succeeds { unpacks_to(result, text) }

  file = smallest_file(chart.parse(text))
  if not unpacks_to(file, text) { panic("the packed chart doesn't unpack to the original") }
  file
}

// Packing without repeats gives each cell its price. It's also what's kept if the prices mislead.
fn smallest_file(chart: Chart) -> List<u8> {
  var prices = List<Price>()
  prices.reserve_exact(chart.grid.shape.area())
  plain = packed.write_watching(chart, [], cost => prices.push(plan.price_for(cost)))
  repeats = finder.find(chart.grid, prices).repeats
  if repeats.is_empty() { return plain }

  with_repeats = packed.write(chart, repeats)
  if with_repeats.size < plain.size { with_repeats } else { plain }
}

pub fn unpack(file: [u8]) -> List<u8> fails Unreadable { packed.read(file).chart.render() }

pub fn explain(file: [u8]) -> List<u8> fails Unreadable {
  report.describe_file(packed.read(file), file.size).into_bytes()
}

fn unpacks_to(file: [u8], text: [u8]) -> Bool {
  restored = unpack(file) catch _ { return false }
  restored == text
}
