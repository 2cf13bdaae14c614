import ../range_coder { one_bit }
import ../chart_helpers { drawn, noise }
import ./helpers { canvas_of }

test "a survey of a sample estimates the cost of the whole" {
  canvas = canvas_of(noise(200, 64, 4, 1))
  estimate = survey(canvas.cells, Layout.balanced(canvas.shape, []), each(190, 1000)).cost / one_bit
  expect 22_000 < estimate < 28_000
}

test "a model learns that plain ground goes on" {
  canvas = canvas_of(drawn(20, 20, 2, (_, _) => 0))
  bytes = survey(canvas.cells, Layout.balanced(canvas.shape, []), 1000).bytes
  var reader = bits.reader(bytes)
  expect read(edit reader, 2).first[all_alike] > certain - 10 and reader.remaining() == 0
}

type Windows = Int where 4 <= it <= 40
type Sampling = Int where 1 <= it <= 40

test "a sample is spread across the chart, whatever its width" (
  across: Windows,
  sampling: Sampling,
) {
  share = 100
  places = List.filled_by(across * sampling * share, k => {
    Place { band: 0, strip: k / across, number: k % across }
  })

  sample = sample_of(places, sampling)
  expect sample.size == across * share
  for number in 0..across {
    expect share / 2 <= sample.count(place => place.number == number) <= 2 * share
  }
}
