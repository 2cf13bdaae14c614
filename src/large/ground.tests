import ../chart_helpers { drawn, noise, stamp }
import ./helpers { large_chart_of }

fn text_of(chart: LargeChart) -> List<u8> {
  var text = List<u8>()
  chart.render(add: piece => text.extend(piece))
  text
}

test "the motifs' ground becomes thread 0 inside any frame, and the text stays the same" {
  (threads, ground, frame) = each((4, 0, 3), (4, 3, 0), (4, 2, 1), (255, 254, 0))
  depth = each(0, 1, 30)
  side = 96 + 2 * depth
  var grid = drawn(side, side, threads, (_, _) => frame)
  stamp(edit grid, drawn(96, 96, threads, (_, _) => ground), depth, depth)
  for k in 0..64 {
    stamp(edit grid, noise(5, 5, 4, k), depth + 5 + k % 8 * 12, depth + 5 + k / 8 * 12)
  }

  var chart = large_chart_of(grid)
  number_first(edit chart)
  expect chart.canvas.cells[depth * side + depth] == 0
  expect text_of(chart) == text_of(large_chart_of(grid))
}

test "a border of small motifs outvotes a larger picture in flat colors" {
  var grid = drawn(192, 240, 4, (x, y) => {
    if y >= 180 { 3 } else { Int((x + 4 * y) / 48 % 2 == 1) }
  })

  for k in 0..64 {
    stamp(edit grid, noise(8, 8, 4, k), k % 16 * 12, 186 + k / 16 * 14)
  }

  expect ground_of(large_chart_of(grid).canvas) == 3
}

test "a chart with no ground keeps its numbers" {
  grid = each(noise(64, 64, 5, 1), drawn(64, 64, 2, (_, y) => Int(y > 3)))
  var chart = large_chart_of(grid)
  number_first(edit chart)
  expect chart == large_chart_of(grid)
}
