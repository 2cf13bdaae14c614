// Finds the thread that a large chart's motifs are worked on, and makes it thread 0.
//
// As a neighbor, a covered cell reads as thread 0. So on any other ground, each copy leaves a hole
// whose edges have to be paid for. A file lists its threads' symbols, so any order of them will do.
import masks
import ./canvas { Canvas, LargeChart }
import ./tiles { Board, edges_of }

pub fn number_first(edit chart: LargeChart) {
  ground = ground_of(chart.canvas)
  if ground != 0 { chart.swap_threads(0, ground) }
}

const top_three_rows: Board = 0xff_ffff

// The ground has to lead thread 0 by one vote in this many. A quilt of many grounds has no use for
// another order.
const votes_per_lead = 8

// A tile votes if it's plain at the top and has a corner below, as at the top of a motif. So an
// outline or a margin has no say, however wide it is, and nor has a speckled area. A busy tile has
// many more votes than one where a picture just passes from one color to the next.
simd fn ground_of(canvas: Canvas) -> u8 {
  var votes = List.filled(canvas.shape.threads, 0)
  canvas.sample_tiles((_, tile) => {
    (across, down) = edges_of(tile)
    others = masks.bitmask_x64(k => tile[k] != tile[0])
    if others & top_three_rows == 0 and across != 0 and down != 0 {
      votes[tile[0]] += (across.count_ones() + down.count_ones()).pow(2)
    }
  })

  leader = votes.find_max_by(count => count) else panic("a chart has a thread")
  if (votes[leader] - votes[0]) * votes_per_lead > votes.sum() { u8(leader) } else { 0 }
}
