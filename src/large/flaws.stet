// Stray stitches in a motif that's often copied, which would be a departure in every copy.
//
// A file lists each of them once, with the thread that it should have had. Then a repeat needs only
// a bit for each flaw in its source, to say whether it has the mended thread there.
import cursor/bits { Reader }
import ../chart { Shape }
import ../fields { Pen, Unreadable, put_varying, read_below, read_varying }
import ../placement { Point }
import ../repeats { Departure, Repeat }
import ./canvas { Canvas }

// It takes this many copies to pay for listing a flaw.
const least_copies = 3

// Flaws are listed by blocks of this side, so that those in a rectangle are quick to find.
const block_side = 64
const block_area = block_side * block_side

const count_scale = 4
const gap_scale = 10

data Flaw { x: i32, y: i32, thread: u8 }

// `starts` has the index of each block's first flaw, and then the number of flaws.
pub type Flaws { shape: Shape, listed: List<Flaw>, starts: List<u32> }

fn blocks_across(shape: Shape) -> Int { (shape.width + block_side - 1) / block_side }
fn block_count(shape: Shape) -> Int { blocks_across(shape) * shape.height.ceil_div(block_side) }

// Numbers the cells block by block.
fn rank_of(cell: Point, shape: Shape) -> Int {
  block = cell.y / block_side * blocks_across(shape) + cell.x / block_side
  block * block_area + cell.y % block_side * block_side + cell.x % block_side
}

// Each flaw is a rank and a thread, and the ranks rise.
fn Flaws.of(ranked: [(Int, u8)], shape: Shape) -> Flaws {
  var starts = List<u32>(), listed = List<Flaw>()
  for (rank, thread) in ranked {
    block = rank / block_area
    starts.grow_to(block + 1, u32(listed.size))
    x = block % blocks_across(shape) * block_side + rank % block_side
    y = block / blocks_across(shape) * block_side + rank % block_area / block_side
    listed.push(Flaw { x: i32(x), y: i32(y), thread })
  }

  starts.grow_to(block_count(shape) + 1, u32(listed.size))
  Flaws { shape, listed, starts }
}

// A departure votes for a flaw if a cell beside its source would have given its thread.
pub fn find(canvas: Canvas, repeats: [Repeat]) -> Flaws {
  shape = canvas.shape
  var votes = List<Int>(), ranked = List<(Int, u8)>()
  for repeat in repeats {
    target = repeat.placement.target
    for Departure { offset, thread } in repeat.departures {
      (x, y) = (target.left + offset % target.width(), target.top + offset / target.width())
      source = repeat.placement.source_of(x, y)
      for step in [-1, 1] {
        beside = canvas.cells.get(source.index(shape) + step) else continue
        if repeat.recolor(beside) != thread { continue }
        votes.push(rank_of(source, shape) * 256 + beside)
        break
      }
    }
  }

  votes.sort_by_int(vote => vote)
  for k in least_copies - 1..votes.size {
    rank = votes[k] / 256
    if votes[k] == votes[k + 1 - least_copies] and ranked.last()?.0 != rank {
      ranked.push((rank, u8(votes[k] % 256)))
    }
  }

  Flaws.of(ranked, shape)
}

pub fn Flaws.write(self, edit pen: Pen) {
  put_varying(edit pen, @listed.size, count_scale)
  var next = 0
  for flaw in @listed {
    rank = rank_of(Point { x: flaw.x, y: flaw.y }, @shape)
    put_varying(edit pen, rank - next, gap_scale)
    pen.put_fixed(flaw.thread, @shape.thread_bits())
    next = rank + 1
  }
}

pub fn read(edit reader: Reader, shape: Shape) -> Flaws fails Unreadable {
  var ranked = List<(Int, u8)>(), next = 0
  for _ in 0..read_varying(edit reader, count_scale, shape.area()) {
    rank = next + read_varying(edit reader, gap_scale, block_count(shape) * block_area - next)
    ranked.push((rank, u8(read_below(edit reader, shape.threads))))
    next = rank + 1
  }

  Flaws.of(ranked, shape)
}

// Passes on the departure that would mend each flaw in the repeat's source, in the list's order.
pub inline fn Flaws.for_each_mend<E>(self, repeat: Repeat, visit: fn(Departure) fails E) {
  placed = repeat.placement
  source = placed.source()
  first = placed.source_of(placed.target.left, placed.target.top)
  for block_row in source.top / block_side..=(source.bottom - 1) / block_side {
    blocks = @starts[block_row * blocks_across(@shape)..]
    for flaw in @listed[
      blocks[source.left / block_side]..blocks[(source.right - 1) / block_side + 1]
    ] {
      if not source.has(Point { x: flaw.x, y: flaw.y }) { continue }
      (across, down) = ((flaw.x - first.x).abs(), (flaw.y - first.y).abs())
      (x, y) = if placed.orientation.swaps_axes { (down, across) } else { (across, down) }
      visit(Departure {
        offset: y * placed.target.width() + x,
        thread: repeat.recolor(flaw.thread),
      })
    }
  }
}
