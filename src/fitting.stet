// Works out the thread swaps and departures that make a placement give exactly the chart's cells.
import ./chart { Grid, Thread }
import ./placement { Placement, Point }
import ./plan { Price, covered }
import ./repeats { Departure, Repeat, Swap }

// A running majority vote (Boyer and Moore's) on what one of the source's threads becomes. A vote
// keeps one stray stitch from deciding the color of a whole motif.
data Vote { is_open: Bool = false, leader: Thread = 0, lead: u32 = 0 }

// Has a vote for each thread, which is kept between calls so that a small repeat takes little time.
pub type Fitter { votes: List<Vote> }

pub fn Fitter.new(grid: Grid) -> Fitter {
  Fitter { votes: List.filled(grid.shape.threads, Vote {}) }
}

// Cells that are already covered are left out, since they belong to an earlier repeat.
pub fn Fitter.fit(edit self, grid: Grid, prices: [Price], placement: Placement) -> Repeat {
  @fit_from(grid, grid, placement, at => prices[at] != covered, (from, to) => from == to)
}

// This is for a Fitter of the base's grid, and `threads` is from `Base.threads_in`. An excerpt
// gives all of its rectangle.
pub fn Fitter.fit_excerpt(
  edit self,
  base: Grid,
  threads: [Thread?],
  grid: Grid,
  placement: Placement,
) -> Repeat {
  @fit_from(base, grid, placement, _ => true, (from, to) => threads[from] == to)
}

inline fn Fitter.fit_from(
  edit self,
  source: Grid,
  grid: Grid,
  placement: Placement,
  is_new: fn(Int) -> Bool,
  is_same_thread: fn(Thread, Thread) -> Bool,
) -> Repeat {
  var seen = List<Thread>()
  for_each_new_cell(source, grid, placement, is_new, (_, from, to) => {
    edit vote = @votes[from]
    if not vote.is_open { seen.push(from) }
    if vote.lead == 0 { vote = Vote { is_open: true, leader: to } }
    if vote.leader == to { vote.lead += 1 } else { vote.lead -= 1 }
  })

  var repeat = Repeat { placement }
  for_each_new_cell(source, grid, placement, is_new, (offset, from, to) => {
    if @votes[from].leader != to { repeat.departures.push(Departure { offset, thread: to }) }
  })

  seen.sort()
  for from in seen {
    to = replace(edit @votes[from], Vote {}).leader
    if not is_same_thread(from, to) { repeat.swaps.push(Swap { from, to }) }
  }

  repeat
}

// Calls `visit` with each cell's offset in the target, its source's thread and its own.
inline fn for_each_new_cell(
  source: Grid,
  grid: Grid,
  placement: Placement,
  is_new: fn(Int) -> Bool,
  visit: fn(Int, Thread, Thread),
) {
  target = placement.target
  step = placement.orientation.source_step(Point { x: 1, y: 0 }).index(source.shape)
  for y in target.top..target.bottom {
    first = Point { x: target.left, y }.index(grid.shape)
    first_offset = (y - target.top) * target.width()
    var from = placement.source_of(target.left, y).index(source.shape)
    for k in 0..target.width() {
      if is_new(first + k) {
        visit(first_offset + k, source.cells[from], grid.cells[first + k])
      }

      from += step
    }
  }
}
