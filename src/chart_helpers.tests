// Charts for the tests.
import random
import sim
import ./bases { Base }
import ./chart { Chart, Grid, Lettering, Shape, Thread }
import ./excerpts { Excerpts }
import ./fitting { Fitter }
import ./placement { Orientation, Placement, Point, Rectangle }

pub type Side = Int where 1 <= it <= 12
pub type Threads = Int where 1 <= it <= 9

pub fn grid_of(text: Str) -> Grid { chart.parse(text).grid }

pub fn drawn(width: Int, height: Int, threads: Int, thread_at: fn(Int, Int) -> Int) -> Grid {
  cells = List.filled_by(width * height, at => Thread(thread_at(at % width, at / width)))
  Grid { shape: Shape { width, height, threads }, cells }
}

pub fn noise(width: Int, height: Int, threads: Int, seed: Int) -> Grid {
  var rng = random.new(seed)
  drawn(width, height, threads, (_, _) => rng.below(threads))
}

// Noise in which no stitch is like the one to its left or the one above it.
pub fn motley_noise(width: Int, height: Int, threads: Int, seed: Int) -> Grid {
  require threads >= 3

  var rng = random.new(seed), cells = List<Thread>()
  while cells.size < width * height {
    thread = Thread(rng.below(threads))
    if cells.last() != thread and cells.get(cells.size - width) != thread { cells.push(thread) }
  }

  Grid { shape: Shape { width, height, threads }, cells }
}

// Each cell becomes a solid square of that side.
pub fn enlarged(grid: Grid, side: Int) -> Grid {
  Shape { width, height, threads } = grid.shape
  drawn(width * side, height * side, threads, (x, y) => grid.cells[y / side * width + x / side])
}

pub fn lettered(grid: Grid) -> Chart {
  symbols = List.filled_by(grid.shape.threads, n => Char.of(u32(0x10000 + n)) else panic("no such"))
  Chart { grid, lettering: Lettering { symbols } }
}

// Turns a grid by the plainest means, without the code's own geometry. `way` is from 0 to 7.
pub fn turned(grid: Grid, way: Int) -> Grid {
  var result = grid
  for _ in 0..way % 4 {
    before = result
    Shape { width, height, threads } = before.shape
    result = drawn(height, width, threads, (x, y) => before.cells[(height - 1 - x) * width + y])
  }

  if way < 4 { return result }
  Shape { width, height, threads } = result.shape
  drawn(width, height, threads, (x, y) => result.cells[y * width + width - 1 - x])
}

// Draws the motif on the grid, with each thread moved `shift` places along the grid's threads.
pub fn stamp(edit grid: Grid, motif: Grid, left: Int, top: Int, shift: Int = 0) {
  for at, thread in motif.cells {
    to = (top + at / motif.shape.width) * grid.shape.width + left + at % motif.shape.width
    grid.cells[to] = Thread((thread + shift) % grid.shape.threads)
  }
}

pub fn base_of(grid: Grid) -> Base { bases.parse(lettered(grid).render()) }

// Each gives all of its rectangle, with as many departures as that takes.
pub fn any_excerpts(chart: Chart, base: Base, tries: Int) -> Excerpts {
  (shape, source) = (chart.grid.shape, base.grid.shape)
  threads = base.threads_in(chart.lettering.symbols)
  var fitter = Fitter(base.grid), drawn_excerpts = Excerpts(base, [])
  for _ in 0..tries {
    corner = Point.of_index(Sim.below(shape.area()), shape)
    target = Rectangle.at(corner, 1 + Sim.below(source.width), 1 + Sim.below(source.height))
    first = Point.of_index(Sim.below(source.area()), source)
    placed = Placement(target, sim.one_of(Orientation.all), first)
    if placed.fits_base(shape, source) {
      drawn_excerpts.listed.push(fitter.fit_excerpt(base.grid, threads, chart.grid, placed))
    }
  }

  drawn_excerpts
}
