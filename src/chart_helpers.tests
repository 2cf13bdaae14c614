// Charts for the tests.
import random
import sim
import ./bases { Base }
import ./chart { Chart, Grid, Lettering, Shape, Thread }
import ./excerpts { Excerpts }
import ./fitting { Fitter }
import ./placement { Orientation, Placement, Point, Rectangle }

pub type Side = Int where 1 <= it <= 12
pub type Threads = Int where 1 <= it <= 9

pub fn grid_of(text: Str) -> Grid { chart.parse(text).grid }

pub fn drawn(width: Int, height: Int, threads: Int, thread_at: fn(Int, Int) -> Int) -> Grid {
  cells = List.filled_by(width * height, at => Thread(thread_at(at % width, at / width)))
  Grid { shape: Shape { width, height, threads }, cells }
}

pub fn noise(width: Int, height: Int, threads: Int, seed: Int) -> Grid {
  var rng = random.new(seed)
  drawn(width, height, threads, (_, _) => rng.below(threads))
}

// Noise in which no stitch is like the one to its left or the one above it.
pub fn motley_noise(width: Int, height: Int, threads: Int, seed: Int) -> Grid {
  require threads >= 3

  var rng = random.new(seed), cells = List<Thread>()
  while cells.size < width * height {
    thread = Thread(rng.below(threads))
    if cells.last() != thread and cells.get(cells.size - width) != thread { cells.push(thread) }
  }

  Grid { shape: Shape { width, height, threads }, cells }
}

// Each cell becomes a solid square of that side.
pub fn enlarged(grid: Grid, side: Int) -> Grid {
  Shape { width, height, threads } = grid.shape
  drawn(width * side, height * side, threads, (x, y) => grid.cells[y / side * width + x / side])
}

pub fn lettered(grid: Grid) -> Chart {
  symbols = List.filled_by(grid.shape.threads, n => Char.of(u32(0x10000 + n)) else panic("no such"))
  Chart { grid, lettering: Lettering { symbols } }
}

// Turns a grid by the plainest means, without the code's own geometry. `way` is from 0 to 7.
pub fn turned(grid: Grid, way: Int) -> Grid {
  var result = grid
  for _ in 0..way % 4 {
    before = result
    Shape { width, height, threads } = before.shape
    result = drawn(height, width, threads, (x, y) => before.cells[(height - 1 - x) * width + y])
  }

  if way < 4 { return result }
  Shape { width, height, threads } = result.shape
  drawn(width, height, threads, (x, y) => result.cells[y * width + width - 1 - x])
}

// Draws the motif on the grid, with each thread moved `shift` places along the grid's threads.
pub fn stamp(edit grid: Grid, motif: Grid, left: Int, top: Int, shift: Int = 0) {
  for at, thread in motif.cells {
    to = (top + at / motif.shape.width) * grid.shape.width + left + at % motif.shape.width
    grid.cells[to] = Thread((thread + shift) % grid.shape.threads)
  }
}

pub fn base_of(grid: Grid) -> Base { bases.parse(lettered(grid).render()) }

// Each gives all of its rectangle, with as many departures as that takes.
pub fn any_excerpts(chart: Chart, base: Base, tries: Int) -> Excerpts {
  (shape, source) = (chart.grid.shape, base.grid.shape)
  threads = base.threads_in(chart.lettering.symbols)
  var fitter = Fitter(base.grid), drawn_excerpts = Excerpts(base, [])
  for _ in 0..tries {
    corner = Point.of_index(Sim.below(shape.area()), shape)
    target = Rectangle.at(corner, 1 + Sim.below(source.width), 1 + Sim.below(source.height))
    first = Point.of_index(Sim.below(source.area()), source)
    placed = Placement(target, sim.one_of(Orientation.all), first)
    if placed.fits_base(shape, source) {
      drawn_excerpts.listed.push(fitter.fit_excerpt(base.grid, threads, chart.grid, placed))
    }
  }

  drawn_excerpts
}

pub type Spot = Int where 0 <= it <= 18
pub type Way = Int where 0 <= it < 8
pub type Step = motif(x: Spot, y: Spot, way: Way, shift: Way) | slip(x: Spot, y: Spot, thread: Way)
pub type Steps = List<Step> where it.size <= 12

// Each step draws a motif that the base has, or one that it hasn't, or a slip.
pub fn sampler(steps: Steps, seed: Int, width: Int, scale: Int) -> (List<u8>, Base) {
  motifs = [seed, seed + 1].map(number => noise(14 * scale, 11 * scale, 3, number))
  var old_grid = noise(17 * scale, 13 * scale, 2, 0)
  var grid = drawn(width, 44 * scale, 8, (_, _) => 0)
  stamp(edit old_grid, motifs[0], 2, 1)
  for k, step in steps {
    match step {
      :motif(x, y, way, shift) =>
        stamp(edit grid, turned(motifs[k % 3 / 2], way), scale * x, scale * (y + k), shift)
      :slip(x, y, thread) => stamp(edit grid, drawn(1, 1, 8, (_, _) => thread), x + 6, y + 18)
    }
  }

  (lettered(grid).render(), bases.parse(lettered(old_grid).render()))
}

// Random bytes can't be coded in less than their size.
pub fn notes_of(size: Int, seed: Int) -> List<u8> {
  concat(["\n\n", noise(size, 1, 256, seed).cells.map(byte => u8(byte))])
}
