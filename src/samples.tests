// Charts for the tests.
import random
import ./chart { Chart, Grid, Lettering, Shape, Thread }

pub type Side = Int where 1 <= it <= 12
pub type Threads = Int where 1 <= it <= 9

pub fn grid_of(text: Str) -> Grid { chart.parse(text).grid }

pub fn drawn(width: Int, height: Int, threads: Int, thread_at: fn(Int, Int) -> Int) -> Grid {
  cells = List.filled_by(width * height, at => Thread(thread_at(at % width, at / width)))
  Grid { shape: Shape { width, height, threads }, cells }
}

pub fn noise(width: Int, height: Int, threads: Int, seed: Int) -> Grid {
  var rng = random.new(seed)
  drawn(width, height, threads, (_, _) => rng.below(threads))
}

pub fn lettered(grid: Grid) -> Chart {
  symbols = List.filled_by(grid.shape.threads, n => Char.of(u32(0x10000 + n)) else panic("no such"))
  Chart { grid, lettering: Lettering { symbols } }
}
