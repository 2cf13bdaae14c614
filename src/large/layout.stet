// Which cells are left to code, and how their strips are grouped into bands. Each band is coded by
// itself, so the cores can share them.
import parallel
import ../chart { Shape }
import ../repeats { Repeat }
import ./wavefront { Strip, Window, holes_by_strip, lanes, window_count }

// Each band costs a few hundred bytes, so after the first four they have to be larger.
const steps_per_early_band = 2048
const steps_per_band = 8192
pub const max_bands = 16

// `bounds` has the first strip of each band, and then the number of strips.
pub type Layout {
  pub readonly shape: Shape,
  pub readonly strips: List<Strip>,
  pub readonly bounds: List<Int>,
}

pub fn Layout.new(shape: Shape, repeats: [Repeat], take bounds: List<Int>) -> Layout {
  holes = holes_by_strip(repeats.map(repeat => repeat.placement.target), shape)
  Layout { shape, strips: parallel.filled_by(holes.size, k => Strip(shape, k, holes[k])), bounds }
}

// Gives each band about the same work. That doesn't depend on the machine, so nor does the file.
pub fn Layout.balanced(shape: Shape, repeats: [Repeat], most_bands: Int = max_bands) -> Layout {
  var layout = Layout(shape, repeats, [0]), done = 0
  total = layout.busy_steps()
  count = min(max((total / steps_per_early_band).clamp(1, 4), total / steps_per_band), most_bands)
  for k, strip in layout.strips {
    is_past_share = (done + strip.busy_steps / 2) * count > total * layout.bounds.size
    if k > 0 and is_past_share { layout.bounds.push(k) }
    done += strip.busy_steps
  }

  layout.bounds.push(layout.strips.size)
  layout
}

pub fn Layout.busy_steps(self) -> Int { @strips.sum(strip => strip.busy_steps) }
pub fn Layout.band_count(self) -> Int { @bounds.size - 1 }

pub fn Layout.has_same_band(self, other: Layout, band: Int) -> Bool {
  (first, end) = (@bounds[band], @bounds[band + 1])
  @strips[first..end] == other.strips[first..end]
}

// The position of each band's first cell, and then the number of cells.
pub fn Layout.cell_bounds(self) -> List<Int> {
  @bounds.map(strip => min(strip * lanes, @shape.height) * @shape.width)
}

// A window that has some uncovered cells.
pub data Place { band: Int, strip: Int, number: Int }

// They're in the order that they're decoded.
pub fn Layout.places_in(self, band: Int) -> List<Place> {
  var places = List<Place>()
  for strip in @bounds[band]..@bounds[band + 1] {
    for number in 0..window_count(@shape) {
      if @strips[strip].is_busy(number) { places.push(Place { band, strip, number }) }
    }
  }

  places
}

// `cells` are those of the place's band.
pub fn Layout.load(self, edit window: Window, cells: [u8], place: Place, knows_own_cells: Bool) {
  top = @top_of(place)
  above = @strips.get(if top == 0 { -1 } else { place.strip - 1 })
  window.load(cells, top, @strips[place.strip], above, place.number, knows_own_cells)
}

pub fn Layout.store(self, window: Window, edit cells: [u8], place: Place) {
  window.store(edit cells, @top_of(place), @strips[place.strip], place.number)
}

fn Layout.top_of(self, place: Place) -> Int { (place.strip - @bounds[place.band]) * lanes }
