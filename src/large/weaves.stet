// Tells whether much of a large chart is a woven plaid or checked ground.
//
// Version 2 does badly on those. It hides each copy from the cells beside it, which then lose track
// of the pattern. Trying version 1 takes fifty times as long, so other charts mustn't be mistaken
// for these: dithering changes further off, a border repeats only one way, and wallpaper has
// motifs.
import ../chart { Shape }
import ../placement { Point }
import ./canvas { Canvas }
import ./tiles { edges_of }

// Each sampled tile that has a corner tries one. This is the share that has to be in such a
// pattern.
const corners_per_vote = 8
const most_corners = 400

// A weave that repeats within 32 stitches also repeats at one of these distances.
const least_period = 9
const most_period = 32

// Near an edge, a stitch can't be followed far. Fewer steps than this may agree just by chance.
const least_steps = 4

// Checks have to repeat nearby, and also this many stitches further off.
const far = 96

pub simd fn is_woven(canvas: Canvas) -> Bool {
  var corners = 0, votes = 0
  canvas.sample_tiles((start, tile) => {
    (across, down) = edges_of(tile)
    found = (across | across >> 8) & (down | down >> 1)
    if found == 0 or corners == most_corners { return }

    first = found.trailing_zeros()
    corner = Point { x: start.x + first % 8, y: start.y + first / 8 }
    corners += 1

    // Large checks have few corners, so each stands for more.
    votes += check_side(canvas, corner) else Int(is_plaid(canvas, corner))
  })

  votes * corners_per_vote > corners
}

// A set of the cells of a 2 by 2 square, in reading order.
type Cells = u8
const all_cells: Cells = 15

// Returns the square's cells that have the same thread that far away, or none if that's off the
// chart.
inline fn alike(canvas: Canvas, corner: Point, right: Int, down: Int) -> Cells? {
  shape = canvas.shape
  other = Point { x: corner.x + right, y: corner.y + down }
  if not (0 <= other.x < shape.width - 1 and 0 <= other.y < shape.height - 1) { return none }

  var same = Cells(0)
  for k, step in [0, 1, shape.width, shape.width + 1] {
    same |= u8(canvas.cells[corner.index(shape) + step] == canvas.cells[other.index(shape) + step])
      << k
  }

  same
}

// If the square is at a corner of checks in two or three threads, returns their shorter side.
fn check_side(canvas: Canvas, corner: Point) -> Int? {
  Shape { width, height, .. } = canvas.shape
  cells = canvas.cells[corner.index(canvas.shape)..]
  across = try even_spacing(cells[1..], 1, width, width - corner.x - 1)
  down = try even_spacing(cells[width..], width, 1, height - corner.y - 1)
  side = min(across, down)
  is_checked = [2, 3].any(period => {
    [period, period + far.ceil_div(side).round_up(period)].all(checks => {
      [checks, -checks].any(count => alike(canvas, corner, count * across, 0) == all_cells)
        and [checks, -checks].any(count => alike(canvas, corner, 0, count * down) == all_cells)
    })
  })

  if is_checked { side } else { none }
}

// Follows the first cell, and the one `beside` it, for up to `room` steps `along`. Returns the
// length of the first two patches, if it's the same.
fn even_spacing(cells: [u8], along: Int, beside: Int, room: Int) -> Int? {
  var first: Int? = none
  for steps in 1..room {
    at = steps * along
    if cells[at] == cells[at - along] and cells[at + beside] == cells[at + beside - along] {
      continue
    }

    if first is some(length) {
      return if steps == 2 * length { first } else { none }
    }

    first = steps
  }

  none
}

// In a plaid, each stitch shows the thread of its row or else that of its column.
fn is_plaid(canvas: Canvas, corner: Point) -> Bool {
  for period in least_period..=most_period {
    weft = steady(canvas, corner, period, 0)
    if weft == 0 or weft == all_cells { continue }
    warp = steady(canvas, corner, 0, period)
    if warp != all_cells and warp | weft == all_cells { return true }
  }

  false
}

// Returns the square's cells that keep their thread for a few such steps, either way.
inline fn steady(canvas: Canvas, corner: Point, right: Int, down: Int) -> Cells {
  var same = all_cells, tried = 0
  for steps in [1, -1, 2, -2, 3, -3] {
    same &= alike(canvas, corner, steps * right, steps * down) else continue
    tried += 1
    if same == 0 { break }
  }

  if tried >= least_steps { same } else { 0 }
}
