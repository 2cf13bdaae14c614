// Decides which repeats a large chart uses, by the same rules as ../plan.stet.
//
// Plain ground and straight lines are nearly free to code from their neighbors, so the estimate
// counts only corners. A cell is one if the 2 by 2 square that ends with it changes both across and
// down. They're found in tiles on a fixed grid, leaving out each tile's first row and column,
// and any square that's just like the one four rows away, as in a regular texture.
import masks
import ../chart { Shape }
import ../placement { Point, Rectangle, is_inside, reads_only_known }
import ../range_coder { Cost, one_bit }
import ../repeats { Repeat }
import ../runs
import ./canvas { Canvas }
import ./listing { most_bits }
import ./lookup { ahead }
import ./tiles { Board, edges_of, load_tile }

const corner_price = 2 * one_bit

// The first few corners in a tile come as more of a surprise.
const surprising_corners = 3
const surprise_price = 4 * one_bit

pub inline fn price_of(corners: Board) -> Cost {
  count = corners.count_ones()
  count * corner_price + min(count, surprising_corners) * surprise_price
}

// The cells of a tile that no repeat covers, and those of them that are corners.
pub data Patch { uncovered: Board, corners: Board }

// `estimate` is the cost of the cells that were new when the repeat was chosen.
data Choice { repeat: Repeat, estimate: Cost }

pub type Ledger {
  pub readonly shape: Shape,
  pub readonly patches: List<Patch>,
  choices: List<Choice> = [],
  total_area: Int = 0,
}
  claim every choice in @choices { most_bits(choice.repeat, @shape) * one_bit < choice.estimate }
  claim every choice in @choices { reads_only_known(choice.repeat.placement, @shape) }

pub fn tiles_across(shape: Shape) -> Int { (shape.width + 7) / 8 }

pub fn Ledger.new(canvas: Canvas) -> Ledger {
  shape = canvas.shape
  across = tiles_across(shape)
  var patches = List.filled(across * shape.height.ceil_div(8), Patch { uncovered: 0, corners: 0 })
  patches.parallel_chunks(
    across,
    (start, edit row) => find_corners(canvas, start / across * 8, edit row),
  )
  Ledger { shape, patches }
}

simd fn find_corners(canvas: Canvas, top: Int, edit row: [Patch]) {
  width = u32(canvas.shape.width)
  start = u32(top * width)
  for column, edit patch in row {
    tile = load_tile(canvas.cells, start + 8 * column, width)
    (across, down) = edges_of(tile)
    other_half = ahead(tile, 32)
    irregular = masks.bitmask_x64(k => tile[k] != other_half[k])
    pairs = irregular | irregular <<% 1
    corners = (across | across <<% 8) <<% 1 & (down | down <<% 1) <<% 8 & (pairs | pairs <<% 8)
    patch = Patch { uncovered: u64.max_value(), corners }
  }
}

// The price of all the uncovered cells, judging by a few of the tiles.
pub fn Ledger.rough_total(self) -> Cost {
  spacing = 61
  spacing * @patches.chunks(spacing).map(group => price_of(group[0].corners)).sum()
}

// Their order doesn't matter to a decoder, and they're shortest to list in that of their starts.
pub fn Ledger.into_repeats(take self) -> List<Repeat> {
  shape = @shape
  var repeats = List<Repeat>()
  for choice in take @choices { repeats.push(choice.repeat) }
  repeats.sort_by_int(repeat => repeat.placement.target.corner().index(shape))
  repeats
}

pub fn is_covered(patches: [Patch], shape: Shape, cell: Point) -> Bool {
  patch = patches[cell.y / 8 * tiles_across(shape) + cell.x / 8]
  (patch.uncovered >> (cell.y % 8 * 8 + cell.x % 8)) & 1 == 0
}

// Uses the repeat if it pays for itself, and returns whether it did.
pub fn Ledger.offer(edit self, take repeat: Repeat) -> Bool {
  claim result
    == (is_inside(repeat.placement.target, @shape)
      and reads_only_known(repeat.placement, @shape)
      and old @total_area + repeat.placement.target.area() <= runs.max_total_area(@shape)
      and most_bits(repeat, @shape) * one_bit
        < cost_of_new(old @patches, @shape, repeat.placement.target))
  claim @choices.size == old @choices.size + Int(result)

  target = repeat.placement.target
  if not repeat.placement.is_decodable(@shape) { return false }
  if @total_area + target.area() > runs.max_total_area(@shape) { return false }
  estimate = cost_of_new(@patches, @shape, target)
  if most_bits(repeat, @shape) * one_bit >= estimate { return false }

  cover(edit @patches, @shape, target)
  @total_area += target.area()
  @choices.push(Choice { repeat, estimate })
  true
}

simd fn cost_of_new(patches: [Patch], shape: Shape, target: Rectangle) -> Int {
  across = tiles_across(shape)
  var cost = 0
  _ = all_tiles_in(target, (column, row, inside) => {
    cost += price_of(patches[row * across + column].corners & inside)
    true
  })

  cost
}

simd fn cover(edit patches: [Patch], shape: Shape, target: Rectangle) {
  across = tiles_across(shape)
  _ = all_tiles_in(target, (column, row, inside) => {
    edit patch = patches[row * across + column]
    patch = Patch { uncovered: patch.uncovered & ~inside, corners: patch.corners & ~inside }
    true
  })
}

pub type TileNumber = Int where 0 <= it < 1 << 24
type Coordinate = Int where 0 <= it < 1 << 26

// Passes each tile's column and row, and its cells that are in the rectangle, until `test` is
// false.
pub inline fn all_tiles_in(
  target: Rectangle,
  test: fn(TileNumber, TileNumber, Board) -> Bool,
) -> Bool {
  (left, right) = (Coordinate(target.left), Coordinate(target.right - 1))
  (top, bottom) = (Coordinate(target.top), Coordinate(target.bottom - 1))
  each_row = u64(0x0101_0101_0101_0101)
  first_columns = each_row *% u64(u8(0xff) <<% (left % 8))
  last_columns = each_row *% u64(u8(0xff) >> (7 - right % 8))
  var rows = u64.max_value() <<% (8 * (top % 8))
  for row in top / 8..bottom / 8 + 1 {
    if row == bottom / 8 { rows &= u64.max_value() >> (8 * (7 - bottom % 8)) }
    var inside = rows & first_columns
    for column in left / 8..right / 8 + 1 {
      if column == right / 8 { inside &= last_columns }
      if not test(column, row, inside) { return false }
      inside = rows
    }

    rows = u64.max_value()
  }

  true
}
