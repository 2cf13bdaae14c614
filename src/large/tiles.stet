// Squares of 8 by 8 cells. One fills a vector, so a single shuffle turns it any way.
import masks
import ../chart { Shape }
import ../placement { Orientation, Placement, Point, Rectangle, is_in, source_position }
import ./lookup { Vector, ahead, shuffle }

// The cell (x, y) is at 8y + x.
pub type Tile = Vector

// `at` is the position of the first cell, and `stride` is the distance between rows. A tile may
// hang over the chart's edge. Cells before the first or after the last are read as 0.
pub inline fn load_tile(cells: [u8], at: Int, stride: u32) -> Tile {
  claim every k in 0..64 { result[k] == cell_at(cells, at + k / 8 * stride + k % 8) }

  if not (0 <= at <= cells.size - 7 * Int(stride) - 8) {
    return load_overhanging(cells, at, stride)
  }

  var tile = [u8(0); 64]
  for y in 0..8 { tile.store_le64(8 * y, cells.load_le64(at + y * stride)) }
  tile
}

pub spec fn cell_at(cells: [u8], at: Int) -> u8 {
  if 0 <= at < cells.size { cells[at] } else { 0 }
}

fn load_overhanging(cells: [u8], at: Int, stride: u32) -> Tile {
  claim every k in 0..64 { result[k] == cell_at(cells, at + k / 8 * stride + k % 8) }

  var tile = [u8(0); 64]
  for k in 0..64 { tile[k] = cells.get(at + k / 8 * stride + k % 8) else 0 }
  tile
}

pub inline fn store_tile(edit cells: [u8], at: Int, stride: u32, tile: Tile) {
  require 0 <= at <= cells.size - 7 * Int(stride) - 8

  for y in 0..8 { cells.store_le64(at + y * stride, tile.load_le64(8 * y)) }
}

// The cell of a source tile that a copy's first cell reads.
fn first_read(orientation: Orientation) -> Point {
  Point { x: 7 * Int(orientation.negates_x), y: 7 * Int(orientation.negates_y) }
}

const turns: List<Vector> = Orientation.all.map(orientation => {
  first = first_read(orientation)
  var turn = [u8(0); 64]
  for k in 0..64 {
    step = orientation.source_step(Point { x: k % 8, y: k / 8 })
    turn[k] = u8(8 * (first.y + step.y) + first.x + step.x)
  }

  turn
})

// Returns what a copy of the tile looks like.
pub inline fn turned(tile: Tile, orientation: Orientation) -> Tile {
  shuffle(tile, turns[Int(orientation)])
}

// Reads a placement's source, a tile at a time.
pub type Source { turn: Vector, origin: Offset, across: i32, down: i32, width: u32 }

type Offset = Int where -(1 << 56) <= it <= 1 << 56

spec fn position_of(cell: Point, shape: Shape) -> Int { cell.y * shape.width + cell.x }

// Whether each cell of each tile is looked for where the placement says.
pub spec fn Source.follows(self, placement: Placement, shape: Shape) -> Bool {
  orientation = placement.orientation
  @turn == turns[Int(orientation)]
    and @width == shape.width
    and @origin
      == position_of(placement.origin, shape) - position_of(first_read(orientation), shape)
    and @across == position_of(orientation.source_step(Point { x: 1, y: 0 }), shape)
    and @down == position_of(orientation.source_step(Point { x: 0, y: 1 }), shape)
}

pub inline fn Source.new(placement: Placement, shape: Shape) -> Source {
  claim result.follows(placement, shape)

  orientation = placement.orientation
  Source {
    turn: turns[Int(orientation)],
    origin: placement.origin.index(shape) - first_read(orientation).index(shape),
    across: i32(orientation.source_step(Point { x: 1, y: 0 }).index(shape)),
    down: i32(orientation.source_step(Point { x: 0, y: 1 }).index(shape)),
    width: u32(shape.width),
  }
}

// Returns the threads that are read by the tile whose top left corner is (x, y).
pub inline fn Source.tile_for(self, cells: [u8], x: i32, y: i32) -> Tile {
  claim every k in 0..64 { result[k] == cell_at(cells, @position_for(x, y, k)) }

  at = @origin + Int(x) * @across + Int(y) * @down
  shuffle(load_tile(cells, at, @width), @turn)
}

// The position that's read by cell k of the tile at (x, y).
pub spec fn Source.position_for(self, x: Int, y: Int, k: Int) -> Int {
  turned_k = @turn[k.floor_mod(64)] % 64
  @origin + x * @across + y * @down + turned_k / 8 * @width + turned_k % 8
}

pub proof fn reads_the_source(
  source: Source,
  placement: Placement,
  shape: Shape,
  x: Int,
  y: Int,
  k: Int,
) {
  require source.follows(placement, shape), 0 <= k < 64
  claim source.position_for(x, y, k) == source_position(placement, shape, x + k % 8, y + k / 8) by {
    turn_moves(placement.orientation, k)
  }
}

proof fn turn_moves(orientation: Orientation, k: Int) {
  require 0 <= k < 64

  spec step = orientation.source_step(Point { x: k % 8, y: k / 8 })
  claim turns[Int(orientation)][k] % 64 / 8 == first_read(orientation).y + step.y
  claim turns[Int(orientation)][k] % 64 % 8 == first_read(orientation).x + step.x
}

// A set of a tile's cells, with bit 8y + x for each.
pub type Board = u64

// Returns the cells of the tile at (x, y) that are in the rectangle.
pub inline fn cells_in(target: Rectangle, x: Int, y: Int) -> Board {
  claim every k in 0..64 { has_bit(result, k) == is_in(target, x + k % 8, y + k / 8) }

  columns = first_columns(target.right - x) & ~first_columns(target.left - x)
  columns & first_rows(target.bottom - y) & ~first_rows(target.top - y)
}

// A rectangle's tiles on the chart's fixed grid. Only the first and last of a row can be cut short.
pub type Span { target: Rectangle, first: Int, last: Int, in_first: Board, in_last: Board }
  claim @first == @target.left / 8 and @last == (@target.right - 1) / 8
  claim 0 <= @target.left < @target.right
  claim every k in 0..64 {
    has_bit(@in_first, k) == (8 * @first + k % 8 >= @target.left)
      and has_bit(@in_last, k) == (8 * @last + k % 8 < @target.right)
  }

pub inline fn Span.new(target: Rectangle) -> Span {
  proved require 0 <= target.left < target.right

  (first, last) = (target.left / 8, (target.right - 1) / 8)
  Span {
    target,
    first,
    last,
    in_first: ~first_columns(target.left - 8 * first),
    in_last: first_columns(target.right - 8 * last),
  }
}

// Returns what `cells_in` would, with less work for each tile of a row.
pub inline fn Span.cells_in(self, column: Int, row: Int) -> Board {
  proved require @first <= column <= @last
  claim every k in 0..64 {
    has_bit(result, k) == is_in(@target, 8 * column + k % 8, 8 * row + k / 8)
  }

  var cells = first_rows(@target.bottom - 8 * row) & ~first_rows(@target.top - 8 * row)
  if column == @first { cells &= @in_first }
  if column == @last { cells &= @in_last }
  cells
}

inline fn first_columns(count: Int) -> Board {
  claim every k in 0..64 { has_bit(result, k) == (k % 8 < count) }

  0x0101_0101_0101_0101 *% ((u64(1) << count.clamp(0, 8)) - 1)
}

inline fn first_rows(count: Int) -> Board {
  claim every k in 0..64 { has_bit(result, k) == (k / 8 < count) }

  if count >= 8 { Board.max_value() } else { (u64(1) << (8 * max(count, 0))) - 1 }
}

// Returns the cells that differ from the next one across, and those that differ from the next down.
pub inline fn edges_of(tile: Tile) -> (Board, Board) {
  (right, below) = (ahead(tile, 1), ahead(tile, 8))
  across = masks.bitmask_x64(k => tile[k] != right[k])
  down = masks.bitmask_x64(k => tile[k] != below[k])
  (across & 0x7f7f_7f7f_7f7f_7f7f, down & 0x00ff_ffff_ffff_ffff)
}
