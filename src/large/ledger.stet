// Decides which repeats a large chart uses, by the same rules as ../plan.stet.
//
// Plain ground and straight lines are nearly free to code from their neighbors, so the estimate
// counts only corners. A cell is one if the 2 by 2 square that ends with it changes both across and
// down. They're found in tiles on a fixed grid, leaving out each tile's first row and column,
// and any square that's just like the one four rows away, as in a regular texture.
part ledger_rules

import masks
import ../chart { Shape }
import ../junctions
import ../placement { Point, Rectangle, is_in, is_inside, reads_only_known }
import ../range_coder { Cost, one_bit }
import ../repeats { Repeat, described_bits, is_taken }
import ../runs
import ./canvas { Canvas }
import ./listing { most_bits }
import ./lookup { ahead }
import ./tiles { Board, Span, edges_of, load_tile }

const corner_price = 2 * one_bit

// The first few corners in a tile come as more of a surprise.
const surprising_corners = 3
const surprise_price = 4 * one_bit

pub inline fn price_of(corners: Board) -> Cost {
  count = corners.count_ones()
  count * corner_price + min(count, surprising_corners) * surprise_price
}

// The cells of a tile that no repeat covers, and those of them that are corners.
pub data TileState { uncovered: Board, corners: Board }

pub type Ledger {
  pub readonly shape: Shape,
  pub readonly tile_states: List<TileState>,
  pub readonly first_states: ProofOnly<List<TileState>>,
  pub readonly chosen: List<Repeat> = [],
  total_area: Int = 0,
}
  claim pay_in_turn(@chosen, @first_states, @shape)
  claim every repeat in @chosen { reads_only_known(repeat.placement, @shape) }
  claim keeps_new_corners(@tile_states, @first_states, @chosen, @shape)

pub fn tiles_across(shape: Shape) -> Int { (shape.width + 7) / 8 }

pub fn Ledger.new(canvas: Canvas) -> Ledger {
  claim result.shape == canvas.shape and result.first_states == tile_states_of(canvas)

  tile_states = tile_states_of(canvas)
  Ledger { shape: canvas.shape, first_states: proof_only(tile_states), tile_states }
}

// Returns those of the repeats that still pay in that order, once any excerpts have covered their
// cells. A search's repeats need this when excerpts or a patchwork's repeats join them.
pub fn still_paying(canvas: Canvas, excerpts: [Repeat], repeats: [Repeat]) -> List<Repeat> {
  proved require every excerpt in excerpts { is_inside(excerpt.placement.target, canvas.shape) }
  claim pay_in_turn(result, tile_states_around(canvas, excerpts), canvas.shape)
  claim every repeat in result { reads_only_known(repeat.placement, canvas.shape) }

  tile_states = tile_states_around(canvas, excerpts)
  var ledger = Ledger { shape: canvas.shape, first_states: proof_only(tile_states), tile_states }
  for repeat in repeats { _ = ledger.offer(repeat) }

  ledger.chosen
}

fn tile_states_around(canvas: Canvas, excerpts: [Repeat]) -> List<TileState> {
  proved require every excerpt in excerpts { is_inside(excerpt.placement.target, canvas.shape) }
  claim keeps_new_corners(result, tile_states_with_junctions(canvas), excerpts, canvas.shape)

  var tile_states = tile_states_with_junctions(canvas)
  spec first = tile_states
  for k, excerpt in excerpts {
    invariant keeps_new_corners(tile_states, first, excerpts[..k], canvas.shape)

    cover(edit tile_states, canvas.shape, excerpt.placement.target)
  }

  tile_states
}

// A patchwork's squares may be in step with the tiles, which then have none of its corners.
fn tile_states_with_junctions(canvas: Canvas) -> List<TileState> {
  var tile_states = tile_states_of(canvas)
  for position in junctions.all(canvas.cells, canvas.shape) {
    Point { x, y } = Point.of_index(position, canvas.shape)
    tile_states[y / 8 * tiles_across(canvas.shape) + x / 8].corners |= u64(1) << (y % 8 * 8 + x % 8)
  }

  tile_states
}

pub fn tile_states_of(canvas: Canvas) -> List<TileState> {
  across = tiles_across(canvas.shape)
  var tile_states =
    List.filled(across * canvas.shape.height.ceil_div(8), TileState { uncovered: 0, corners: 0 })
  tile_states.parallel_chunks(
    across,
    (start, edit row) => find_corners(canvas, start / across * 8, edit row),
  )
  tile_states
}

simd fn find_corners(canvas: Canvas, top: Int, edit row: [TileState]) {
  width = u32(canvas.shape.width)
  start = u32(top * width)
  for column, edit state in row {
    tile = load_tile(canvas.cells, start + 8 * column, width)
    (across, down) = edges_of(tile)
    other_half = ahead(tile, 32)
    irregular = masks.bitmask_x64(k => tile[k] != other_half[k])
    pairs = irregular | irregular <<% 1
    corners = (across | across <<% 8) <<% 1 & (down | down <<% 1) <<% 8 & (pairs | pairs <<% 8)
    state = TileState { uncovered: u64.max_value(), corners }
  }
}

// Returns them in the order that a file lists them.
pub fn Ledger.into_repeats(take self) -> List<Repeat> {
  claim is_permutation(result, old @chosen)

  shape = @shape
  listing.in_order(take @chosen, shape)
}

pub fn is_covered(tile_states: [TileState], shape: Shape, cell: Point) -> Bool {
  state = tile_states[cell.y / 8 * tiles_across(shape) + cell.x / 8]
  (state.uncovered >> (cell.y % 8 * 8 + cell.x % 8)) & 1 == 0
}

// Uses the repeat if it pays for itself, and returns whether it did.
pub fn Ledger.offer(edit self, take repeat: Repeat) -> Bool {
  claim result
    == (is_inside(repeat.placement.target, @shape)
      and reads_only_known(repeat.placement, @shape)
      and old @total_area + repeat.placement.target.area() <= runs.max_total_area(@shape)
      and pays(repeat, old @chosen, @first_states, @shape))
  claim @chosen == if result { old @chosen + [repeat] } else { old @chosen }
  claim @is_for_same_chart(old self)

  target = repeat.placement.target
  if not repeat.placement.is_decodable(@shape) { return false }
  if @total_area + target.area() > runs.max_total_area(@shape) { return false }
  if most_bits(repeat, @shape) * one_bit >= @cost_of_new(target) { return false }

  cover(edit @tile_states, @shape, target)
  @total_area += target.area()
  @chosen.push(repeat)
  true
}

simd fn Ledger.cost_of_new(self, target: Rectangle) -> Int {
  proved require is_inside(target, @shape)

  spec quote = Quote { target, earlier: @chosen, tile_states: @first_states, shape: @shape }
  claim result == quote.price()

  (across, span) = (tiles_across(@shape), Span(target))
  var cost = 0
  for row in target.top / 8..(target.bottom + 7) / 8 {
    invariant cost == quote.price_above(row)

    for column in target.left / 8..(target.right + 7) / 8 {
      invariant cost == quote.price_above(row) + quote.price_left_of(column, row)

      corners = @tile_states[row * across + column].corners & span.cells_in(column, row)
      proof counts_new_corners(corners, quote, column, row)
      cost += price_of(corners)
    }
  }

  cost
}

simd fn cover(edit tile_states: [TileState], shape: Shape, target: Rectangle) {
  proved require is_inside(target, shape)
  claim is_cleared_before(tile_states, old tile_states, shape, target, 0, (target.bottom + 7) / 8)

  (across, span) = (tiles_across(shape), Span(target))
  for row in target.top / 8..(target.bottom + 7) / 8 {
    invariant is_cleared_before(tile_states, old tile_states, shape, target, 0, row)

    for column in target.left / 8..(target.right + 7) / 8 {
      invariant is_cleared_before(tile_states, old tile_states, shape, target, column, row)

      inside = span.cells_in(column, row)
      edit state = tile_states[row * across + column]
      state = TileState { uncovered: state.uncovered & ~inside, corners: state.corners & ~inside }
    }
  }
}
