// Grows a matching square into a repeat, comparing a tile at a time.
//
// The edges first move out by whole tiles, and only for corners that match. Then they creep out to
// the very line where the likeness ends. The swaps and departures are picked up along the way.
import masks
import ../growth { Edge }
import ../patterns { transpose }
import ../placement { Placement, Point, Rectangle }
import ../range_coder { Cost, one_bit }
import ../repeats { Departure, Repeat, Swap }
import ../rough_costs
import ./canvas { Canvas, no_thread }
import ./ledger { TileState, price_of, tiles_across }
import ./lookup { Lookup }
import ./tiles { Board, Source, Tile, load_tile }

// An edge strides out only for this much gain, or every match would spread over all the plain
// ground.
const least_stride_gain = 2 * one_bit

// It may then creep over this many tiles. Covered cells read as thread 0, so a sliver of any other
// thread that's left between two repeats costs about this much for each cell.
const creep_tiles = 2
const sliver_price = one_bit / 8

// An edge looks past tiles that gain nothing, and further the more that the match has gained.
const least_lookahead = 2
const most_lookahead = 4
const gain_per_tile_of_lookahead = 64 * one_bit

// Lines are alike if they have two departures, as one slip gives a border that copies itself, and
// at most one more for this many cells, unless the match has had more than that so far.
const cells_per_departure = 128

// A tile with cells that weren't what the threads known by then would make them.
data Doubt { x: i32, y: i32, cells: Board }

// One step in learning what a source's thread becomes. It takes two cells that agree to be sure, so
// that one stray stitch doesn't decide the color of a whole motif.
type Lesson = seen(u8) | sure(u8)

pub type Stretcher {
  placement: Placement,
  source: Source,
  gain: Cost = 0,
  seen: Lookup,
  sure: Lookup,
  lessons: List<Lesson> = [],
  doubts: List<Doubt> = [],
  trouble: Board = 0,  // The cells of one tile that made the last lines fail, if that's known.
  swap_cost: u16,
  departure_cost: u16,
  pub readonly tiles_compared: Int = 0,
}

pub fn Stretcher.new(canvas: Canvas) -> Stretcher {
  nowhere = Point { x: 0, y: 0 }
  empty = Placement(Rectangle.at(nowhere, 0, 0), :upright, nowhere)
  Stretcher {
    placement: empty,
    source: Source(empty, canvas.shape),
    seen: Lookup.filled(canvas.shape.threads, no_thread),
    sure: Lookup.filled(canvas.shape.threads, no_thread),
    swap_cost: u16(rough_costs.swap_cost(canvas.shape, canvas.shape)),
    departure_cost: u16(rough_costs.departure_cost(canvas.shape)),
  }
}

// `gain` is what its corners would cost, less a rough price for its swaps and departures.
pub data Match { repeat: Repeat, gain: Cost }

// Returns none unless the seed can be decoded, and leads to more than that gain.
pub fn Stretcher.grow(
  edit self,
  canvas: Canvas,
  tile_states: [TileState],
  seed: Placement,
  least_gain: Cost,
) -> Match? {
  @forget_after(0, 0)
  @placement = seed
  if not seed.is_decodable(canvas.shape) { return none }
  @source = Source(seed, canvas.shape)
  @gain = try @compare(canvas, tile_states, seed.target, false)

  // The edges take turns. One that gets stuck is tried again when it has doubled in length.
  var stuck_at = [0; 4], is_growing = true
  while is_growing {
    is_growing = false
    for edge in Edge.all {
      length = if edge is :left | :right {
        @placement.target.height()
      } else {
        @placement.target.width()
      }

      if length < 2 * stuck_at[Int(edge)] { continue }
      has_moved = @stride(canvas, tile_states, edge)
      stuck_at[Int(edge)] = if has_moved { 0 } else { length }
      is_growing = is_growing or has_moved
    }
  }

  if 2 * @gain <= least_gain { return none }
  for edge in Edge.all { @creep(canvas, tile_states, edge) }
  if @gain <= least_gain { return none }
  Match { repeat: @repeat(canvas), gain: @gain }
}

// Moves the edge out to the first tile at which that's worthwhile, and returns whether it did.
fn Stretcher.stride(edit self, canvas: Canvas, tile_states: [TileState], edge: Edge) -> Bool {
  (target, gain, lessons, doubts) = (@placement.target, @gain, @lessons.size, @doubts.size)
  for _ in 0..min(least_lookahead + max(gain, 0) / gain_per_tile_of_lookahead, most_lookahead) {
    if not @extend(canvas, tile_states, edge, lines_to_next_tile(@placement.target, edge), false) {
      break
    }

    if @gain > gain + least_stride_gain { return true }
  }

  (@placement.target, @gain) = (target, gain)
  @forget_after(lessons, doubts)
  false
}

// Moves the edge out for as long as that's worthwhile.
fn Stretcher.creep(edit self, canvas: Canvas, tile_states: [TileState], edge: Edge) {
  var too_many = lines_to_next_tile(@placement.target, edge)
  for _ in 0..creep_tiles {
    if not @extend(canvas, tile_states, edge, too_many, true) { break }
    too_many = 8
  }

  // The tile that failed usually shows where the likeness ends. If not, that's found by halving.
  while too_many > 1 {
    alike = lines_before(@trouble, edge) - (8 - lines_to_next_tile(@placement.target, edge))
    if alike <= 0 { return }
    lines = if alike < too_many { alike } else { too_many / 2 }
    too_many = if @extend(canvas, tile_states, edge, lines, true) {
      min(too_many, alike + 1) - lines
    } else {
      lines
    }
  }
}

// How many of a tile's lines, going toward that edge, come before one with several of those cells.
fn lines_before(cells: Board, edge: Edge) -> Int {
  lines = if edge is :left | :right { transpose(cells) } else { cells }
  several = lines & ((lines | 0x8080_8080_8080_8080) - 0x0101_0101_0101_0101)
  (if edge is :right | :bottom { several.trailing_zeros() } else { several.leading_zeros() }) / 8
}

fn lines_to_next_tile(target: Rectangle, edge: Edge) -> Int {
  match edge {
    :right => 8 - target.right % 8
    :bottom => 8 - target.bottom % 8
    :left => (target.left + 7) % 8 + 1
    :top => (target.top + 7) % 8 + 1
  }
}

// Adds the lines to the match if they're like their source, and returns whether it did.
fn Stretcher.extend(
  edit self,
  canvas: Canvas,
  tile_states: [TileState],
  edge: Edge,
  lines: Int,
  must_pay: Bool,
) -> Bool {
  (target, added) = growth.widen(@placement.target, edge, lines)
  @trouble = 0
  if not Placement { ..@placement, target }.is_decodable(canvas.shape) { return false }

  (lessons, doubts) = (@lessons.size, @doubts.size)
  gain = @compare(canvas, tile_states, added, must_pay) else {
    @forget_after(lessons, doubts)
    return false
  }

  @placement.target = target
  @gain += gain
  true
}

// Where the maker often slips, new lines may have twice the match's own share of departures.
inline fn Stretcher.most_departures(self, area: Int) -> Int {
  2 + max(area / cells_per_departure, 2 * area * @doubts.size / @placement.target.area())
}

// Returns what those cells gain, or none if they're unlike their source or all covered already.
simd fn Stretcher.compare(
  edit self,
  canvas: Canvas,
  tile_states: [TileState],
  part: Rectangle,
  must_pay: Bool,
) -> Cost? {
  cells = canvas.cells[..]
  (width, across) = (u32(canvas.shape.width), u32(tiles_across(canvas.shape)))
  source = @source
  most_departures = @most_departures(part.area())
  var price = 0, colored = 0, swaps = 0, departures = 0, tiles = 0, uncovered = Board(0)
  var trouble = Board(0)
  is_alike = all_tiles_in(part, (column, row, inside) => {
    (x, y) = (i32(8 * column), i32(8 * row))
    state = tile_states[row * across + column]
    price += price_of(state.corners & inside)
    uncovered |= state.uncovered & inside
    tiles += 1

    from = source.tile_for(cells, x, y)
    to = load_tile(cells, Int(y) * width + x, width)
    colored += (state.uncovered & inside & ~having(to, 0)).count_ones()
    expected = @sure.get_all(from)
    var unlike = inside & masks.bitmask_x64(k => expected[k] != to[k])
    if unlike == 0 { return true }

    trouble = unlike
    var unknown = inside & masks.bitmask_x64(k => expected[k] == no_thread)
    departures += (unlike & ~unknown).count_ones()
    while unknown != 0 and departures <= most_departures {
      first = unknown.trailing_zeros()
      (old_thread, new_thread) = (from[first], to[first])
      group = unknown & having(from, old_thread)
      agreeing = group & having(to, new_thread)
      unknown &= ~group
      departures += (group & ~agreeing).count_ones()

      earlier = @seen.get(old_thread)
      @seen.set(old_thread, new_thread)
      if earlier == no_thread {
        @lessons.push(:seen(old_thread))
        swaps += Int(new_thread != old_thread)
      } else {
        departures += Int(earlier != new_thread)
      }

      if earlier == new_thread or agreeing.count_ones() > 1 {
        @sure.set(old_thread, new_thread)
        @lessons.push(:sure(old_thread))
        unlike &= ~agreeing
      }
    }

    if unlike != 0 { @doubts.push(Doubt { x, y, cells: unlike }) }
    departures <= most_departures
  })

  @tiles_compared += tiles
  if not is_alike { @trouble = trouble } else if uncovered == 0 { @trouble = Board.max_value() }
  if not is_alike or uncovered == 0 { return none }
  gain = price - swaps * @swap_cost - departures * @departure_cost
  if must_pay and gain + colored * sliver_price <= 0 { none } else { gain }
}

type TileNumber = Int where 0 <= it < 1 << 24
type Coordinate = Int where 0 <= it < 1 << 26

// Passes each tile's column and row, and its cells that are in the rectangle, until `test` is
// false.
inline fn all_tiles_in(target: Rectangle, test: fn(TileNumber, TileNumber, Board) -> Bool) -> Bool {
  (left, right) = (Coordinate(target.left), Coordinate(target.right - 1))
  (top, bottom) = (Coordinate(target.top), Coordinate(target.bottom - 1))
  each_row = u64(0x0101_0101_0101_0101)
  first_columns = each_row *% u64(u8(0xff) <<% (left % 8))
  last_columns = each_row *% u64(u8(0xff) >> (7 - right % 8))
  var rows = u64.max_value() <<% (8 * (top % 8))
  for row in top / 8..bottom / 8 + 1 {
    if row == bottom / 8 { rows &= u64.max_value() >> (8 * (7 - bottom % 8)) }
    var inside = rows & first_columns
    for column in left / 8..right / 8 + 1 {
      if column == right / 8 { inside &= last_columns }
      if not test(column, row, inside) { return false }
      inside = rows
    }

    rows = u64.max_value()
  }

  true
}

inline fn having(tile: Tile, thread: u8) -> Board { masks.bitmask_x64(k => tile[k] == thread) }

inline fn Stretcher.forget_after(edit self, lessons: Size, doubts: Size) {
  for lesson in @lessons[lessons..] {
    match lesson {
      :seen(thread) => @seen.set(thread, no_thread)
      :sure(thread) => @sure.set(thread, no_thread)
    }
  }

  @lessons.truncate(lessons)
  @doubts.truncate(doubts)
}

// Every cell that isn't in doubt has followed a thread that was sure, and still is.
fn Stretcher.repeat(self, canvas: Canvas) -> Repeat {
  target = @placement.target
  var swaps = List<Swap>(), departures = List<Departure>()
  for lesson in @lessons {
    if lesson is :sure(from) and @sure.get(from) != from {
      swaps.push(Swap { from, to: @sure.get(from) })
    }
  }

  for doubt in @doubts {
    var left = doubt.cells
    while left != 0 {
      (x, y) = (doubt.x + left.trailing_zeros() % 8, doubt.y + left.trailing_zeros() / 8)
      left &= left - 1
      thread = canvas.cells[Point { x, y }.index(canvas.shape)]
      from = canvas.cells[@placement.source_of(x, y).index(canvas.shape)]
      copied = if @sure.get(from) == no_thread { from } else { @sure.get(from) }
      if copied == thread { continue }
      departures.push(Departure {
        offset: (y - target.top) * target.width() + x - target.left,
        thread,
      })
    }
  }

  swaps.sort_by(swap => swap.from)
  departures.sort_by(departure => departure.offset)
  Repeat { placement: @placement, swaps, departures }
}
