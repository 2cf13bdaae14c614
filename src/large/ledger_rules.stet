// The terms in which each chosen repeat is proved to pay for itself.
part of ledger

pub spec fn pay_in_turn(repeats: [Repeat], tile_states: [TileState], shape: Shape) -> Bool {
  every k in 0..repeats.size { pays(repeats[k], repeats[..k], tile_states, shape) }
}

// Whether the description costs less than the cells that none of the earlier repeats covers.
spec fn pays(repeat: Repeat, earlier: [Repeat], tile_states: [TileState], shape: Shape) -> Bool {
  (described_bits(repeat, shape) + 2) * one_bit
    < Quote { target: repeat.placement.target, earlier, tile_states, shape }.price()
}

// All that a rectangle's price depends on. The tiles are as they were before any was covered.
spec data Quote { target: Rectangle, earlier: [Repeat], tile_states: [TileState], shape: Shape }

spec fn Quote.price(self) -> Int { @price_above((@target.bottom + 7) / 8) }

spec fn Quote.price_above(self, end_row: Int) -> Int {
  range_list(@target.top / 8, end_row).sum(row => @price_left_of((@target.right + 7) / 8, row))
}

spec fn Quote.price_left_of(self, end_column: Int, row: Int) -> Int {
  range_list(@target.left / 8, end_column).sum(column => {
    count = @new_corners(column, row)
    count * corner_price + min(count, surprising_corners) * surprise_price
  })
}

spec fn Quote.new_corners(self, column: Int, row: Int) -> Int {
  range_list(0, 64).count(k => @is_new_corner(column, row, k))
}

spec fn Quote.is_new_corner(self, column: Int, row: Int, k: Int) -> Bool {
  (x, y) = (8 * column + k % 8, 8 * row + k / 8)
  has_bit(corners_at(@tile_states, @shape, column, row), k)
    and is_in(@target, x, y)
    and not is_taken(@earlier, x, y)
}

spec fn corners_at(tile_states: [TileState], shape: Shape, column: Int, row: Int) -> Board {
  tile_states.get(row * ((shape.width + 7) / 8) + column)?.corners else 0
}

// Whether the tiles have just those of their first corners that no repeat covers.
spec fn keeps_new_corners(
  tile_states: [TileState],
  first: [TileState],
  chosen: [Repeat],
  shape: Shape,
) -> Bool {
  every row in 0..(shape.height + 7) / 8 {
    every column in 0..(shape.width + 7) / 8 {
      every k in 0..64 {
        has_bit(corners_at(tile_states, shape, column, row), k)
          == (has_bit(corners_at(first, shape, column, row), k)
            and not is_taken(chosen, 8 * column + k % 8, 8 * row + k / 8))
      }
    }
  }
}

// Whether the target's corners have been cleared from the tiles before that one, and no others.
spec fn is_cleared_before(
  after: [TileState],
  before: [TileState],
  shape: Shape,
  target: Rectangle,
  next_column: Int,
  next_row: Int,
) -> Bool {
  every row in 0..(shape.height + 7) / 8 {
    every column in 0..(shape.width + 7) / 8 {
      is_done = row < next_row or (row == next_row and column < next_column)
      every k in 0..64 {
        has_bit(corners_at(after, shape, column, row), k)
          == (has_bit(corners_at(before, shape, column, row), k)
            and not (is_done and is_in(target, 8 * column + k % 8, 8 * row + k / 8)))
      }
    }
  }
}

pub spec fn Ledger.is_for_same_chart(self, other: Ledger) -> Bool {
  @shape == other.shape and @first_states == other.first_states
}

proof fn counts_new_corners(corners: Board, quote: Quote, column: Int, row: Int) {
  require every k in 0..64 { has_bit(corners, k) == quote.is_new_corner(column, row, k) }
  claim corners.count_ones() == quote.new_corners(column, row)

  counts_bits(corners)
  count_same(range_list(0, 64), k => has_bit(corners, k), k => quote.is_new_corner(column, row, k))
}

proof fn counts_bits(board: Board) {
  claim board.count_ones() == range_list(0, 64).count(k => has_bit(board, k))
}
