import ../placement { Point }

fn columns(left: Int, right: Int, excerpt: Int?) -> Bid {
  Bid { target: Rectangle { left, top: 0, right, bottom: 1 }, cost: 15, excerpt }
}

fn winners_of(bids: [Bid]) -> List<Int> {
  winners(copy bids, List.filled(12, Price(10)), Shape { width: 12, height: 1, threads: 1 })
}

test "an excerpt wins its cells from smaller copies of either kind, and loses them to a larger one" {
  expect winners_of([columns(0, 4, none), columns(4, 8, 0), columns(0, 9, 1)]) == [1]
  expect winners_of([columns(0, 4, 0), columns(4, 8, 1), columns(3, 12, none)]) == [0]
}

test "a cheap excerpt wins from a dear repeat that gains a little more" {
  cheap = Bid { ..columns(0, 10, 0), cost: 25 }
  expect winners_of([Bid { ..columns(0, 12, none), cost: 40 }, cheap]) == [0]
}

test "a repeat wins a tie, since it needs no base" {
  expect winners_of([columns(0, 4, none), columns(0, 4, 0)]) == []
}

test "a corrected chart's excerpts have to lie the same way in the base, and leave little" {
  shape = Shape { width: 100, height: 1, threads: 1 }
  [first, rest, moved] = [(0, 60, 0), (62, 38, 62), (62, 38, 0)].map(
    ((x, width, source)) => Repeat {
      placement: Placement(Rectangle.at(Point { x, y: 0 }, width, 1), :upright, Point {
        x: source,
        y: 0,
      }),
    }
  ) else panic("there are three")

  prices = List.filled(100, Price(10 * one_bit))
  expect corrected([first, moved, rest], prices, shape, shape) == [first, rest]
  expect corrected([first, moved], prices, shape, shape) is none
}
