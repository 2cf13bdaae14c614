import ./placement { Placement, Point }

const shape = Shape { width: 8, height: 8, threads: 2 }

fn from_above(target: Rectangle) -> Repeat {
  Repeat { placement: Placement(target, :upright, Point { x: target.left, y: target.top - 1 }) }
}

test "a repeat that only breaks even isn't used" {
  repeat = from_above(Rectangle.at(Point { x: 0, y: 1 }, 1, 1))
  extra = each(-1, 0, 1)
  var plan = Plan(shape, List.filled(64, Price(repeat.bits(shape) * one_bit + extra)))
  expect plan.offer(repeat) == (extra == 1)
}

test "a repeat that reads ahead isn't used, whatever it would save" {
  var plan = Plan(shape, List.filled(64, price_for(1 << 20)))
  target = Rectangle.at(Point { x: 0, y: 1 }, 2, 2)
  expect not plan.offer(Repeat { placement: Placement(target, :upright, Point { x: 2, y: 1 }) })
}

test "an excerpt is used just if it reads inside its base, and more than breaks even" {
  base = Shape { width: 3, height: 20, threads: 5 }
  (x, extra) = (each(-1, 2, 3), each(0, 1))
  target = Rectangle.at(Point { x: 0, y: 0 }, 1, 1)
  excerpt = Repeat { placement: Placement(target, :upright, Point { x, y: 19 }) }

  // 6 bits for each position, 3 for the orientation, 5 for each length, and 1 per count.
  var plan = Plan(shape, List.filled(64, Price(27 * one_bit + extra)), base)
  expect plan.offer(excerpt) == (x == 2 and extra == 1)
}

type Column = Int where 0 <= it < 8
type Row = Int where 1 <= it < 8

test "no cell pays for two repeats" (offers: List<(Column, Column, Row, Row)>) {
  price_at = List.filled_by(64, at => Price(at * 37 % 11 * 100))
  var plan = Plan(shape, price_at), taken = Set<Int>(), used = List<Repeat>()
  for (a, b, c, d) in offers {
    target = Rectangle {
      left: min(a, b),
      right: max(a, b) + 1,
      top: min(c, d),
      bottom: max(c, d) + 1,
    }

    var new_cells = List<Int>()
    for at in 0..64 {
      is_in = target.left <= at % 8 < target.right and target.top <= at / 8 < target.bottom
      if is_in and not taken.has(at) { new_cells.push(at) }
    }

    repeat = from_above(target)
    pays = repeat.bits(shape) * 256 < new_cells.sum(at => Int(price_at[at]))
    expect plan.offer(repeat) == pays
    if pays {
      taken.extend(new_cells)
      used.push(repeat)
    }
  }

  expect plan.chosen == used
}
