// Draws what a copy of the whole of this 3 by 2 picture looks like.
fn turned(orientation: Orientation) -> Text {
  picture = ["abc", "def"]
  (width, height) = if orientation.swaps_axes { (2, 3) } else { (3, 2) }
  first_source = Point {
    x: if orientation.negates_x { 2 } else { 0 },
    y: if orientation.negates_y { 1 } else { 0 },
  }

  placement =
    Placement(Rectangle.at(Point { x: 7, y: 9 }, width, height), orientation, first_source)
  expect placement.source() == Rectangle { left: 0, top: 0, right: 3, bottom: 2 }

  var drawing = ""
  for y in 9..9 + height {
    for x in 7..7 + width {
      source = placement.source_of(x, y)
      drawing.push_char(Char(picture[source.y].bytes[source.x]))
    }

    drawing.add("/")
  }

  drawing
}

test turned {
  :upright         => "abc/def/"
  :mirrored        => "cba/fed/"
  :upside_down     => "def/abc/"
  :half_turned     => "fed/cba/"
  :transposed      => "ad/be/cf/"
  :turned_left     => "cf/be/ad/"
  :turned_right    => "da/eb/fc/"
  :anti_transposed => "fc/eb/da/"
}

// Works through the chart as a decoder does, and keeps the set of cells that it knows.
fn plain_is_decodable(placement: Placement, shape: Shape) -> Bool {
  target = placement.target
  var known = Set<(Int, Int)>(), copied = 0
  for y in 0..shape.height {
    for x in 0..shape.width {
      if target.left <= x < target.right and target.top <= y < target.bottom {
        source = placement.source_of(x, y)
        if not known.has((source.x, source.y)) { return false }
        copied += 1
      }

      known.add((x, y))
    }
  }

  copied > 0 and copied == target.area()
}

test "every small placement is judged as a decoder would find it" {
  shape = Shape { width: 3, height: 3, threads: 1 }
  orientation = each(Orientation.all)
  for corner in 0..16 {
    for size in 0..12 {
      target = Rectangle.at(Point { x: corner % 4 - 1, y: corner / 4 }, size % 4, size / 4 + 1)
      for source in 0..20 {
        placement = Placement(target, orientation, Point { x: source % 5 - 1, y: source / 5 - 1 })
        expect placement.is_decodable(shape) == plain_is_decodable(placement, shape)
      }
    }
  }
}

test "a placement fits a base just if every cell is in the chart, and reads one in the base" {
  (shape, base) =
    (Shape { width: 3, height: 3, threads: 1 }, Shape { width: 4, height: 2, threads: 1 })
  orientation = each(Orientation.all)
  for corner in 0..16 {
    for size in 0..12 {
      target = Rectangle.at(Point { x: corner % 4 - 1, y: corner / 4 }, size % 4, size / 4 + 1)
      for source in 0..24 {
        placement = Placement(target, orientation, Point { x: source % 6 - 1, y: source / 6 - 1 })
        var fitting = 0
        for at in 0..9 {
          from = placement.source_of(at % 3, at / 3)
          fitting += Int(
            target.has(Point { x: at % 3, y: at / 3 }) and 0 <= from.x < 4 and 0 <= from.y < 2
          )
        }

        expect placement.fits_base(shape, base) == (fitting > 0 and fitting == target.area())
      }
    }
  }
}
